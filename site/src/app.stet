// After the Fridge Party: remember a fridge, and put it back once the groceries have danced.
import site
import ./panel { Panel }
import ./scene { Scene }

const config = site.Config { base: "./" }

view Page() {
  <div class="kitchen dark">
    <header><h1>"After the " <em>"Fridge Party"</em></h1></header>
    <main>
      <Scene/>
      <Panel/>
    </main>
  </div>
}
