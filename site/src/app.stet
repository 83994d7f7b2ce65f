// After the Fridge Party: remember a fridge, and put it back once the groceries have danced.
import site
import widgets/dialog
import widgets/shortcuts
import widgets/toasts
import ./extras { Extras }
import ./game
import ./hand
import ./keeping
import ./panel { Panel }
import ./record
import ./round
import ./scene { Scene }
import ./tips { Tips }
import ./week { Week }

const config = site.Config { base: "./" }

// The saved record only changes when a round is entered in it, or when the player starts afresh
// from the notebook, which takes a yes. `keeping.keep` claims that it only writes the tab's round.
claim never uses Storage.set except [game.finish, game.forget, keeping.keep]
claim never uses record.Record.add except [round.Round.enter_in]
claim never uses game.forget except [extras.Notebook]
claim before game.forget() { dialog.confirm returned true }

view Page() {
  var listener = shortcuts.Listener()

  <div
    class="kitchen dark"
    on.keydown={
      if @listener.press(event, hand.shortcut_list) is some(id) and not event.repeat {
        hand.run(id)
      }
    }
  >
    <header id="top">
      <h1>"After the " <em>"Fridge Party"</em></h1>
      <Week/>
      <Extras/>
    </header>
    <main>
      <Scene/>
      <Panel/>
    </main>
    <dialog.ConfirmDialog/>
    <toasts.ToastList/>
    <Tips/>
  </div>
}
