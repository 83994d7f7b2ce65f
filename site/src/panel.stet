// The note beside the fridge, which says what to do next.
import icons { Icon }
import ./game

pub view Panel() {
  <section class="note light" aria-label="Tonight">
    <p class="night">"{game.ticket.night.label} · {game.ticket.night.title}"</p>
    match game.phase {
      :studying => <Studying/>
      :closing | :shut | :opening => <Waiting/>
      :restoring => <h2>"Put it all back"</h2>
    }
  </section>
}

view Studying() {
  <h2>"Take a good look"</h2>
  <p>
    "The groceries dance whenever the door shuts. Remember where all {game.fridge.size()} stand, and which way they face. There's no clock."
  </p>
  <button class="primary" on.click={game.close_door()}>
    <Icon name={icons.refrigerator}/>"Close the door"
  </button>
}

view Waiting() {
  <h2>"You hear nothing suspicious"</h2>
  <p>"It's an ordinary fridge, making an ordinary hum. At 120 beats a minute."</p>
}
