// The note beside the fridge, which says what to do next.
import icons { Icon }
import ./game
import ./hand
import ./results { Results }
import ./second_tap { FinalButton }
import ./words

live heading = match game.phase {
  :studying => "Take a good look"
  :closing | :shut | :opening => "You hear nothing suspicious"
  :restoring => "Put it all back"
  :reviewing => headline(game.stars)
}

table headline(stars: Int) -> Str {
  3    => "Not a crumb out of place"
  2    => "Right, the long way round"
  1    => "Getting warmer"
  else => "They got away with it"
}

pub view Panel() {
  <section class="note light" aria-label="Tonight" tabindex="-1">
    <p class="night">{words.billing(game.ticket.occasion)}</p>
    <h2 aria-live="polite">{@heading}</h2>
    match game.phase {
      :studying => <Studying/>
      :closing | :shut | :opening => <Waiting/>
      :restoring => <Restoring/>
      :reviewing => <Results/>
    }
  </section>
}

view Studying() {
  <p>
    "The groceries dance whenever the door shuts. Remember where all {game.fridge.size()} stand, and which way they face. There's no clock."
  </p>
  <FinalButton on.press={game.close_door()}>
    <Icon name={icons.refrigerator}/>"Close the door"
  </FinalButton>
}

view Waiting() {
  <p>"It's an ordinary fridge, making an ordinary hum. At 120 beats a minute."</p>
}

view Restoring() {
  <MoveCount moves={game.attempt.moves()} par={game.party.par()}/>
  <p class="remark" role="status">{hand.remark}</p>
  <div class="buttons">
    <button disabled={not game.can_undo} on.click={hand.undo()}>
      <Icon name={icons.undo_2}/>"Undo"
    </button>
    <FinalButton on.press={hand.finish()}>
      <Icon name={icons.check}/>"That's how it was"
    </FinalButton>
  </div>
}

view MoveCount(moves: Int, par: Int) {
  <div class="moves">
    <p><b>{moves.with_noun("move", "moves")}</b> " made. It can be done in " <b>"{par}"</b> "."</p>
    <div class="pips" aria-hidden="true">
      for pip in 0..par { <i class.spent={pip < moves}></i> }
      if moves > par { <span>"+{moves - par}"</span> }
    </div>
  </div>
}
