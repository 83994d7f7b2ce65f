// The captions and buttons for the two films.
import icons { Icon }
import ./game
import ./judging { Outcome }
import ./replay
import ./words

table remark_on(outcome: Outcome) -> Str {
  :undone    => "You put it right."
  :regrouped => "You mended the groups, but not the order."
  :missed    => "You didn't put it right."
}

pub view FridgeCam() {
  <p class="caption" aria-live="polite">
    if replay.dance is some(dance) {
      outcome = game.review.outcome(dance)
      <b>"{dance.step.label}. "</b>
      "{words.dance_story(dance, game.party.original())} "
      <b class={outcome.name}>{remark_on(outcome)}</b>
    } else {
      "The door shuts, and somebody puts a record on."
    }
  </p>
  <Controls noun="Dance"/>
}

pub view WayBack() {
  <p class="caption" aria-live="polite">
    if replay.move is some(move) {
      {words.move_story(move, replay.shown, game.fridge)}
    } else {
      "This is how you found it, and here's a way back in {game.party.par()} moves."
    }
  </p>
  <Controls noun="Move"/>
}

view Controls(noun: Str) {
  <div class="controls">
    <button class="icon" aria-label="Step back" on.click={replay.step(-1)}>
      <Icon name={icons.skip_back}/>
    </button>
    <button
      class="icon"
      aria-label={if replay.is_playing { "Pause" } else { "Play" }}
      on.click={replay.play_or_pause()}
    >
      <Icon name={if replay.is_playing { icons.pause } else { icons.play }}/>
    </button>
    <button class="icon" aria-label="Step forward" on.click={replay.step(1)}>
      <Icon name={icons.skip_forward}/>
    </button>
    <span>"{noun} {replay.frame} of {replay.last_frame}"</span>
  </div>
}
