// Going on to a night or an encore, or leaving the page.
import router
import widgets/dialog
import ./game
import ./hand
import ./nights { Night }
import ./occasions { Occasion }
import ./replay
import ./stars { Stars }
import ./tips { KeepFresh }
import ./words

const question = "Leave this fridge as it is?"

live has_moves_to_lose = game.phase == :restoring and game.attempt.moves() > 0

// Another address can end the round too, and so can a reload if the round couldn't be kept.
task guard_the_round {
  run while @has_moves_to_lose

  await router.ask_before_leaving(question)
}

pub action open_night(night: Night) {
  skip if running

  if await may_leave() { open(:night(night)) }
}

// The record is read after the question, since another tab may have changed it meanwhile.
pub action open_encore() {
  skip if running

  if await may_leave() { open(:encore(game.record.next_encore())) }
}

fn may_leave() -> Bool {
  if not @has_moves_to_lose { return true }
  await dialog.confirm(
    question,
    detail: "This round won't count.",
    accept: "Leave it",
    decline: "Keep tidying",
  )
}

fn open(occasion: Occasion) {
  // Otherwise a reload would bring back the party that a link had named.
  if router.query("party") is not none { router.replace("?") }
  game.begin(occasion)
  hand.reset()
  replay.show(:original)
  Window.scroll_into_view("top")
}

pub view Week() {
  encore_tip = words.encore_title(game.record.next_encore())

  <nav aria-label="Nights">
    for night in Night.all {
      stars = game.record.stars_on(night)
      <button
        class="plain"
        aria-label="{night.label}, {stars} of 3 stars"
        aria-current={game.ticket.occasion == :night(night)}
        data-tip={night.title}
        on.click={open_night(night)}
      >
        {night.label.first_bytes(3)}
        <Stars count={stars}/>
      </button>
    }
    <button
      class="plain encore"
      aria-label="Encore, level {game.record.level}"
      aria-current={game.ticket.occasion is :encore(_)}
      data-tip={encore_tip}
      on.click={open_encore()}
    >
      "Encore"
      <small>"Level {game.record.level}"</small>
    </button>
    <KeepFresh tip={encore_tip}/>
  </nav>
}
