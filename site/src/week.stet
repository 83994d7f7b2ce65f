// Going from one night to another, or leaving the page.
import router
import widgets/dialog
import ./game
import ./hand
import ./nights { Night }
import ./replay
import ./stars { Stars }

const question = "Leave this fridge as it is?"

live has_moves_to_lose = game.phase == :restoring and game.attempt.moves() > 0

// Another address can end the round too, and so can a reload if the round couldn't be kept.
task guard_the_round {
  run while @has_moves_to_lose

  await router.ask_before_leaving(question)
}

pub action open_night(night: Night) {
  skip if running

  if @has_moves_to_lose {
    is_sure = await dialog.confirm(
      question,
      detail: "This round won't count.",
      accept: "Leave it",
      decline: "Keep tidying",
    )
    if not is_sure { return }
  }

  // Otherwise a reload would bring back the party that a link had named.
  if router.query("party") is not none { router.replace("?") }
  game.begin(:night(night))
  hand.reset()
  replay.show(:original)
  Window.scroll_into_view("top")
}

pub view Week() {
  <nav aria-label="Nights">
    for night in Night.all {
      stars = game.record.stars_on(night)
      <button
        class="plain"
        aria-label="{night.label}, {stars} of 3 stars"
        aria-current={game.ticket.occasion == :night(night)}
        data-tip={night.title}
        on.click={open_night(night)}
      >
        {night.label.first_bytes(3)}
        <Stars count={stars}/>
      </button>
    }
  </nav>
}
