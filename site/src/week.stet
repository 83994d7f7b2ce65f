// Going from one night to another.
import router
import widgets/dialog
import ./game
import ./hand
import ./nights { Night }
import ./replay
import ./stars { Stars }

pub action open_night(night: Night) {
  skip if running

  if game.phase == :restoring and game.attempt.moves() > 0 {
    is_sure = await dialog.confirm(
      "Leave this fridge as it is?",
      detail: "This round won't count.",
      accept: "Leave it",
      decline: "Keep tidying",
    )
    if not is_sure { return }
  }

  // Otherwise a reload would bring back the party that a link had named.
  if router.query("party") is not none { router.replace("?") }
  game.begin(night)
  hand.reset()
  replay.show(:original)
  Window.scroll_into_view("top")
}

pub view Week() {
  <nav aria-label="Nights">
    for night in Night.all {
      stars = game.record.stars_on(night)
      <button
        class="plain"
        aria-label="{night.label}, {stars} of 3 stars"
        aria-current={night == game.ticket.night}
        data-tip={night.title}
        on.click={open_night(night)}
      >
        {night.label.first_bytes(3)}
        <Stars count={stars}/>
      </button>
    }
  </nav>
}
