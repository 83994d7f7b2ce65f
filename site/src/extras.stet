// The buttons in the corner: the player's record, a link for a friend, and the rules.
import browser
import icons { Icon }
import widgets/dialog
import widgets/shortcuts
import widgets/toasts
import ./game
import ./hand
import ./memory { Lately, Memory }
import ./nights { Night }
import ./second_tap

type Sheet = notebook | rules

action share() {
  skip if running

  link = "{window.location.origin}{window.location.pathname}?party={game.ticket.code()}"
  if await Clipboard.write(link) {
    toasts.show("Link copied. It opens this very fridge, with the same party.")
  } else {
    toasts.show("Copy this link to share this fridge: {link}", duration: 0s)
  }
}

pub view Extras() {
  var open: Sheet? = none

  fn close() {
    @open = none
    second_tap.hold()
  }

  <div class="extras">
    <button
      class="ghost icon"
      aria-label="Your memory so far"
      data-tip="Your memory so far"
      on.click={@open = :notebook}
    >
      <Icon name={icons.brain}/>
    </button>
    <button
      class="ghost icon"
      aria-label="Share this fridge"
      data-tip="Share this fridge"
      on.click={share()}
    >
      <Icon name={icons.share_2}/>
    </button>
    <button
      class="ghost icon"
      aria-label="How to play"
      data-tip="How to play"
      on.click={@open = :rules}
    >
      <Icon name={icons.circle_help}/>
    </button>
  </div>
  match @open {
    some(:notebook) => <Notebook on.close={close()}/>
    some(:rules) => <Rules on.close={close()}/>
    none => {}
  }
}

view Notebook(on.close) {
  rounds = game.record.played.size
  stars = Night.all.sum(night => game.record.stars_on(night))

  fn forget() {
    if await dialog.confirm(
      "Forget all your stars and rounds?",
      detail: "Your encores go back to level 1.",
      accept: "Forget them",
      is_destructive: true,
    ) {
      game.forget()
    }
  }

  <dialog.Dialog class="paper light" aria-label="Your memory" on.close={on.close()}>
    <h2>"Your memory so far"</h2>
    if rounds == 0 {
      <p>
        "Finish a night, and this will start to show whether you remember actual places, or just that the sauces were somewhere together."
      </p>
    } else {
      <p>
        "You've tidied up after {rounds.with_noun("party", "parties")}, and have {stars} of the week's {3 * Night.all.size} stars."
      </p>
      <Memory recall={game.record.recall}/>
      <p>
        "Anyone who knows that the sauces go together can spot a change that breaks the groups. To spot one that keeps them, you have to remember places."
      </p>
    }
    <Lately record={game.record}/>
    <footer>
      if rounds > 0 {
        <button class="ghost" on.click={await forget()}>"Start afresh"</button>
      }
      <button class="primary" autofocus on.click={on.close()}>"Back to the fridge"</button>
    </footer>
  </dialog.Dialog>
}

view Rules(on.close) {
  <dialog.Dialog class="paper light" aria-label="The rules" on.close={on.close()}>
    <h2>"How to play"</h2>
    <ol>
      <li>"Study the fridge for as long as you like, and then close the door."</li>
      <li>
        "Put everything back. Drag something to a spot, or tap it and then an empty one. Carrying something is a move, and so is turning it around."
      </li>
      <li>
        "Drag something onto a taken spot on a shelf or in the door, and what stood there steps down to the counter. That's two moves, and needs room on the counter, which holds three."
      </li>
      <li>
        "Identical things in each other's places are never a mistake. But every carry is a move, so swapping them can cost the third star."
      </li>
    </ol>
    <p>
      "An exact fridge earns two stars, or three within the stated number of moves. Clearing half of the mess earns one."
    </p>
    <p>
      "For the third star, you get one spare move for each pair of identical things that both stand, when the door reopens, on spots meant for something else. So it doesn't matter which of the two goes where."
    </p>
    <p>
      "An encore practices your weakest memory. It has extra dances of the kind that you've caught least in your last ten parties: those that keep the groups (places), those that break them (groups), or turns."
    </p>
    <p>
      "Encores have eight levels. On one of your own level, two or three stars take you up a level, and no stars take you down one. They add to your tallies, but not to the week's stars."
    </p>
    <p>"On a keyboard, the arrows go from spot to spot, and Enter picks up or puts down."</p>
    <shortcuts.Sheet commands={hand.shortcut_list}/>
    <footer><button class="primary" on.click={on.close()}>"Back to the fridge"</button></footer>
  </dialog.Dialog>
}
