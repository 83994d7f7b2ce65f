// The note at the end of a round.
import icons { Icon }
import widgets/tabs
import ./films { FridgeCam, WayBack }
import ./game
import ./judging { Mark }
import ./memory { Memory }
import ./nights { Night }
import ./replay { Showing }
import ./stars { Stars }
import ./week
import ./words

pub view Results() {
  <Score/>
  if game.needed_a_spare_move {
    <p class="spare">
      "A spare move saved your third star: you get one for each pair of identical things that were both out of place."
    </p>
  }
  <tabs.Tabs
    id="showing"
    aria-label="What the fridge shows"
    items={Showing.all}
    selected={replay.showing}
    on.select={replay.show(value)}
  >
    view label(choice) { {choice.label} }
  </tabs.Tabs>
  <tabs.Panel id="showing" class="detail">
    match replay.showing {
      :original => <Legend caption="This is how it was." hint="A bubble shows what you put there."/>
      :answer => <Legend
        caption="This is how you left it."
        hint="A bubble shows what belonged there."
      />
      :party => <FridgeCam/>
      :way_back => <WayBack/>
    }
  </tabs.Panel>
  <Memory recall={game.review.recall()} caveat={words.lost_catch(game.review)}/>
  if game.was_repeat {
    <p class="muted">"You've played this very fridge before, so it isn't added to your record."</p>
  }
  if game.ticket.occasion is :night(night) { <AfterNight night={night}/> } else { <AfterEncore/> }
}

view AfterEncore() {
  <p class="level">"You're now at " <b>"level {game.record.level}"</b> "."</p>
  <div class="buttons">
    <button class="primary" on.click={week.open_encore()}>"Another encore"</button>
  </div>
}

view AfterNight(night: Night) {
  <div class="buttons">
    <button on.click={week.open_night(night)}>"Another {night.label}"</button>
    if night.next() is some(next) {
      <button class="primary" on.click={week.open_night(next)}>
        {next.label} <Icon name={icons.arrow_right}/>
      </button>
    } else {
      <button class="primary" on.click={week.open_encore()}>
        "Encore" <Icon name={icons.arrow_right}/>
      </button>
    }
  </div>
}

view Score() {
  <div class="score">
    <Stars count={game.stars}/>
    <p>
      <b>"{game.review.count(:exact)} of {game.fridge.size()}"</b>
      " exactly right, in "
      <b>{game.attempt.moves().with_noun("move", "moves")}</b>
      ". "
      <span class="par">"It could be done in {game.party.par()}."</span>
    </p>
  </div>
}

view Legend(caption: Str, hint: Str) {
  marks = Mark.all.filter(mark => mark != :exact and game.review.count(mark) > 0)
  false_alarms = game.review.false_alarms()

  if marks.is_empty() {
    <p>"{caption} Nobody would ever know that there had been a party."</p>
    <p><button class="link" on.click={replay.show(:party)}>"See what they got up to"</button></p>
    return
  }

  <p>"{caption} {hint}"</p>
  <ul class="legend">
    for mark in marks {
      <li data-mark={mark.name}><b>"{game.review.count(mark)}"</b> " {words.mark_name(mark)}"</li>
    }
  </ul>
  if false_alarms > 0 {
    <p>"The party had left {false_alarms} of those alone."</p>
  }
}
