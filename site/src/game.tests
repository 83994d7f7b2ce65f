import json
import test_tabs { BrowserTab, css }
import ./nights { Night }
import ./page_helpers {
  carry, drawn, move_count, open_scrambled, original, read_results, scrambled, spot,
}

with test_tabs

// The spots that Monday's party changed, the twin watermelons, and the counter.
table Spot | number: Int {
  first    | 0
  second   | 1
  third    | 2
  melon    | 6
  twin     | 7
  carrot   | 8
  rack     | 11
  left     | 12
  right    | 14
}

// `fill` carries something into the first gap, so that most steps are allowed.
type Step = carry(Spot, Spot) | drag(Spot, Spot) | fill(Spot) | turn(Spot) | undo | mend | reload

type Steps = List<Step> where it.size <= 12

// A plain model, which keeps every arrangement so far as the words that `drawn` gives.
data Model { past: List<List<Text>> = [], now: List<Text> }

fn words_in(text: Str) -> List<Text> { text.split(' ').list().map(word => Text(word)) }

fn press(tab: BrowserTab, number: Int, key: Str) { tab.press_in(spot(number), key) }

fn Model.carry(edit self, tab: BrowserTab, from: Int, to: Int) {
  press(tab, from, "enter")
  press(tab, to, "enter")
  tab.press("escape")
  if @now[from] != "-" and @now[to] == "-" { @shift(from, to) }
}

// Which part of the counter a drop there finds is a matter of distance, and spots.tests has that.
fn Model.drag(edit self, tab: BrowserTab, from: Int, to: Int) {
  if to >= 12 { return @carry(tab, from, to) }
  tab.drag(spot(from), spot(to))
  tab.press("escape")
  if @now[from] == "-" or from == to { return }
  if @now[to] != "-" {
    @shift(to, [12, 13, 14].first_where(number => @now[number] == "-") else return)
  }

  @shift(from, to)
}

fn Model.shift(edit self, from: Int, to: Int) {
  @past.push(@now)
  @now.swap(from, to)
}

fn Model.turn(edit self, tab: BrowserTab, number: Int) {
  press(tab, number, "t")
  name = @now[number].replace("*", "")
  if name is not "milk" | "cheese" | "carrot" { return }
  @past.push(@now)
  @now[number] = if @now[number] == name { "{name}*" } else { name }
}

fn Model.gap(self) -> Int { @now.find("-") else panic("three spots are always empty") }

fn Model.wrong_spots(self) -> List<Int> {
  wanted = words_in(original)
  List.filled_by(12, number => number).filter(number => @now[number] != wanted[number])
}

// One move toward the original, so that some rounds end well.
fn Model.mend(edit self, tab: BrowserTab) {
  wrong = @wrong_spots()
  to = if @gap() < 12 { @gap() } else { wrong.first() else return }
  name = words_in(original)[to].replace("*", "")
  if @now[to].starts_with(name) { return @turn(tab, to) }
  if @now[to] != "-" { return @carry(tab, to, @gap()) }
  from = (wrong + [12, 13, 14]).first_where(number => @now[number].starts_with(name))
  @carry(tab, from else panic("it has to be somewhere"), to)
}

fn play(steps: [Step]) -> Int {
  tab = open_scrambled()
  var model = Model { now: words_in(scrambled) }
  for step in steps {
    match step {
      :carry(from, to) => model.carry(tab, from.number, to.number)
      :drag(from, to) => model.drag(tab, from.number, to.number)
      :fill(from) => model.carry(tab, from.number, model.gap())
      :turn(at) => model.turn(tab, at.number)
      :mend => model.mend(tab)
      :reload => tab.reload()
      :undo => {
        tab.press("ctrl+z")
        if model.past.pop() is some(before) { model.now = before }
      }
    }

    expect drawn(tab) == model.now.join(" ")
    expect move_count(tab) == model.past.size.with_noun("move", "moves")
  }

  while model.gap() < 12 {
    page_helpers.finish(tab)
    expect tab.is_visible("Put it all back") and tab.stored(:local, "fridge-party") is none
    model.mend(tab)
  }

  page_helpers.finish(tab)
  (wrong, moves) = (model.wrong_spots().size, model.past.size)
  earned = if wrong > 2 { 0 } else if wrong > 0 { 1 } else if moves > 7 { 2 } else { 3 }
  expect read_results(tab).stars == "{earned} of 3 stars"
  expect tab.texts(css(".score b")) == ["{12 - wrong} of 12", moves.with_noun("move", "moves")]
  expect tab.count(css(".mistake")) == wrong

  kept = json.decode<Record>(tab.stored(:local, "fridge-party") else "")
  expect Night.all.map(night => Int(kept.stars_on(night))) == [earned, 0, 0, 0, 0, 0, 0]
  tallies = [kept.recall.places, kept.recall.groups, kept.recall.turns]
  expect read_results(tab).finding.bars == tallies.map(it => "{it.caught} of {it.total}")
  earned
}

test "the page agrees with a plain model, from the scramble to what's saved" (steps: Steps) {
  set_time_limit(10m)
  _ = play(steps)
}

test "a reload after every step changes nothing" {
  set_time_limit(2m)
  steps = [Step.fill(:twin), :turn(:carrot), :undo, :undo, :undo] + List.filled(7, Step.mend)
  expect play(steps.flat_map(step => [step, :reload])) == 3
}

test "a round that's played with slips and undos can end with any number of stars" {
  mends = List.filled(7, Step.mend)
  (steps, earned) = each(
    (mends[..3].list(), 0),
    (mends[..6].list(), 1),
    ([Step.turn(:second), :turn(:second)] + mends, 2),
    ([Step.fill(:twin), :turn(:carrot), :undo, :undo, :undo] + mends, 3),
  )
  expect play(steps) == earned
}

test "drops on taken spots can fill the counter, and are then refused until Undo makes room" {
  set_time_limit(2m)
  filling: List<Step> = [
    :drag(:second, :first), :drag(:rack, :third), :drag(:left, :carrot), :drag(:melon, :twin),
  ]
  refused: List<Step> = [:drag(:right, :first), :drag(:third, :twin)]
  _ = play(filling + refused + [:reload, :undo, :undo, :drag(:right, :first)])
}
