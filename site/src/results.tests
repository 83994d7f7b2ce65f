import test_tabs { BrowserTab, css }
import ./page_helpers {
  Finding, carry, carry_by_key, drawn, finish, heading, make_moves, open_scrambled, original,
  read_finding, read_lately, read_results, restore, scrambled, spot, swap, swap_by_key, ticket_in,
  turn_around,
}

with test_tabs

test "a perfect round earns three stars, and shows a memory for places" {
  tab = open_scrambled()
  restore(tab, input: :mouse)
  finish(tab)
  results = read_results(tab)
  expect results.heading == "Not a crumb out of place" and results.stars == "3 of 3 stars"
  expect results.score == "12 of 12 exactly right, in 7 moves. It could be done in 7."
  expect tab.count(css(".score .earned")) == 3 and tab.count(css(".mistake")) == 0
  expect tab.is_visible("You remember actual places") and tab.count(css(".face")) == 12
  tab.click("See what they got up to")
  expect tab.texts(css(".plaque")) == ["Fridge cam"]
}

test "swapping the two watermelons is no mistake, though it takes moves" {
  tab = open_scrambled()
  restore(tab, input: :mouse)
  swap(tab, 6, 7)
  finish(tab)
  results = read_results(tab)
  expect results.heading == "Right, the long way round" and results.stars == "2 of 3 stars"
  expect results.score == "12 of 12 exactly right, in 10 moves. It could be done in 7."
  expect tab.count(css(".score .earned")) == 2 and tab.count(css(".mistake")) == 0
}

test "someone who only sorts out the groups is told so" {
  tab = open_scrambled()
  swap(tab, 2, 11)
  turn_around(tab, 8)
  finish(tab)
  results = read_results(tab)
  expect results.heading == "Getting warmer" and results.stars == "1 of 3 stars"
  expect results.score == "10 of 12 exactly right, in 4 moves. It could be done in 7."
  expect tab.is_visible("You remember groups, more than places")
  expect tab.texts(css(".memory li")) == [
    "Changes that kept groups 0 of 1",
    "Changes that broke groups 1 of 1",
    "Things turned around 1 of 1",
  ]
  expect tab.attribute(css(".memory li:nth-child(1) .track div"), "style") == "width: 0%;"
  expect tab.attribute(css(".memory li:nth-child(2) .track div"), "style") == "width: 100%;"
  expect tab.texts(css(".legend li")) == ["2 with the right group, in the wrong spot"]
}

test "the original is shown first, and each mistake is marked on both fridges" {
  tab = open_scrambled()
  swap(tab, 3, 9)
  finish(tab)
  expect drawn(tab) == original
  expect tab.texts(css(".legend li")) == [
    "1 in the right spot, facing the wrong way",
    "2 with the right group, in the wrong spot",
    "4 in the wrong company",
  ]
  expect tab.is_visible("The party had left 2 of those alone.")
  expect tab.count(css(".mistake")) == 7
  backward = ".mistake[data-mark=backward]"
  expect tab.name_of(css(backward))
    == "shelf 3, spot 3: carrot, facing right, instead of carrot, facing left"
  expect tab.count(css("{backward} .mirrored")) == 0
  expect tab.attribute(css(".mistake[data-tip=jam] .grocery"), "data-kind") == "ketchup"

  tab.click("Yours")
  expect drawn(tab)
    == "butter milk mustard ketchup beets pickles melon melon carrot jam soy cheese - - -"
  expect tab.count(css("{backward} .mirrored")) == 1
  expect tab.attribute(css(".mistake[data-tip=mustard] .grocery"), "data-kind") == "cheese"
}

test "a round can't end with something on the counter, and nothing moves once it has" {
  tab = open_scrambled()
  carry(tab, 1, 12)
  finish(tab)
  expect tab.is_visible("Everything on the counter has to go back in first.")
  carry(tab, 12, 1)
  finish(tab)
  tab.click("Yours")
  tab.press("ctrl+z")
  tab.press("t")
  expect drawn(tab) == scrambled and heading(tab) == "They got away with it"
}

test "the results fit a small phone" {
  tab = open_scrambled("/?party=wednesday-1")
  tab.resize(320, 568)
  finish(tab)
  expect not tab.overflows_horizontally(css(".note"))
}

fn finish_with(swaps: [(Int, Int)], turns: [Int] = []) -> BrowserTab {
  tab = open_scrambled()
  for (a, b) in swaps { swap_by_key(tab, a, b) }
  for number in turns { tab.press_in(spot(number), "t") }
  finish(tab)
  tab
}

fn put_down_to_luck(spoiled: Int, put_right: Int) -> Text {
  "You spoiled {spoiled} spots and put only {put_right} right, so catching a change that kept the groups could be luck, and doesn't count."
}

test "spoiling as many spots as were put right earns no credit for places, here or in the notebook" {
  tab = finish_with([(0, 1), (2, 11), (3, 4), (9, 10)], turns: [8])
  verdict = "You remember groups, more than places"
  results = read_results(tab)
  expect results.stars == "0 of 3 stars" and results.score.starts_with("8 of 12 exactly right")
  expect results.finding
    == Finding { verdict, reason: put_down_to_luck(4, 4), bars: ["0 of 1", "1 of 1", "1 of 1"] }
  tab.click("Your memory so far")
  notebook = read_finding(tab, "dialog")
  expect notebook.verdict == verdict and notebook.bars == results.finding.bars
}

test "spoiling one spot fewer still earns it, however many things face the wrong way" {
  tab = finish_with([(0, 1), (2, 11), (3, 4), (4, 5)], turns: [8, 0, 2])
  tab.click("Yours")
  expect drawn(tab).starts_with("milk* butter cheese* beets pickles jam ")
  results = read_results(tab)
  expect results.score.starts_with("7 of 12 exactly right")
  expect results.finding == Finding {
    verdict: "You remember actual places",
    reason: "You caught changes even where every group still looked whole.",
    bars: ["1 of 1", "1 of 1", "1 of 1"],
  }
}

test "a catch that doesn't count is explained with both numbers, and is still on the fridge cam" {
  spoiled = each(2, 3)
  tab = finish_with([(0, 1), (3, 4), (4, 5)][..spoiled])
  expect read_results(tab).finding == Finding {
    verdict: "The groceries have you fooled",
    reason: put_down_to_luck(spoiled, 2),
    bars: ["0 of 1", "0 of 1", "0 of 1"],
  }

  tab.click("Fridge cam")
  for _ in 0..3 { tab.click("Step forward") }
  expect tab.texts(css(".caption b")) == ["Tango.", "You put it right."]
}

test "where no catch is taken away, the verdict has its usual reason" {
  finding = read_results(finish_with([(3, 4)])).finding
  expect finding.verdict == "The groceries have you fooled"
  expect finding.reason == "Try naming each shelf's group, and then its order from left to right."
}

const spare_move_sentence = "A spare move saved your third star: you get one for each pair of identical things that were both out of place."

// Each drag takes something straight to a right spot, starting with the noodle box on shelf 2,
// spot 4. The last of them leaves the chili sauce on the counter.
fn drag_thursday_back() -> BrowserTab {
  tab = open_scrambled("/?party=thursday-1")
  for (from, to) in [(7, 0), (1, 7), (5, 1), (3, 5), (6, 3), (16, 6), (4, 2), (16, 4), (12, 9)] {
    tab.drag(spot(from), spot(to))
  }

  tab
}

test "starting with the other noodle box takes one more move, and still earns three stars" {
  tab = drag_thursday_back()
  if each(false, true) { tab.reload() }
  tab.drag(spot(16), spot(12))

  // Until she finishes, the note counts against the stated number alone.
  expect tab.texts(css(".moves :is(p, span)")) == ["13 moves made. It can be done in 12.", "+1"]
  expect not tab.has_text(css("body"), "spare")
  finish(tab)
  results = read_results(tab)
  expect results.heading == "Not a crumb out of place" and results.stars == "3 of 3 stars"
  expect results.score == "16 of 16 exactly right, in 13 moves. It could be done in 12."
  expect tab.texts(css(".spare")) == [spare_move_sentence]
  expect tab.is_visible("Thursday, 3 of 3 stars")
}

test "one carry more than her spare move allows earns two stars" {
  tab = drag_thursday_back()
  tab.drag(spot(16), spot(17))
  tab.drag(spot(17), spot(12))
  finish(tab)
  results = read_results(tab)
  expect results.heading == "Right, the long way round" and results.stars == "2 of 3 stars"
  expect results.score == "16 of 16 exactly right, in 14 moves. It could be done in 12."
  expect tab.count(css(".spare")) == 0
}

test "she has a spare move for each pair of stray twins, and is only told when one saved a star" {
  set_time_limit(2m)
  (code, par, moves, stars, is_told) = each(
    ("thursday-1", 12, 12, 3, false),
    ("thursday-2", 12, 13, 2, false),  // Its twins stay in the door.
    ("sunday-4", 21, 22, 3, true),
    ("sunday-4", 21, 23, 3, true),
    ("sunday-4", 21, 24, 2, false),
  )
  tab = open_scrambled("/?party={code}")
  party = ticket_in(tab).party()
  (size, way_back) = (party.original().fridge_size(), party.way_back())

  // The first thing to reach the counter goes round it, until the extra moves are spent.
  :carry(first, _) = way_back[0] else panic("the way back starts with a carry")
  carry_by_key(tab, first, size + (moves - par) % 3)
  for left in reverse 0..moves - par { carry_by_key(tab, size + (left + 1) % 3, size + left % 3) }
  make_moves(tab, way_back[1..])
  finish(tab)
  results = read_results(tab)
  expect results.stars == "{stars} of 3 stars"
  expect results.score
    == "{size} of {size} exactly right, in {moves} moves. It could be done in {par}."
  expect tab.is_visible(spare_move_sentence) == is_told
}

// What the fridge cam says of her, for each dance in turn.
fn remarks_on_camera(tab: BrowserTab, dances: Int) -> List<Text> {
  tab.click("Fridge cam")
  var remarks = List<Text>()
  for _ in 0..dances {
    tab.click("Step forward")
    remarks.push(tab.texts(css(".caption b")).join(" "))
  }

  remarks
}

test "swapping the butter and the ketchup mends no group, here, on the cam or in the notebook" {
  tab = finish_with([(0, 9)])
  results = read_results(tab)
  expect results.finding.verdict == "The groceries have you fooled"
  expect results.finding.bars == ["0 of 1", "0 of 1", "0 of 1"]
  expect results.score.starts_with("6 of 12 exactly right")
  expect tab.texts(css(".legend li")) == [
    "1 in the right spot, facing the wrong way",
    "4 with the right group, in the wrong spot",
    "1 in the wrong company",
  ]
  expect remarks_on_camera(tab, 3)[1] == "Gatecrash. You didn't put it right."
  tab.reload()
  tab.click("Your memory so far")
  expect read_finding(tab, "dialog").bars == ["0 of 1", "0 of 1", "0 of 1"]
}

test "undoing part of a conga mends no group that's still as split" {
  tab = open_scrambled("/?party=encore-1-groups-429776027")
  swap_by_key(tab, 4, 2)  // The ketchup and the yogurt.
  finish(tab)
  expect tab.texts(css(".memory li"))[1] == "Changes that broke groups 0 of 2"
}

test "groups that she has gathered count as mended, though another dance's stray is beside them" {
  tab = open_scrambled("/?party=encore-1-groups-1")
  swap_by_key(tab, 8, 9)   // The ketchup and the beet jar in the door.
  swap_by_key(tab, 9, 10)  // The ketchup and the soy sauce.
  finish(tab)
  expect tab.texts(css(".memory li"))[1] == "Changes that broke groups 1 of 2"
  expect remarks_on_camera(tab, 3)[2] == "Gatecrash. You mended the groups, but not the order."
}

test "someone who only undoes the tango remembers places, and is next aimed at groups" {
  tab = finish_with([(0, 1)])
  results = read_results(tab)
  expect results.stars == "0 of 3 stars"
  expect results.score == "9 of 12 exactly right, in 3 moves. It could be done in 7."
  expect results.finding == Finding {
    verdict: "You remember places, more than groups",
    reason: "You caught the subtle changes, yet left things in the wrong company.",
    bars: ["1 of 1", "0 of 1", "0 of 1"],
  }

  expect read_lately(tab).next
    == "Your next encore is level 1, aimed at groups: changes that break the groups."
}

test "a dance whose things are back in their places is caught, whatever stands beside them" {
  tab = finish_with([(2, 11), (1, 9)])  // The mustard and the cheese, the milk and the ketchup.
  results = read_results(tab)
  expect results.score == "8 of 12 exactly right, in 6 moves. It could be done in 7."
  expect results.finding.bars[1] == "1 of 1"
  expect tab.texts(css(".legend li")).has("2 in the wrong company")
  expect remarks_on_camera(tab, 3)[1] == "Gatecrash. You put it right."
}

test "turning every lopsided thing fills the bar for turns" {
  results = read_results(finish_with([], turns: [1, 8, 11]))
  expect results.stars == "0 of 3 stars"
  expect results.score.starts_with("8 of 12 exactly right, in 3 moves.")
  expect results.finding.bars == ["0 of 1", "0 of 1", "1 of 1"]
}
