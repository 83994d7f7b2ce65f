import test_tabs { BrowserTab, css, open_tab, role, wait }
import ./page_helpers {
  Recent, billing, choose_encore, close_sheet, drawn, finish, leave_untouched, level, monday,
  move_count, open_scrambled, open_with_record, play_perfectly, read_lately, restore,
  sit_out_the_party, swap_by_key,
}

with test_tabs

test "the notebook adds up every round, until it's started afresh" {
  tab = open_scrambled()
  restore(tab, input: :mouse)
  finish(tab)
  tab.click("Wednesday, 0 of 3 stars")
  sit_out_the_party(tab)
  finish(tab)
  tab.click("Your memory so far")
  expect tab.is_visible("You've tidied up after 2 parties, and have 3 of the week's 21 stars.")
  expect tab.texts(css("dialog .memory li")) == [
    "Changes that kept groups 1 of 3",
    "Changes that broke groups 1 of 2",
    "Things turned around 1 of 2",
  ]

  tab.click("Start afresh")
  expect tab.is_visible("Forget all your stars and rounds?")
  expect tab.is_visible("Your encores go back to level 1.")
  tab.click("Cancel")
  expect tab.count(css("nav .earned")) == 3
  tab.click("Start afresh")
  tab.click("Forget them")
  expect tab.has_text(css("dialog"), "Finish a night") and tab.count(css("nav .earned")) == 0
}

const places_next = "Your next encore is level 1, aimed at places: changes that keep the groups."

fn nothing_lately() -> Recent { Recent { parties: [], bars: [], next: places_next } }

// The notebook's first sentence, and its all-time bars.
fn all_time(tab: BrowserTab) -> List<Text> {
  tab.click("Your memory so far")
  found = tab.texts(css("dialog p"))[..1] + tab.texts(css("dialog .memory li b"))
  close_sheet(tab)
  found
}

test "Lately sums her last ten parties, and a miss drops out of it with the eleventh" {
  set_time_limit(2m)
  tab = open_scrambled()
  expect read_lately(tab) == nothing_lately()
  swap_by_key(tab, 0, 1)
  swap_by_key(tab, 2, 11)
  finish(tab)
  for number in 2..=10 {
    tab.visit("/?party=monday-{number}")
    play_perfectly(tab)
  }

  perfect: Text = "Monday, 3 of 3 stars"
  expect read_lately(tab) == Recent {
    parties: List.filled(9, perfect) + ["Monday, 1 of 3 stars"],
    bars: ["10 of 10", "10 of 10", "9 of 10"],
    next: "Your next encore is level 1, aimed at turns: things that turn around.",
  }

  tab.visit("/?party=monday-11")
  play_perfectly(tab)
  expect read_lately(tab) == Recent {
    parties: List.filled(10, perfect),
    bars: ["10 of 10", "10 of 10", "10 of 10"],
    next: places_next,
  }

  expect all_time(tab)[1..] == ["11 of 11", "11 of 11", "10 of 11"]
}

// The page saved this very text.
const record_before_encores = `{"best":{"monday":3},"recall":{"places":{"caught":1,"total":1},"groups":{"caught":1,"total":1},"facings":{"caught":1,"total":1}},"played":["monday-1"]}`

test "an old record opens whole at level 1, and starting afresh resets her level and Lately" {
  tab = open_with_record(record_before_encores)
  expect billing(tab) == "Tuesday · Strictly ballroom"
  for has_repeated in [false, true] {
    if has_repeated {
      tab.visit(monday)
      play_perfectly(tab)
    }

    expect tab.is_visible("Monday, 3 of 3 stars") and level(tab) == "Level 1"
    expect read_lately(tab) == nothing_lately()
    expect all_time(tab) == [
      "You've tidied up after 1 party, and have 3 of the week's 21 stars.",
      "1 of 1",
      "1 of 1",
      "1 of 1",
    ]
  }

  choose_encore(tab)
  expect billing(tab) == "Encore · Level 1, aimed at places"
  play_perfectly(tab)
  expect all_time(tab)[1..] == ["3 of 3", "2 of 2", "2 of 2"]
  expect read_lately(tab).bars == ["2 of 2", "1 of 1", "1 of 1"]
  for (answer, after) in [("Cancel", "Level 2"), ("Forget them", "Level 1")] {
    tab.click("Your memory so far")
    tab.click("Start afresh")
    tab.click(answer)
    tab.click("Back to the fridge")
    expect level(tab) == after
  }

  expect read_lately(tab) == nothing_lately() and tab.is_visible("You're now at level 1.")
  expect billing(open_tab("/")) == "Monday · A quiet get-together"
}

test "a shared link gives a friend the same fridge and the same party" {
  tab = open_tab("/")
  tab.click("Thursday, 0 of 3 stars")
  tab.click("Share this fridge")
  (_, some(query)) = (tab.copied() else "").cut('?') else panic("no link was copied")
  friend = open_tab("/?{query}", browser: "friend")
  expect drawn(friend, spots: 19) == drawn(tab, spots: 19)
  sit_out_the_party(tab)
  sit_out_the_party(friend)
  expect drawn(friend, spots: 19) == drawn(tab, spots: 19)
}

test "keys don't reach the fridge while the rules are open" {
  tab = open_scrambled()
  restore(tab, input: :mouse)
  tab.click("How to play")
  tab.press("ctrl+z")
  tab.click("Back to the fridge")
  expect move_count(tab) == "7 moves" and tab.count(css("dialog")) == 0
}

test "the rules say what swapping identical things can cost" {
  tab = open_tab("/")
  tab.click("How to play")
  expect tab.texts(css("dialog ol li")).last()
    == "Identical things in each other's places are never a mistake. But every carry is a move, so swapping them can cost the third star."
}

test "the rules say when she has a spare move" {
  tab = open_tab("/")
  tab.click("How to play")
  expect tab.has_text(
    css("dialog"),
    "one spare move for each pair of identical things that both stand, when the door reopens, on spots meant for something else",
  )
}

test "the rules explain a drop on a taken spot" {
  tab = open_tab("/")
  tab.click("How to play")
  expect tab.texts(css("dialog ol li"))[2]
    == "Drag something onto a taken spot on a shelf or in the door, and what stood there steps down to the counter. That's two moves, and needs room on the counter, which holds three."
}

test "the rules explain the encore's aim and its levels" {
  tab = open_tab("/")
  tab.click("How to play")
  expect tab.has_text(css("dialog"), "An encore practices your weakest memory.")
  expect tab.has_text(css("dialog"), "two or three stars take you up a level")
}

test "on a small phone, a full notebook and the rules open at the top, with their buttons in view" {
  set_time_limit(2m)
  tab = open_tab("/")
  for number in 1..=10 {
    tab.visit("/?party=encore-8-groups-{number}")
    leave_untouched(tab)
  }

  for (width, height) in [(320, 568), (844, 390)] {
    tab.resize(width, height)
    for sheet in ["Your memory so far", "How to play"] {
      tab.click(sheet)
      wait(1s)
      frame = tab.bounding_box(css("dialog"))
      expect frame.x >= 0.0 and frame.x + frame.width <= F64(width)
      expect not tab.overflows_horizontally(css("dialog"))
      for box in tab.bounding_boxes(css("dialog :is(h2, footer button)")) {
        expect box.y >= frame.y and box.y + box.height <= F64(height)
      }

      tab.click("Back to the fridge")
    }
  }
}
