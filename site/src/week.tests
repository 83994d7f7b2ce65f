import test_tabs { BrowserTab, css, open_tab, wait }
import ./page_helpers {
  carry, carry_by_key, drawn, finish, monday, move_count, open_on_phone, open_scrambled,
  open_with_record, repeat_notice, restore, sit_out_the_party, spot,
}

with test_tabs

fn tonight(tab: BrowserTab) -> Text { tab.name_of(css("nav [aria-current=true]")) }

test "stars are kept, and the next visit starts on the next night" {
  tab = open_scrambled()
  restore(tab, input: :mouse)
  finish(tab)
  expect tonight(tab) == "Monday, 3 of 3 stars"
  tab.click("Way back")
  wait(7s)
  tab.click("Tuesday")
  expect tonight(tab) == "Tuesday, 0 of 3 stars" and tab.is_visible("Take a good look")
  tab.reload()
  expect tonight(tab) == "Tuesday, 0 of 3 stars" and tab.count(css("nav .earned")) == 3
}

test "a worse round takes no stars away, and each round starts clean" {
  tab = open_scrambled()
  restore(tab, input: :mouse)
  finish(tab)
  tab.click("Fridge cam")
  tab.click("Another Monday")
  sit_out_the_party(tab)
  expect move_count(tab) == "0 moves" and tab.is_disabled("Undo")
  finish(tab)
  expect tab.texts(css(".plaque")) == ["Original"] and tab.is_visible("They got away with it")
  expect tonight(tab) == "Monday, 3 of 3 stars"
}

// No claim covers the choice of a ticket, and a party that came round again wouldn't be counted.
test "a night deals a new fridge each time that it's chosen" {
  tab = open_tab("/")
  var seen = Set.of([drawn(tab)])
  for _ in 0..4 {
    tab.click("Monday, 0 of 3 stars")
    seen.add(drawn(tab))
  }

  expect seen.size == 5
}

test "a party that's open in two tabs counts only once" {
  (first, second) = (open_scrambled(), open_scrambled())
  restore(second, input: :mouse)
  finish(first)
  finish(second)
  expect second.is_visible(repeat_notice) and not first.is_visible(repeat_notice)
  expect tonight(second) == "Monday, 0 of 3 stars"
}

test "leaving a half-tidied fridge asks first" {
  tab = open_scrambled()
  carry(tab, 0, 12)
  tab.click(spot(1))
  tab.click("Sunday, 0 of 3 stars")
  tab.click("Keep tidying")
  expect move_count(tab) == "1 move"
  tab.click("Sunday, 0 of 3 stars")
  tab.click("Leave it")
  expect tab.address() == "/" and tab.browser_messages().is_empty()
  expect tab.count(css(".grocery")) == 24 and tab.count(css(".lifted")) == 0
}

test "a reload of a half-tidied fridge asks first" {
  tab = open_scrambled()
  carry(tab, 0, 12)
  tab.reload()
  expect tab.browser_messages() == ["Leave site?"]
}

type Progress = studying | untouched | moved | turned | undone | finished
type Exit = same_night | other_night | reload | link

test "however she leaves, she's asked just when there are moves to lose" {
  set_time_limit(2m)
  (progress, exit) = (Progress.all[each(0..6)], Exit.all[each(0..4)])
  tab = if progress == :studying { open_tab(monday) } else { open_scrambled() }
  if progress == :moved { carry_by_key(tab, 0, 12) }
  if progress is :turned | :undone | :finished { tab.press_in(spot(1), "t") }
  if progress == :undone { tab.press("ctrl+z") }
  if progress == :finished { finish(tab) }

  match exit {
    :same_night => tab.click("Monday, 0 of 3 stars")
    :other_night => tab.click("Friday, 0 of 3 stars")
    :reload => tab.reload()
    :link => tab.visit("/?party=friday-2")
  }

  questions = tab.browser_messages().size + tab.count(css("dialog"))
  expect questions == if progress is :moved | :turned { 1 } else { 0 }
}

test "choosing another night while the door is shut calls the party off" {
  tab = open_tab(monday)
  tab.click("Close the door")
  wait(2s)
  tab.click("Friday, 0 of 3 stars")
  fresh = drawn(tab, spots: 23)
  wait(10s)
  expect tab.is_visible("Take a good look") and drawn(tab, spots: 23) == fresh
}

test "the game goes on when the saved record is damaged, or can't be written" {
  tab = open_with_record(`{"best":{"monday":9}}`, address: monday)
  expect tonight(tab) == "Monday, 0 of 3 stars"
  tab.set_storage_full(true)
  sit_out_the_party(tab)
  finish(tab)
  expect tab.is_visible("They got away with it")
}

test "in any window, all eight choices and the corner's buttons hold their words, and are clear" {
  set_time_limit(2m)
  tab = open_on_phone(320, 568, address: "/", has_touch: each(false, true))
  for (width, height) in [(320, 568), (390, 800), (667, 375), (844, 390), (930, 700), (1060, 700)] {
    tab.resize(width, height)
    boxes = tab.bounding_boxes(css("header :is(h1, button)"))
    expect boxes.size == 1 + 8 + 3
    for box in boxes {
      expect box.x >= 0.0 and box.x + box.width <= F64(width)
      expect boxes.count(other => other.overlaps(box)) == 1
    }

    for number in 1..=8 {
      choice = css("nav button:nth-child({number})")
      box = tab.bounding_box(choice)
      expect box.width >= 32.0 and box.height >= 32.0 and not tab.overflows_horizontally(choice)
    }
  }

  tab.resize(320, 568)
  tab.click("Encore, level 1")
  expect tonight(tab) == "Encore, level 1"
}
