import sim { always }
import test_tabs { BrowserTab, css, open_tab, wait }
import ./page_helpers {
  carry_by_key, drawn, finish, monday, move_count, open_scrambled, open_with_record, original,
  read_results, repeat_notice, restore, scrambled, sit_out_the_party, spot, swap_by_key,
}

with test_tabs

// The same party, as a friend who's sent its link finds it once the door has reopened.
fn open_for_a_friend(tab: BrowserTab) -> BrowserTab {
  tab.click("Share this fridge")
  (_, some(query)) = (tab.copied() else "").cut('?') else panic("no link was copied")
  open_scrambled("/?{query}")
}

test "a half-tidied fridge survives a reload, with nothing in hand and Undo back to the start" {
  tab = open_scrambled()
  carry_by_key(tab, 0, 12)
  tab.press_in(spot(8), "t")
  tab.press_in(spot(1), "enter")
  expect tab.count(css(".lifted")) == 1
  tab.reload()
  expect tab.is_visible("Put it all back")
  expect drawn(tab)
    == "- milk mustard jam beets pickles melon melon carrot* ketchup soy cheese butter - -"
  expect move_count(tab) == "2 moves" and tab.count(css(".lifted")) == 0

  for _ in 0..2 { tab.click("Undo") }
  expect drawn(tab) == scrambled and move_count(tab) == "0 moves"
  restore(tab)
  finish(tab)
  expect read_results(tab).stars == "3 of 3 stars"
}

test "with no link, a reload keeps the fridge that's being studied, and then its party" {
  tab = open_tab("/")
  (studied, friend) = (drawn(tab), open_for_a_friend(tab))
  tab.reload()
  expect drawn(tab) == studied and tab.is_visible("Take a good look")
  tab.click("Close the door")
  wait(1s)
  tab.reload()
  expect drawn(tab) == drawn(friend) and move_count(tab) == "0 moves"
}

type Origin = no_link | link | damaged_link | chosen_night | night_after_link

fn open_from(origin: Origin) -> BrowserTab {
  tab = open_tab(match origin {
    :no_link | :chosen_night => "/"
    :link | :night_after_link => "/?party=tuesday-3"
    :damaged_link => "/?party=caturday-9"
  })

  if origin is :chosen_night | :night_after_link { tab.click("Tuesday, 0 of 3 stars") }
  tab
}

test "wherever a round came from, and whenever it's reloaded, it goes on with the same party" {
  set_time_limit(5m)
  tab = open_from(Origin.all[each(0..5)])
  (studied, friend) = (drawn(tab), open_for_a_friend(tab))
  if each(false, true) { tab.reload() }
  expect drawn(tab) == studied and tab.is_visible("Take a good look")

  // The door is about to close, shut, opening or open. Once it's shut, the original is never seen.
  tab.click("Close the door")
  time = each(0s, 1s, 3800ms, 5s)
  wait(time)
  if time == 0s { tab.reload() }
  always(() => drawn(tab) != studied, () => tab.reload())
  expect drawn(tab) == drawn(friend) and move_count(tab) == "0 moves"
}

// It hasn't counted the Monday that these tests open, so counting that by mistake would change it.
const record_of_another_monday =
  `{"best":{"monday":3},"recall":{"places":{"caught":1,"total":1}},"played":["monday-7"]}`

fn open_after_one_move() -> BrowserTab {
  tab = open_with_record(record_of_another_monday, address: monday)
  sit_out_the_party(tab)
  carry_by_key(tab, 0, 12)
  tab
}

fn is_studying(tab: BrowserTab, night: Str) -> Bool {
  tab.is_visible("Take a good look") and tab.texts(css(".night"))[0].starts_with(night)
}

test "a link to another party replaces the kept round, and leaves the record alone" {
  tab = open_after_one_move()
  tab.visit("/?party=friday-2")
  friday = drawn(tab, spots: 23)
  expect is_studying(tab, "Friday") and friday == drawn(open_tab("/?party=friday-2"), spots: 23)
  tab.visit("/")
  expect drawn(tab, spots: 23) == friday
  tab.visit(monday)
  expect is_studying(tab, "Monday") and drawn(tab) == original
  expect tab.stored(:local, "fridge-party") == record_of_another_monday
}

test "opening the same link again, or the page with no link, goes on with the round" {
  tab = open_after_one_move()
  tab.visit(each(monday, "/"))
  expect move_count(tab) == "1 move" and drawn(tab).ends_with("butter - -")
}

test "if what was kept is damaged, the page starts as a new visit would" {
  tab = open_after_one_move()
  tab.store(
    :session,
    key,
    each("\{", `{"party":"monday-1","has_closed_door":true,"moves":[{"turn":0}]}`),
  )
  tab.reload()
  expect is_studying(tab, "Monday") and drawn(tab) == original
  tab.store(:session, key, "\{")
  tab.visit("/")
  expect is_studying(tab, "Tuesday")
    and tab.stored(:local, "fridge-party") == record_of_another_monday
}

test "one flaw in what was kept drops all of it" {
  sound = `{"party":"monday-1","has_closed_door":true,"moves":[{"carry":[0,12]},{"turn":8}]}`
  expect read_back(sound, none)?.attempt.made == [Move.carry(0, 12), :turn(8)]

  (part, flaw) = each(
    ("}]}", "}]"),
    ("monday", "caturday"),
    ("true", "false"),
    (`"has_closed_door":true,`, ""),
    ("moves", "mover"),
    ("turn", "toss"),
    (":8", ":3"),  // The jam can't be turned.
    (":8", ":0"),  // The butter has gone from there.
    (":8", ":8.5"),
    (":8", ":-1"),
    (":8", ":9223372036854775807"),
    ("12]", "11]"),
    ("12]", "15]"),
    (",12]", "]"),
  )
  expect read_back(sound.replace(part, flaw), none) is none
}

test "a finished round isn't kept, and isn't counted again" {
  set_time_limit(2m)
  tab = open_scrambled()
  restore(tab)
  swap_by_key(tab, 6, 7)
  tab.reload()
  finish(tab)
  expect read_results(tab).stars == "2 of 3 stars" and tab.is_visible("12 of 12")
  expect tab.is_visible("You remember actual places") and not tab.is_visible(repeat_notice)
  expect tab.stored(:session, key) is none

  tab.reload()
  expect is_studying(tab, "Monday") and drawn(tab) == original
  sit_out_the_party(tab)
  restore(tab)
  finish(tab)
  expect tab.is_visible(repeat_notice)
  tab.click("Your memory so far")
  expect tab.is_visible("You've tidied up after 1 party, and have 2 of the week's 21 stars.")
}

test "each tab has its own round" {
  (first, second) = (open_scrambled(), open_scrambled())
  carry_by_key(first, 0, 12)
  carry_by_key(second, 1, 14)
  expect is_studying(open_tab("/"), "Monday")
  first.reload()
  second.reload()
  expect drawn(first).ends_with("butter - -") and drawn(second).ends_with("- - milk")
}

test "when saving fails, play goes on, and a reload doesn't bring back an earlier state" {
  tab = open_scrambled()
  carry_by_key(tab, 0, 12)
  tab.set_storage_full(true)
  carry_by_key(tab, 1, 0)
  expect move_count(tab) == "2 moves" and tab.texts(css("[role=alert]")).all(it => it.is_empty())
  has_room_again = each(false, true)
  if has_room_again {
    tab.set_storage_full(false)
    carry_by_key(tab, 12, 1)
  }

  tab.reload()
  expect if has_room_again { move_count(tab) == "3 moves" } else { is_studying(tab, "Monday") }
}
