import sim { always }
import test_tabs { BrowserTab, css, open_tab, wait }
import ./playing {
  carry_by_key, drawn, finish, move_count, open_scrambled, scrambled, spot, swap_by_key,
}

with test_tabs

fn restore_by_key(tab: BrowserTab) {
  swap_by_key(tab, 0, 1)
  swap_by_key(tab, 2, 11)
  tab.press_in(spot(8), "t")
}

// The same party, as a friend who's sent its link finds it once the door has reopened.
fn open_for_a_friend(tab: BrowserTab) -> BrowserTab {
  tab.click("Share this fridge")
  (_, some(query)) = (tab.copied() else "").cut('?') else panic("no link was copied")
  open_scrambled("/?{query}")
}

test "a half-tidied fridge survives a reload, with nothing in hand and Undo back to the start" {
  tab = open_scrambled()
  carry_by_key(tab, 0, 12)
  tab.press_in(spot(8), "t")
  tab.press_in(spot(1), "enter")
  expect tab.count(css(".lifted")) == 1
  tab.reload()
  expect tab.is_visible("Put it all back")
  expect drawn(tab)
    == "- milk mustard jam beets pickles melon melon carrot* ketchup soy cheese butter - -"
  expect move_count(tab) == "2 moves" and tab.count(css(".lifted")) == 0

  for _ in 0..2 { tab.click("Undo") }
  expect drawn(tab) == scrambled and move_count(tab) == "0 moves"
  restore_by_key(tab)
  finish(tab)
  expect tab.name_of(css(".score .stars")) == "3 of 3 stars"
}

test "with no link, a reload keeps the fridge that's being studied, and then its party" {
  tab = open_tab("/")
  (studied, friend) = (drawn(tab), open_for_a_friend(tab))
  tab.reload()
  expect drawn(tab) == studied and tab.is_visible("Take a good look")
  tab.click("Close the door")
  wait(1s)
  tab.reload()
  expect drawn(tab) == drawn(friend) and move_count(tab) == "0 moves"
}

type Origin = no_link | link | damaged_link | chosen_night | night_after_link

fn open_from(origin: Origin) -> BrowserTab {
  tab = open_tab(match origin {
    :no_link | :chosen_night => "/"
    :link | :night_after_link => "/?party=tuesday-3"
    :damaged_link => "/?party=caturday-9"
  })

  if origin is :chosen_night | :night_after_link { tab.click("Tuesday, 0 of 3 stars") }
  tab
}

test "wherever a round came from, and whenever it's reloaded, it goes on with the same party" {
  set_time_limit(5m)
  tab = open_from(Origin.all[each(0..5)])
  (studied, friend) = (drawn(tab), open_for_a_friend(tab))
  if each(false, true) { tab.reload() }
  expect drawn(tab) == studied and tab.is_visible("Take a good look")

  // The door is about to close, shut, opening or open. Once it's shut, the original is never seen.
  tab.click("Close the door")
  time = each(0s, 1s, 3800ms, 5s)
  wait(time)
  if time == 0s { tab.reload() }
  always(() => drawn(tab) != studied, () => tab.reload())
  expect drawn(tab) == drawn(friend) and move_count(tab) == "0 moves"
}
