import test_tabs { BrowserTab, css, open_tab, wait }
import ./playing {
  carry_by_key, drawn, finish, move_count, open_scrambled, scrambled, spot, swap_by_key,
}

with test_tabs

fn restore_by_key(tab: BrowserTab) {
  swap_by_key(tab, 0, 1)
  swap_by_key(tab, 2, 11)
  tab.press_in(spot(8), "t")
}

// The same party, as a friend who's sent its link finds it once the door has reopened.
fn open_for_a_friend(tab: BrowserTab) -> BrowserTab {
  tab.click("Share this fridge")
  (_, some(query)) = (tab.copied() else "").cut('?') else panic("no link was copied")
  open_scrambled("/?{query}")
}

test "a half-tidied fridge survives a reload, with nothing in hand and Undo back to the start" {
  tab = open_scrambled()
  carry_by_key(tab, 0, 12)
  tab.press_in(spot(8), "t")
  tab.press_in(spot(1), "enter")
  expect tab.count(css(".lifted")) == 1
  tab.reload()
  expect tab.is_visible("Put it all back")
  expect drawn(tab)
    == "- milk mustard jam beets pickles melon melon carrot* ketchup soy cheese butter - -"
  expect move_count(tab) == "2 moves" and tab.count(css(".lifted")) == 0

  for _ in 0..2 { tab.click("Undo") }
  expect drawn(tab) == scrambled and move_count(tab) == "0 moves"
  restore_by_key(tab)
  finish(tab)
  expect tab.name_of(css(".score .stars")) == "3 of 3 stars"
}

test "with no link, a reload keeps the fridge that's being studied, and then its party" {
  tab = open_tab("/")
  (studied, friend) = (drawn(tab), open_for_a_friend(tab))
  tab.reload()
  expect drawn(tab) == studied and tab.is_visible("Take a good look")
  tab.click("Close the door")
  wait(1s)
  tab.reload()
  expect drawn(tab) == drawn(friend) and move_count(tab) == "0 moves"
}
