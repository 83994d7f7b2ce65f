import test_tabs { css, open_tab }
import ./playing { drawn, finish, open_scrambled, restore_monday, sit_out_the_party }

with test_tabs

test "the notebook adds up every round, until it's started afresh" {
  tab = open_scrambled()
  restore_monday(tab)
  finish(tab)
  tab.click("Wednesday, 0 of 3 stars")
  sit_out_the_party(tab)
  finish(tab)
  tab.click("Your memory so far")
  expect tab.is_visible("You've tidied up after 2 parties, and have 3 of the week's 21 stars.")
  expect tab.texts(css("dialog .memory li")) == [
    "Changes that kept groups 1 of 3",
    "Changes that broke groups 1 of 2",
    "Things turned around 1 of 2",
  ]

  tab.click("Start afresh")
  tab.click("Cancel")
  expect tab.count(css("nav .earned")) == 3
  tab.click("Start afresh")
  tab.click("Forget them")
  expect tab.has_text(css("dialog"), "Finish a night") and tab.count(css("nav .earned")) == 0
}

test "a shared link gives a friend the same fridge and the same party" {
  tab = open_tab("/")
  tab.click("Thursday, 0 of 3 stars")
  tab.click("Share this fridge")
  (_, some(query)) = (tab.copied() else "").cut('?') else panic("no link was copied")
  friend = open_tab("/?{query}", browser: "friend")
  expect drawn(friend, spots: 19) == drawn(tab, spots: 19)
  sit_out_the_party(tab)
  sit_out_the_party(friend)
  expect drawn(friend, spots: 19) == drawn(tab, spots: 19)
}

test "keys don't reach the fridge while the rules are open" {
  tab = open_scrambled()
  restore_monday(tab)
  tab.click("How to play")
  tab.press("ctrl+z")
  tab.click("Back to the fridge")
  expect playing.move_count(tab) == "7 moves" and tab.count(css("dialog")) == 0
}

test "the rules say what swapping identical things can cost" {
  tab = open_tab("/")
  tab.click("How to play")
  expect tab.texts(css("dialog ol li")).last()
    == "Identical things in each other's places are never a mistake. But every carry is a move, so swapping them can cost the third star."
}
