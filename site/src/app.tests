import test_tabs { css, open_tab, wait }
import ./page_helpers { drawn, monday, original, scrambled, sit_out_the_party }

with test_tabs

test "the fridge waits to be studied, and changes only while the door is shut" {
  tab = open_tab(monday)
  wait(1m)
  expect drawn(tab) == original
  tab.click("Close the door")
  expect drawn(tab) == original
  wait(2s)
  expect tab.is_visible("You hear nothing suspicious") and tab.count(css(".grocery")) == 0
  wait(3s)
  expect drawn(tab) == scrambled
  expect tab.is_visible("Put it all back")
}

const no_party = "That link names no party."

test "a damaged link says so, and gets an ordinary Monday" {
  code =
    each("caturday-9", "encore-9-places-1", "encore-0-places-1", "encore-2-jam-1", "sundy-5", "")
  tab = open_tab("/?party={code}")
  expect tab.is_visible(no_party) and tab.is_visible("Take a good look")
  expect tab.is_visible("Monday · A quiet get-together") and tab.count(css(".grocery")) == 12
}

test "there's no such message with a sound link, or with none" {
  tab = open_tab(each("/", "/?from=a-friend", monday, "/?party=encore-2-turns-1"))
  wait(1s)
  expect not tab.is_visible(no_party)
}

test "a damaged link says so, and goes on with a kept round" {
  tab = open_tab("/?party=encore-3-turns-17")
  sit_out_the_party(tab)
  tab.visit("/?party=sundy-5")
  expect tab.is_visible(no_party) and tab.is_visible("Put it all back")
  expect tab.is_visible("Encore · Level 3, aimed at turns")
}

test "a link opens an encore, whose note names its level and aim" {
  tab = open_tab("/?party=encore-3-turns-17")
  expect tab.is_visible("Encore · Level 3, aimed at turns") and tab.count(css(".grocery")) == 16
}
