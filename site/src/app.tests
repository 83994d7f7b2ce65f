import test_tabs { css, open_tab, role, wait }
import ./playing { drawn, monday, original, scrambled }

with test_tabs

test "the fridge waits to be studied, and changes only while the door is shut" {
  tab = open_tab(monday)
  wait(1m)
  expect drawn(tab) == original
  tab.click("Close the door")
  expect drawn(tab) == original
  wait(2s)
  expect tab.is_visible("You hear nothing suspicious") and tab.count(css(".grocery")) == 0
  wait(3s)
  expect drawn(tab) == scrambled
  expect tab.is_visible("Put it all back")
}

test "a damaged link gets an ordinary Monday" {
  tab = open_tab("/?party=caturday-9")
  expect tab.is_visible("Monday · A quiet get-together") and tab.count(css(".grocery")) == 12
}

test "pointing at a grocery names it" {
  tab = open_tab(monday)
  tab.hover(role(:img, "shelf 2, spot 2: beet jar"))
  wait(1s)
  expect tab.texts(css("[role=tooltip]")) == ["beet jar"]
}

test "the keyboard can name a grocery too" {
  tab = open_tab(monday)
  tab.focus("Close the door")
  for key in ["shift+tab", "down", "right"] { tab.press(key) }
  wait(1s)
  expect tab.texts(css("[role=tooltip]")) == ["beet jar"]
}
