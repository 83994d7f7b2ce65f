import test_tabs { BrowserTab, css, wait }
import ./page_helpers { drawn, finish, open_scrambled, original, scrambled, swap, turn_around }

with test_tabs

fn caption(tab: BrowserTab) -> Text { tab.texts(css(".caption")).join("") }

test "the fridge cam shows each dance, and says whether it was caught" {
  tab = open_scrambled()
  turn_around(tab, 8)
  swap(tab, 2, 11)
  swap(tab, 10, 11)
  finish(tab)
  tab.click("Fridge cam")
  expect drawn(tab) == original and tab.is_visible("Dance 0 of 3")
  tab.click("Step forward")
  expect caption(tab) == "Pirouette. The carrot turned around. You put it right."
  expect drawn(tab) == original.replace("carrot*", "carrot")
  tab.click("Step forward")
  expect caption(tab)
    == "Gatecrash. The mustard moved in from the door, and the cheese moved out. You mended the groups, but not the order."
  tab.click("Step forward")
  tab.click("Step forward")
  expect caption(tab)
    == "Tango. The milk and the butter swapped, among the dairy. You didn't put it right."
  expect drawn(tab) == scrambled and tab.is_visible("Dance 3 of 3")
}

test "the way back plays to the original and stops, and can be paused or played again" {
  tab = open_scrambled()
  finish(tab)
  tab.click("Way back")
  expect drawn(tab) == scrambled
  wait(1500ms)
  tab.click("Pause")
  wait(10s)
  expect caption(tab) == "Carry the milk to counter spot 1." and tab.is_visible("Move 1 of 7")
  tab.click("Play")
  wait(10s)
  expect drawn(tab) == original and caption(tab) == "Turn the carrot around."
  tab.click("Step back")
  expect caption(tab) == "Carry the mustard to door rack 3."
  tab.click("Step forward")
  tab.click("Play")
  expect drawn(tab) == scrambled and tab.is_visible("Pause")
}

test "leaving a film part of the way through stops it" {
  tab = open_scrambled()
  finish(tab)
  tab.click("Way back")
  wait(7s)
  tab.click("Fridge cam")
  wait(3s)
  expect tab.is_visible("Dance 1 of 3")
  tab.click("Original")
  wait(10s)
  expect drawn(tab) == original and tab.count(css(".mistake")) == 5
}

test "the groceries only wake up on camera, where the dancers get the spotlight" {
  tab = open_scrambled()
  expect tab.count(css(".face")) == 0 and tab.count(css(".confetti")) == 1
  finish(tab)
  expect tab.count(css(".face")) == 0 and tab.count(css(".confetti")) == 0
  tab.click("Fridge cam")
  wait(5s)
  expect tab.count(css(".face")) == 12 and tab.texts(css(".plaque")) == ["Fridge cam"]
  expect tab.count(css(".featured")) == 2
  expect tab.count(css(".featured [data-kind=mustard], .featured [data-kind=cheese]")) == 2
}
