import test_tabs { BrowserTab, css, open_tab, role, wait }
import ./groceries { Kind }
import ./page_helpers {
  drawn, drawn_at, finish, leave_untouched, monday, open_scrambled, original, scrambled, spot, swap,
  turn_around,
}

with test_tabs

fn caption(tab: BrowserTab) -> Text { tab.texts(css(".caption")).join("") }

test "the fridge cam shows each dance, and says whether it was caught" {
  tab = open_scrambled()
  turn_around(tab, 8)
  swap(tab, 2, 11)
  swap(tab, 10, 11)
  finish(tab)
  tab.click("Fridge cam")
  expect drawn(tab) == original and tab.is_visible("Dance 0 of 3")
  tab.click("Step forward")
  expect caption(tab) == "Pirouette. The carrot turned around. You put it right."
  expect drawn(tab) == original.replace("carrot*", "carrot")
  tab.click("Step forward")
  expect caption(tab)
    == "Gatecrash. The mustard moved in from the door, and the cheese moved out. You mended the groups, but not the order."
  tab.click("Step forward")
  tab.click("Step forward")
  expect caption(tab)
    == "Tango. The milk and the butter swapped, among the dairy. You didn't put it right."
  expect drawn(tab) == scrambled and tab.is_visible("Dance 3 of 3")
}

test "the way back plays to the original and stops, and can be paused or played again" {
  tab = open_scrambled()
  finish(tab)
  tab.click("Way back")
  expect drawn(tab) == scrambled
  wait(1500ms)
  tab.click("Pause")
  wait(10s)
  expect caption(tab) == "Carry the milk to counter spot 1." and tab.is_visible("Move 1 of 7")
  tab.click("Play")
  wait(10s)
  expect drawn(tab) == original and caption(tab) == "Turn the carrot around."
  tab.click("Step back")
  expect caption(tab) == "Carry the mustard to door rack 3."
  tab.click("Step forward")
  tab.click("Play")
  expect drawn(tab) == scrambled and tab.is_visible("Pause")
}

test "leaving a film part of the way through stops it" {
  tab = open_scrambled()
  finish(tab)
  tab.click("Way back")
  wait(7s)
  tab.click("Fridge cam")
  wait(3s)
  expect tab.is_visible("Dance 1 of 3")
  tab.click("Original")
  wait(10s)
  expect drawn(tab) == original and tab.count(css(".mistake")) == 5
}

test "the groceries only wake up on camera, where the dancers get the spotlight" {
  tab = open_scrambled()
  expect tab.count(css(".face")) == 0 and tab.count(css(".confetti")) == 1
  finish(tab)
  expect tab.count(css(".face")) == 0 and tab.count(css(".confetti")) == 0
  tab.click("Fridge cam")
  wait(5s)
  expect tab.count(css(".face")) == 12 and tab.texts(css(".plaque")) == ["Fridge cam"]
  expect tab.count(css(".featured")) == 2
  expect tab.count(css(".featured [data-kind=mustard], .featured [data-kind=cheese]")) == 2
}

fn tooltips(tab: BrowserTab) -> List<Text> { tab.texts(css("[role=tooltip]")) }

test "a tooltip doesn't go on saying cheese once the mustard has taken its spot" {
  tab = open_scrambled()
  finish(tab)
  tab.click("Fridge cam")
  tab.hover(spot(2))
  wait(1s)
  expect tooltips(tab) == ["cheese"]

  // A tooltip also stays up while the mouse is on it.
  if each(false, true) { tab.hover(role(:tooltip)) }
  wait(10s)
  expect drawn(tab) == scrambled and tooltips(tab).all(tip => tip == "mustard")
}

// Any tooltip has to name what's drawn at the spot that `target` finds, all through the time.
fn watch_the_tooltip(tab: BrowserTab, target: Str, time: Duration) {
  for _ in 0..time.ms() / 200 {
    for tip in tooltips(tab) {
      number = tab.attribute(target, "id")?.strip_prefix("spot-")?.to_int() else panic("no spot")
      expect tip == Kind.from_name(drawn_at(tab, number).replace("*", ""))?.label
    }

    wait(200ms)
  }
}

test "all through a film, a tooltip names what's there, whenever the mouse or the focus came" {
  set_time_limit(2m)
  (film, frame_time) = each(("Fridge cam", 2400ms), ("Way back", 1200ms))
  (tab, is_by_key) = (open_scrambled(), each(false, true))
  finish(tab)

  // The third spot and the rack trade things, and the counter is filled and emptied.
  for number in [2, 11, 12] {
    for delay in [0ms, 2 * frame_time - 100ms] {
      for choice in ["Original", film] { tab.press_in(role(:tab, choice), "enter") }
      wait(delay)
      if is_by_key { tab.focus(spot(number)) } else { tab.hover(spot(number)) }
      watch_the_tooltip(tab, spot(number), 9s)
      expect tab.is_focused(spot(number)) == is_by_key
      if not is_by_key { tab.hover(css("h1")) }
    }
  }
}

// A screen reader or a voice can press a button with no key or pointer, which would hide a tooltip.
test "a tooltip doesn't outlast its grocery when a button changes the picture" {
  button = each("Close the door", "Yours", "Friday, 0 of 3 stars")
  tab = open_tab(monday)
  if button == "Yours" { leave_untouched(tab) }
  tab.hover(spot(2))
  wait(1s)
  expect tooltips(tab) == ["cheese"]
  tab.fire_event(button, "click")
  wait(1s)

  // Friday's fridge has more spots, so another one comes under the mouse.
  watch_the_tooltip(tab, css(".spot:hover"), 5s)
}

test "a film leaves a tooltip alone while it's still true" {
  tab = open_scrambled()
  finish(tab)
  tab.click("Way back")
  (target, tip) = each((spot(3), "jam"), (css("nav button:first-child"), "A quiet get-together"))
  tab.hover(target)
  wait(10s)
  expect tooltips(tab) == [tip]
}
