import test_tabs { BrowserTab, css, open_tab, role, wait }
import ./groceries { Kind }
import ./page_helpers {
  drawn, drawn_at, finish, leave_untouched, level, monday, open_scrambled, play_perfectly,
  scrambled, sit_out_the_party, spot,
}

with test_tabs

fn tips_shown(tab: BrowserTab) -> List<Text> { tab.texts(css("[role=tooltip]")) }

test "pointing at a grocery names it" {
  tab = open_tab(monday)
  tab.hover(role(:img, "shelf 2, spot 2: beet jar"))
  wait(1s)
  expect tips_shown(tab) == ["beet jar"]
}

test "the keyboard can name a grocery too" {
  tab = open_tab(monday)
  tab.focus("Close the door")
  for key in ["shift+tab", "down", "right"] { tab.press(key) }
  wait(1s)
  expect tips_shown(tab) == ["beet jar"]
}

// What a pointer can press in the fridge, or rest on anywhere for a name.
const pointable = ":is(.spot, [data-tip])"

fn note_the_focus(tab: BrowserTab, edit reached: List<Text>) {
  focused = css("{pointable}:focus")
  if tab.count(focused) == 0 or reached.has(tab.name_of(focused)) { return }
  reached.push(tab.name_of(focused))
  if tab.attribute(focused, "data-tip") is some(tip) {
    wait(400ms)
    expect tips_shown(tab) == [tip]
  }
}

// Tabs from the first night to the note, and then tries each arrow from everything that's found.
fn count_reached_by_keys(tab: BrowserTab) -> Int {
  var reached = List<Text>(), next = 0
  tab.focus(css(".note"))
  for _ in 0..12 {
    tab.press("shift+tab")
    note_the_focus(tab, edit reached)
  }

  while reached.get(next) is some(name) {
    from = css("[aria-label='{name}']")
    for key in ["left", "right", "up", "down"] {
      tab.press_in(from, key)
      note_the_focus(tab, edit reached)
    }

    next += 1
  }

  reached.size
}

test "in every fridge, all through a round, the keys reach whatever a pointer can" {
  set_time_limit(5m)
  tab = open_tab("/?party={each("monday", "wednesday", "friday", "sunday")}-1")
  expect count_reached_by_keys(tab) == tab.count(css(pointable))
  sit_out_the_party(tab)
  expect count_reached_by_keys(tab) == tab.count(css(pointable))
  finish(tab)
  expect count_reached_by_keys(tab) == tab.count(css(pointable))
}

test "a tooltip doesn't go on saying cheese once the mustard has taken its spot" {
  tab = open_scrambled()
  finish(tab)
  tab.click("Fridge cam")
  tab.hover(spot(2))
  wait(1s)
  expect tips_shown(tab) == ["cheese"]

  // A tooltip also stays up while the mouse is on it.
  if each(false, true) { tab.hover(role(:tooltip)) }
  wait(10s)
  expect drawn(tab) == scrambled and tips_shown(tab).all(tip => tip == "mustard")
}

// Any tooltip has to name what's drawn at the spot that `target` finds, all through the time.
fn watch_the_tooltip(tab: BrowserTab, target: Str, time: Duration) {
  for _ in 0..time.ms() / 200 {
    for tip in tips_shown(tab) {
      number = tab.attribute(target, "id")?.strip_prefix("spot-")?.to_int() else panic("no spot")
      expect tip == Kind.from_name(drawn_at(tab, number).replace("*", ""))?.label
    }

    wait(200ms)
  }
}

test "all through a film, a tooltip names what's there, whenever the mouse or the focus came" {
  set_time_limit(2m)
  (film, frame_time) = each(("Fridge cam", 2400ms), ("Way back", 1200ms))
  (tab, is_by_key) = (open_scrambled(), each(false, true))
  finish(tab)

  // The third spot and the rack trade things, and the counter is filled and emptied.
  for number in [2, 11, 12] {
    for delay in [0ms, 2 * frame_time - 100ms] {
      for choice in ["Original", film] { tab.press_in(role(:tab, choice), "enter") }
      wait(delay)
      if is_by_key { tab.focus(spot(number)) } else { tab.hover(spot(number)) }
      watch_the_tooltip(tab, spot(number), 9s)
      expect tab.is_focused(spot(number)) == is_by_key
      if not is_by_key { tab.hover(css("h1")) }
    }
  }
}

// A screen reader or a voice can press a button with no key or pointer, which would hide a tooltip.
test "a tooltip doesn't outlast its grocery when a button changes the picture" {
  button = each("Close the door", "Yours", "Friday, 0 of 3 stars")
  tab = open_tab(monday)
  if button == "Yours" { leave_untouched(tab) }
  tab.hover(spot(2))
  wait(1s)
  expect tips_shown(tab) == ["cheese"]
  tab.fire_event(button, "click")
  wait(1s)

  // Friday's fridge has more spots, so another one comes under the mouse.
  watch_the_tooltip(tab, css(".spot:hover"), 5s)
}

test "a film leaves a tooltip alone while it's still true" {
  tab = open_scrambled()
  finish(tab)
  tab.click("Way back")
  (target, tip) = each((spot(3), "jam"), (css("nav button:first-child"), "A quiet get-together"))
  tab.hover(target)
  wait(10s)
  expect tips_shown(tab) == [tip]
}

test "the Encore button's tooltip doesn't outlast a level that another tab has changed" {
  (tab, other) = (open_tab(monday), open_tab("/?party=encore-1-places-5"))
  tab.hover(css("nav .encore"))
  wait(1s)
  expect tips_shown(tab) == ["Level 1, aimed at places"]
  play_perfectly(other)
  expect level(tab) == "Level 2"
  expect tips_shown(tab).all(tip => tip == "Level 2, aimed at places")
}
