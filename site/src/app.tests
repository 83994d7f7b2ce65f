import test_tabs { BrowserTab, css, open_tab, role, wait }
import ./page_helpers { drawn, finish, monday, original, scrambled, sit_out_the_party }

with test_tabs

test "the fridge waits to be studied, and changes only while the door is shut" {
  tab = open_tab(monday)
  wait(1m)
  expect drawn(tab) == original
  tab.click("Close the door")
  expect drawn(tab) == original
  wait(2s)
  expect tab.is_visible("You hear nothing suspicious") and tab.count(css(".grocery")) == 0
  wait(3s)
  expect drawn(tab) == scrambled
  expect tab.is_visible("Put it all back")
}

const no_party = "That link names no party."

test "a damaged link says so, and gets an ordinary Monday" {
  code =
    each("caturday-9", "encore-9-places-1", "encore-0-places-1", "encore-2-jam-1", "sundy-5", "")
  tab = open_tab("/?party={code}")
  expect tab.is_visible(no_party) and tab.is_visible("Take a good look")
  expect tab.is_visible("Monday · A quiet get-together") and tab.count(css(".grocery")) == 12
}

test "there's no such message with a sound link, or with none" {
  tab = open_tab(each("/", "/?from=a-friend", monday, "/?party=encore-2-turns-1"))
  wait(1s)
  expect not tab.is_visible(no_party)
}

test "a damaged link says so, and goes on with a kept round" {
  tab = open_tab("/?party=encore-3-turns-17")
  sit_out_the_party(tab)
  tab.visit("/?party=sundy-5")
  expect tab.is_visible(no_party) and tab.is_visible("Put it all back")
  expect tab.is_visible("Encore · Level 3, aimed at turns")
}

test "a link opens an encore, whose note names its level and aim" {
  tab = open_tab("/?party=encore-3-turns-17")
  expect tab.is_visible("Encore · Level 3, aimed at turns") and tab.count(css(".grocery")) == 16
}

test "pointing at a grocery names it" {
  tab = open_tab(monday)
  tab.hover(role(:img, "shelf 2, spot 2: beet jar"))
  wait(1s)
  expect tab.texts(css("[role=tooltip]")) == ["beet jar"]
}

test "the keyboard can name a grocery too" {
  tab = open_tab(monday)
  tab.focus("Close the door")
  for key in ["shift+tab", "down", "right"] { tab.press(key) }
  wait(1s)
  expect tab.texts(css("[role=tooltip]")) == ["beet jar"]
}

// What a pointer can press in the fridge, or rest on anywhere for a name.
const pointable = ":is(.spot, [data-tip])"

fn note_the_focus(tab: BrowserTab, edit reached: List<Text>) {
  focused = css("{pointable}:focus")
  if tab.count(focused) == 0 or reached.has(tab.name_of(focused)) { return }
  reached.push(tab.name_of(focused))
  if tab.attribute(focused, "data-tip") is some(tip) {
    wait(400ms)
    expect tab.texts(css("[role=tooltip]")) == [tip]
  }
}

// Tabs from the first night to the note, and then tries each arrow from everything that's found.
fn count_reached_by_keys(tab: BrowserTab) -> Int {
  var reached = List<Text>(), next = 0
  tab.focus(css(".note"))
  for _ in 0..12 {
    tab.press("shift+tab")
    note_the_focus(tab, edit reached)
  }

  while reached.get(next) is some(name) {
    from = css("[aria-label='{name}']")
    for key in ["left", "right", "up", "down"] {
      tab.press_in(from, key)
      note_the_focus(tab, edit reached)
    }

    next += 1
  }

  reached.size
}

test "in every fridge, all through a round, the keys reach whatever a pointer can" {
  set_time_limit(5m)
  tab = open_tab("/?party={each("monday", "wednesday", "friday", "sunday")}-1")
  expect count_reached_by_keys(tab) == tab.count(css(pointable))
  sit_out_the_party(tab)
  expect count_reached_by_keys(tab) == tab.count(css(pointable))
  finish(tab)
  expect count_reached_by_keys(tab) == tab.count(css(pointable))
}
