import test_tabs { BrowserTab, css }
import ./page_helpers {
  carry, drawn, finish, move_count, open_on_phone, open_scrambled, original, read_results, remark,
  scrambled, sit_out_the_party, spot, turn_around,
}

with test_tabs

const butter_on_counter =
  "- milk mustard jam beets pickles melon melon carrot ketchup soy cheese butter - -"

fn start_dragging(tab: BrowserTab, from: Int, to: Int) {
  tab.hover(spot(from))
  tab.pointer_down()
  tab.point_at(spot(to), 40.0, 50.0)
}

test "dragging to an empty spot is one move, and leaves nothing picked up" {
  tab = open_scrambled()
  start_dragging(tab, 0, 12)
  expect tab.attribute(css(".aimed"), "id") == "spot-12" and tab.count(css(".dragged")) == 1
  tab.pointer_up()
  expect drawn(tab) == butter_on_counter and move_count(tab) == "1 move"
  expect tab.is_visible("The butter is now on counter spot 1.") and tab.count(css(".lifted")) == 0
}

test "a drop on the wall is no move" {
  tab = open_scrambled()
  tab.drag(spot(0), css("h1"))
  expect drawn(tab) == scrambled and move_count(tab) == "0 moves" and tab.count(css(".lifted")) == 0
}

// Drags the butter to the middle of `target`, with a finger or with the mouse.
fn drag_butter(tab: BrowserTab, target: Str, is_finger: Bool) {
  box = tab.bounding_box(target)
  if is_finger {
    tab.finger_down(spot(0), 30.0, 30.0)
    tab.finger_move(target, box.width / 2.0, box.height / 2.0)
    tab.finger_up()
  } else {
    start_dragging(tab, 0, 0)
    tab.point_at(target, box.width / 2.0, box.height / 2.0)
    tab.pointer_up()
  }
}

test "on a phone, a drop on the note is no move, and one on the drawer reaches the counter" {
  set_time_limit(2m)
  is_finger = each(true, false)
  tab = open_on_phone(390, 844, has_touch: is_finger)
  sit_out_the_party(tab)
  for target in [css(".remark"), "That's how it was"] {
    drag_butter(tab, target, is_finger)
    expect drawn(tab) == scrambled and move_count(tab) == "0 moves"
    expect tab.is_visible("Put it all back") and tab.count(css(".lifted")) == 0
  }

  drag_butter(tab, css("svg > rect.enamel:first-of-type"), is_finger)
  expect drawn(tab) == butter_on_counter and move_count(tab) == "1 move"
}

test "a drag aims at a spot from just inside each edge of the picture, and at none from outside" {
  set_time_limit(2m)
  tab = open_scrambled()
  (width, height) = each((820, 1180), (1280, 800), (2560, 1080))
  tab.resize(width, height)
  (picture, first) = (tab.bounding_box(css(".spots")), tab.bounding_box(spot(0)))
  start_dragging(tab, 0, 0)
  (beside, above) =
    (first.y + first.height / 2.0 - picture.y, first.x + first.width / 2.0 - picture.x)
  for inset in [1.0, -1.0] {
    (right, bottom, low) = (picture.width - inset, picture.height - inset, picture.height * 0.8)
    for (x, y) in [(inset, beside), (above, inset), (inset, low), (right, low), (above, bottom)] {
      tab.point_at(css(".spots"), x, y)
      expect tab.count(css(".aimed")) == if inset > 0.0 { 1 } else { 0 }
    }
  }

  tab.pointer_up()
  expect drawn(tab) == scrambled and move_count(tab) == "0 moves"
}

test "a drop on a taken part of the counter finds the nearest free part" {
  tab = open_scrambled()
  carry(tab, 0, 12)
  tab.drag(spot(1), spot(12))
  expect drawn(tab).ends_with("butter milk -")
}

test "from the counter, a drop on a taken part of it can find the thing's own spot" {
  tab = open_scrambled()
  for (from, to) in [(0, 12), (1, 13), (13, 12)] { tab.drag(spot(from), spot(to)) }
  expect drawn(tab).ends_with("butter milk -") and move_count(tab) == "2 moves"
}

test "a shaky click still picks something up" {
  tab = open_scrambled()
  start_dragging(tab, 0, 0)
  tab.pointer_up()
  tab.click(spot(12))
  expect drawn(tab) == butter_on_counter
}

test "Escape or undo in the middle of a drag calls it off" {
  tab = open_scrambled()
  carry(tab, 0, 12)
  start_dragging(tab, 1, 0)
  key = each("escape", "ctrl+z")
  tab.press(key)
  tab.point_at(spot(13), 40.0, 50.0)
  tab.pointer_up()
  expect drawn(tab) == if key == "escape" { butter_on_counter } else { scrambled }
  expect tab.count(css(".dragged")) == 0 and tab.count(css(".lifted")) == 0
}

test "a finger can drag or tap, and an interrupted touch moves nothing" {
  tab = open_on_phone(390, 800)
  sit_out_the_party(tab)
  tab.finger_down(spot(0), 30.0, 30.0)
  tab.finger_move(spot(12), 30.0, 30.0)
  tab.cancel_touch()
  expect drawn(tab) == scrambled and tab.count(css(".lifted")) == 0
  tab.finger_down(spot(0), 30.0, 30.0)
  tab.finger_move(spot(12), 30.0, 30.0)
  tab.finger_up()
  expect drawn(tab) == butter_on_counter
  tab.tap(spot(12))
  tab.tap(spot(0))
  expect drawn(tab) == scrambled and move_count(tab) == "2 moves"
}

test "a key that's pressed in the middle of a drag doesn't change what's being carried" {
  tab = open_scrambled()
  start_dragging(tab, 0, 12)
  tab.press("right")
  tab.press("enter")
  tab.pointer_up()
  expect drawn(tab) == butter_on_counter
}

test "on a phone that's on its side, a tap on the gap under the fish carries it there" {
  tab = open_on_phone(667, 375, address: "/?party=sunday-1")
  sit_out_the_party(tab)
  for number in [9, 24, 5] { tab.tap(spot(number)) }
  gap = tab.bounding_box(spot(9))
  tab.finger_down(spot(9), gap.width / 2.0, gap.height / 2.0)
  tab.finger_up()
  expect tab.name_of(spot(9)) == "shelf 3, spot 2: fish, facing right"
}

const milk_on_butter =
  "milk - mustard jam beets pickles melon melon carrot ketchup soy cheese butter - -"

// This is the round that README.md plays.
test "a drop on a taken spot sends what stood there to the counter, and can earn three stars" {
  tab = open_scrambled()
  tab.drag(spot(1), spot(0))
  expect drawn(tab) == milk_on_butter and move_count(tab) == "2 moves"
  expect remark(tab) == "The milk is now on shelf 1, spot 1, and the butter is on counter spot 1."
  expect tab.count(css(".lifted")) == 0
  for (from, to) in [(12, 1), (11, 2), (12, 11)] { tab.drag(spot(from), spot(to)) }
  turn_around(tab, 8)
  expect drawn(tab) == original and move_count(tab) == "7 moves"
  finish(tab)
  expect read_results(tab).stars == "3 of 3 stars"
}

test "a drop on a taken spot survives a reload, and Undo takes it back a move at a time" {
  tab = open_scrambled()
  tab.drag(spot(1), spot(0))
  if each(true, false) { tab.reload() }
  expect drawn(tab) == milk_on_butter and move_count(tab) == "2 moves"
  tab.click("Undo")
  expect drawn(tab) == butter_on_counter and move_count(tab) == "1 move"
  tab.click("Undo")
  expect drawn(tab) == scrambled and move_count(tab) == "0 moves"
}

test "what steps down takes the counter's leftmost empty spot" {
  tab = open_scrambled()
  tab.drag(spot(1), spot(0))
  tab.drag(spot(11), spot(2))
  expect drawn(tab).ends_with("soy - butter mustard -") and move_count(tab) == "4 moves"
  tab.drag(spot(12), spot(1))
  tab.drag(spot(3), spot(4))
  expect move_count(tab) == "7 moves"
  expect drawn(tab)
    == "milk butter cheese - jam pickles melon melon carrot ketchup soy - beets mustard -"
}

test "something from the counter can be dropped on a taken spot" {
  tab = open_scrambled()
  tab.drag(spot(0), spot(12))
  tab.drag(spot(12), spot(1))
  expect move_count(tab) == "3 moves"
  expect drawn(tab)
    == "- butter mustard jam beets pickles melon melon carrot ketchup soy cheese - milk -"
}

test "a drop on a twin is two moves too, and the note tells the two apart" {
  tab = open_scrambled()
  tab.drag(spot(6), spot(7))
  expect drawn(tab).ends_with("pickles - melon carrot ketchup soy cheese melon - -")
  expect move_count(tab) == "2 moves"
  expect remark(tab)
    == "The watermelon is now on shelf 3, spot 2, and the other watermelon is on counter spot 1."
  tab.drag(spot(12), spot(6))
  expect drawn(tab) == scrambled and move_count(tab) == "3 moves"
}

test "a tap on a taken spot, or a drop on a thing's own spot or the counter, displaces nothing" {
  tab = open_scrambled()
  carry(tab, 1, 0)
  expect tab.attribute(css("[aria-pressed=true]"), "id") == "spot-0"
  expect move_count(tab) == "0 moves"
  tab.press("escape")
  start_dragging(tab, 1, 4)
  tab.point_at(spot(1), 40.0, 50.0)
  tab.pointer_up()
  expect drawn(tab) == scrambled and move_count(tab) == "0 moves"
  tab.drag(spot(0), spot(12))
  tab.drag(spot(1), spot(12))
  expect drawn(tab).ends_with("butter milk -") and move_count(tab) == "2 moves"
}

test "on an encore, a drop on a taken spot turns neither thing" {
  tab = open_scrambled("/?party=encore-1-places-5")
  before = drawn(tab)
  expect [6, 7, 8].map(number => tab.name_of(spot(number))) == [
    "shelf 3, spot 1: fish, facing right",
    "shelf 3, spot 2: cake, facing left",
    "shelf 3, spot 3: flan",
  ]
  for (from, to) in [(8, 6), (7, 8), (12, 7)] { tab.drag(spot(from), spot(to)) }
  expect drawn(tab) == before.replace("fish* cake flan", "flan fish* cake") and drawn(tab) != before
  expect move_count(tab) == "4 moves"
}

test "a finger can drop something on a taken spot in the door" {
  tab = open_on_phone(390, 800)
  sit_out_the_party(tab)
  tab.finger_down(spot(2), 30.0, 30.0)
  tab.finger_move(spot(11), 30.0, 30.0)
  expect tab.attribute(css(".yielding"), "id") == "spot-11"
  tab.finger_up()
  expect move_count(tab) == "2 moves" and tab.count(css(".lifted")) == 0
  expect drawn(tab)
    == "butter milk - jam beets pickles melon melon carrot ketchup soy mustard cheese - -"
  expect remark(tab) == "The mustard is now on door rack 3, and the cheese is on counter spot 1."
}

test "a taken spot lights up under a drag, unless it's the thing's own, and nothing moves yet" {
  tab = open_scrambled()
  start_dragging(tab, 1, 0)
  expect tab.attribute(css(".yielding"), "id") == "spot-0"
  tab.point_at(spot(1), 40.0, 50.0)
  expect tab.count(css(".yielding")) == 0
  tab.point_at(spot(4), 40.0, 50.0)
  expect tab.attribute(css(".yielding"), "id") == "spot-4"
  tab.press("escape")
  tab.pointer_up()
  expect drawn(tab) == scrambled and tab.count(css(".yielding")) == 0
}

test "with the counter full, a taken spot stays dark, a drop on it is no move, and the note says why" {
  tab = open_scrambled()
  for number in 0..3 { carry(tab, number, 12 + number) }
  before = drawn(tab)
  start_dragging(tab, each(3, 12), 4)
  expect tab.count(css(".dragged")) == 1 and tab.count(css(".yielding")) == 0
  tab.pointer_up()
  expect drawn(tab) == before and move_count(tab) == "3 moves" and tab.count(css(".lifted")) == 0
  expect remark(tab)
    == "That spot's taken, and the counter is full. Put something from the counter in an empty spot first."
}

test "the note offers taken spots to a drag, and only empty ones to a tap" {
  tab = open_scrambled()
  expect remark(tab).starts_with("Drag a thing to any spot, and what's there goes to the counter.")
  tab.click(spot(3))
  expect remark(tab) == "You have the jam. Choose an empty spot."
  start_dragging(tab, 1, 0)
  expect remark(tab)
    == "You have the milk. Drop it on an empty spot, or on a taken one if the counter has room for what's there."
}
