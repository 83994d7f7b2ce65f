import test_tabs { BrowserTab, css, open_blank_tab }
import ./playing {
  carry, drawn, monday, move_count, open_scrambled, scrambled, sit_out_the_party, spot,
}

with test_tabs

const butter_on_counter =
  "- milk mustard jam beets pickles melon melon carrot ketchup soy cheese butter - -"

fn start_dragging(tab: BrowserTab, from: Int, to: Int) {
  tab.hover(spot(from))
  tab.pointer_down()
  tab.point_at(spot(to), 40.0, 50.0)
}

test "dragging to an empty spot is one move, and leaves nothing picked up" {
  tab = open_scrambled()
  start_dragging(tab, 0, 12)
  expect tab.attribute(css(".aimed"), "id") == "spot-12" and tab.count(css(".dragged")) == 1
  tab.pointer_up()
  expect drawn(tab) == butter_on_counter and move_count(tab) == "1 move"
  expect tab.is_visible("The butter is now on counter spot 1.") and tab.count(css(".lifted")) == 0
}

test "a drop on a taken spot, or on the wall, is no move" {
  tab = open_scrambled()
  tab.drag(spot(0), spot(4))
  expect tab.is_visible("That spot's taken. To swap two things, rest one on the counter.")
  tab.drag(spot(0), css("h1"))
  expect drawn(tab) == scrambled and move_count(tab) == "0 moves" and tab.count(css(".lifted")) == 0
}

// Drags the butter to the middle of `target`, with a finger or with the mouse.
fn drag_butter(tab: BrowserTab, target: Str, is_finger: Bool) {
  box = tab.bounding_box(target)
  if is_finger {
    tab.finger_down(spot(0), 30.0, 30.0)
    tab.finger_move(target, box.width / 2.0, box.height / 2.0)
    tab.finger_up()
  } else {
    start_dragging(tab, 0, 0)
    tab.point_at(target, box.width / 2.0, box.height / 2.0)
    tab.pointer_up()
  }
}

test "on a phone, a drop on the note is no move, and one on the drawer reaches the counter" {
  set_time_limit(2m)
  (tab, is_finger) = (open_blank_tab(), each(true, false))
  if is_finger { tab.add_touch_screen() }
  tab.resize(390, 844)
  tab.visit(monday)
  sit_out_the_party(tab)
  for target in [css(".remark"), "That's how it was"] {
    drag_butter(tab, target, is_finger)
    expect drawn(tab) == scrambled and move_count(tab) == "0 moves"
    expect tab.is_visible("Put it all back") and tab.count(css(".lifted")) == 0
  }

  drag_butter(tab, css("svg > rect.enamel:first-of-type"), is_finger)
  expect drawn(tab) == butter_on_counter and move_count(tab) == "1 move"
}

test "a drag aims at a spot from just inside each edge of the picture, and at none from outside" {
  set_time_limit(2m)
  tab = open_scrambled()
  (width, height) = each((820, 1180), (1280, 800), (2560, 1080))
  tab.resize(width, height)
  (picture, first) = (tab.bounding_box(css(".spots")), tab.bounding_box(spot(0)))
  start_dragging(tab, 0, 0)
  (beside, above) =
    (first.y + first.height / 2.0 - picture.y, first.x + first.width / 2.0 - picture.x)
  for inset in [1.0, -1.0] {
    (right, bottom, low) = (picture.width - inset, picture.height - inset, picture.height * 0.8)
    for (x, y) in [(inset, beside), (above, inset), (inset, low), (right, low), (above, bottom)] {
      tab.point_at(css(".spots"), x, y)
      expect tab.count(css(".aimed")) == if inset > 0.0 { 1 } else { 0 }
    }
  }

  tab.pointer_up()
  expect drawn(tab) == scrambled and move_count(tab) == "0 moves"
}

test "a drop on a taken part of the counter finds the nearest free part" {
  tab = open_scrambled()
  carry(tab, 0, 12)
  tab.drag(spot(1), spot(12))
  expect drawn(tab).ends_with("butter milk -")
}

test "a shaky click still picks something up" {
  tab = open_scrambled()
  start_dragging(tab, 0, 0)
  tab.pointer_up()
  tab.click(spot(12))
  expect drawn(tab) == butter_on_counter
}

test "Escape or undo in the middle of a drag calls it off" {
  tab = open_scrambled()
  carry(tab, 0, 12)
  start_dragging(tab, 1, 0)
  key = each("escape", "ctrl+z")
  tab.press(key)
  tab.point_at(spot(13), 40.0, 50.0)
  tab.pointer_up()
  expect drawn(tab) == if key == "escape" { butter_on_counter } else { scrambled }
  expect tab.count(css(".dragged")) == 0 and tab.count(css(".lifted")) == 0
}

test "a finger can drag or tap, and an interrupted touch moves nothing" {
  tab = open_blank_tab()
  tab.add_touch_screen()
  tab.resize(390, 800)
  tab.visit(monday)
  sit_out_the_party(tab)
  tab.finger_down(spot(0), 30.0, 30.0)
  tab.finger_move(spot(12), 30.0, 30.0)
  tab.cancel_touch()
  expect drawn(tab) == scrambled and tab.count(css(".lifted")) == 0
  tab.finger_down(spot(0), 30.0, 30.0)
  tab.finger_move(spot(12), 30.0, 30.0)
  tab.finger_up()
  expect drawn(tab) == butter_on_counter
  tab.tap(spot(12))
  tab.tap(spot(0))
  expect drawn(tab) == scrambled and move_count(tab) == "2 moves"
}

test "a key that's pressed in the middle of a drag doesn't change what's being carried" {
  tab = open_scrambled()
  start_dragging(tab, 0, 12)
  tab.press("right")
  tab.press("enter")
  tab.pointer_up()
  expect drawn(tab) == butter_on_counter
}

test "on a phone that's on its side, a tap on the gap under the fish carries it there" {
  tab = open_blank_tab()
  tab.add_touch_screen()
  tab.resize(667, 375)
  tab.visit("/?party=sunday-1")
  sit_out_the_party(tab)
  for number in [9, 24, 5] { tab.tap(spot(number)) }
  gap = tab.bounding_box(spot(9))
  tab.finger_down(spot(9), gap.width / 2.0, gap.height / 2.0)
  tab.finger_up()
  expect tab.name_of(spot(9)) == "shelf 3, spot 2: fish, facing right"
}
