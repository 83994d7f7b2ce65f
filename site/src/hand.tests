import test_tabs { css, open_tab, wait }
import ./page_helpers {
  carry, drawn, monday, move_count, open_scrambled, original, remark, scrambled, spot, swap,
  turn_around,
}

with test_tabs

test "the fridge can be put back by clicks, in the stated number of moves" {
  tab = open_scrambled()
  expect tab.texts(css(".moves p")) == ["0 moves made. It can be done in 7."]
  swap(tab, 0, 1)
  swap(tab, 2, 11)
  turn_around(tab, 8)
  expect drawn(tab) == original and move_count(tab) == "7 moves"
  expect tab.count(css(".pips i")) == 7 and tab.count(css(".pips span")) == 0
  turn_around(tab, 8)
  expect tab.texts(css(".pips span")) == ["+1"]
}

test "each spot says what's in it" {
  tab = open_scrambled()
  carry(tab, 11, 13)
  expect tab.name_of(spot(3)) == "shelf 2, spot 1: jam"
  expect tab.name_of(spot(11)) == "door rack 3: empty"
  expect tab.name_of(spot(13)) == "counter spot 2: cheese, facing left"
  expect tab.is_visible("The cheese is now on counter spot 2.")
  expect tab.count(css(".pips .spent")) == 1
}

test "choosing a taken spot, an empty one or the same one again moves nothing" {
  tab = open_scrambled()
  tab.click(spot(12))
  expect tab.is_visible("That spot is empty. Pick something up first.")
  carry(tab, 0, 3)
  expect remark(tab)
    == "That spot's taken, so now you have the jam. To swap two things, rest one on the counter."
  tab.click(spot(3))
  tab.click(spot(12))
  expect drawn(tab) == scrambled and move_count(tab) == "0 moves"
}

test "only a lopsided thing can be turned" {
  tab = open_scrambled()
  tab.click(spot(1))
  expect tab.is_visible("Turn")
  tab.click(spot(3))
  expect not tab.is_visible("Turn")
  tab.press("t")
  expect drawn(tab) == scrambled and move_count(tab) == "0 moves"
}

test "undo gives the move back, and lets go of what was held" {
  tab = open_scrambled()
  expect tab.is_disabled("Undo")
  carry(tab, 0, 12)
  turn_around(tab, 1)
  tab.click(spot(12))
  tab.click("Undo")
  tab.press("ctrl+z")
  tab.press("ctrl+z")
  tab.click(spot(13))
  expect drawn(tab) == scrambled and move_count(tab) == "0 moves"
}

test "the keyboard reaches the shelves, the door and the counter" {
  tab = open_scrambled()
  expect tab.is_focused(spot(0))
  for key in ["left", "right", "t", "right", "right", "down", "down", "enter", "down", "enter"] {
    tab.press(key)
  }

  expect drawn(tab)
    == "butter milk* mustard jam beets pickles melon melon carrot ketchup soy - - - cheese"
  for key in ["enter", "escape", "left", "enter"] { tab.press(key) }
  expect move_count(tab) == "2 moves"
}

test "keys do nothing until the door has reopened" {
  tab = open_tab(monday)
  tab.press("t")
  tab.click("Close the door")
  wait(3500ms)
  tab.press("t")
  wait(2s)
  expect drawn(tab) == scrambled
}

test "holding T down turns something only once" {
  tab = open_scrambled()
  tab.click(spot(1))
  tab.key_down("t")
  tab.key_repeat("t")
  tab.key_up("t")
  expect move_count(tab) == "1 move"
}

test "the note follows a tap, a turn, an undo and a turn that's refused" {
  tab = open_scrambled()
  tab.click(spot(1))
  expect remark(tab) == "You have the milk. Choose an empty spot, or turn it around."
  tab.click("Turn")
  expect remark(tab) == "The milk now faces right."
  tab.click("Undo")
  expect remark(tab) == "You took that move back."
  tab.click(spot(3))
  tab.press("t")
  expect remark(tab) == "There's no need to turn the jam. It looks the same from both sides."
  expect move_count(tab) == "0 moves"
}
