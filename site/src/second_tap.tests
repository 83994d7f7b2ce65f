import test_tabs { BrowserTab, css, open_tab, role, wait }
import ./page_helpers {
  billing, carry, finish, heading, monday, move_count, open_on_phone, open_scrambled, read_results,
  sit_out_the_party, turn_around,
}

with test_tabs

test "on a phone, a second tap on the way out of the rules doesn't go through to the game" {
  set_time_limit(2m)
  (width, height, button, before, after) = each(
    (390, 844, "That's how it was", "Put it all back", "They got away with it"),
    (360, 740, "Close the door", "Take a good look", "You hear nothing suspicious"),
  )
  tab = open_on_phone(width, height)
  if button == "That's how it was" { sit_out_the_party(tab) }
  tab.tap("How to play")
  wait(1s)
  tab.tap("Back to the fridge")
  wait(500ms)
  tab.tap(button)
  expect heading(tab) == before and tab.stored(:local, "fridge-party") is none
  wait(1s)
  tab.tap(button)
  expect heading(tab) == after
}

type Exit = button | escape | outside
type Press = mouse | finger | enter | space

fn glance_at(tab: BrowserTab, sheet: Str, exit: Exit) {
  tab.click(role(:button, sheet))
  match exit {
    :button => tab.click("Back to the fridge")
    :escape => tab.press("escape")
    :outside => {
      tab.point_at(css("dialog"), -5.0, 50.0)
      tab.pointer_down()
      tab.pointer_up()
    }
  }

  expect tab.count(css("dialog")) == 0
}

fn press_with(tab: BrowserTab, press: Press, button: Str) {
  match press {
    :mouse => tab.click(button)
    :finger => tab.tap(button)
    :enter | :space => tab.press_in(button, press.name)
  }
}

test "however a sheet closes, for a second only a key can do what can't be taken back" {
  set_time_limit(3m)
  (sheet, exit) = (each("How to play", "Your memory so far"), Exit.all[each(0..3)])
  (tab, press) = (open_tab(monday), Press.all[each(0..4)])
  for button in ["Close the door", "That's how it was"] {
    before = heading(tab)

    // The second runs from the latest closing.
    for _ in 0..2 {
      glance_at(tab, sheet, exit)
      for pause in [0ms, 600ms, 300ms] {
        wait(pause)
        press_with(tab, if press == :finger { :finger } else { :mouse }, button)
        expect heading(tab) == before
      }
    }

    if press is :mouse | :finger { wait(150ms) }
    press_with(tab, press, button)
    expect heading(tab) != before
    wait(5s)
  }
}

test "nothing else is held up when a sheet closes" {
  tab = open_scrambled()
  glance_at(tab, "How to play", :button)
  carry(tab, 0, 12)
  expect move_count(tab) == "1 move"
  tab.click("Undo")
  expect move_count(tab) == "0 moves"
  tab.click("Friday, 0 of 3 stars")
  expect billing(tab) == "Friday · Disco on ice"
}

test "answering \"Keep tidying\" holds nothing up" {
  tab = open_scrambled()
  turn_around(tab, 8)
  tab.click("Tuesday, 0 of 3 stars")
  tab.click("Keep tidying")
  finish(tab)
  expect read_results(tab).score == "8 of 12 exactly right, in 1 move. It could be done in 7."
}
