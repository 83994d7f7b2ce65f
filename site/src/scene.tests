import test_tabs { BoundingBox, BrowserTab, css, open_tab, wait }
import ./groceries { Kind }
import ./links { Ticket }
import ./nights { Night }
import ./page_helpers {
  carry_by_key, finish, monday, move_count, open_on_phone, open_scrambled, restore,
  sit_out_the_party, spot,
}

with test_tabs

// Between them these have every size of fridge, and every kind of grocery.
const tickets: List<Ticket> = [
  Ticket { occasion: :night(:monday), seed: 1 },
  Ticket { occasion: :night(:thursday), seed: 2 },
  Ticket { occasion: :night(:saturday), seed: 4 },
  Ticket { occasion: :night(:sunday), seed: 1 },
  Ticket { occasion: :night(:sunday), seed: 2 },
]

expect Kind.all.all(
  kind => tickets.any(ticket => ticket.party().original().spots.any(held => held?.kind == kind))
)

fn encloses(outer: BoundingBox, inner: BoundingBox) -> Bool {
  outer.x <= inner.x
    and inner.x + inner.width <= outer.x + outer.width
    and outer.y <= inner.y
    and inner.y + inner.height <= outer.y + outer.height
}

// A small phone, two phones on their sides, a tablet, a laptop and a wide monitor.
const windows: List<(Int, Int)> = [
  (320, 568), (667, 375), (844, 390), (820, 1180), (1280, 800), (2560, 1080),
]

// Without its animations, everything is at rest as soon as it has been moved.
fn open_still(ticket: Ticket) -> BrowserTab {
  tab = open_scrambled("/?party={ticket.code()}")
  tab.set_reduced_motion(true)
  tab
}

fn picture_at(number: Int) -> Text { ".piece[data-spot='{number}'] .grocery" }

fn expect_inside_their_spots(tab: BrowserTab, numbers: [Int]) {
  for (width, height) in windows {
    tab.resize(width, height)
    boxes = tab.bounding_boxes(css(".spot"))
    for number in numbers {
      (box, picture) = (boxes[number], tab.bounding_box(css(picture_at(number))))
      expect encloses(box, picture) and picture.height > box.height / 3.0
    }
  }
}

test "in any window, no spot overlaps another, lies under the note or is off to one side" {
  set_time_limit(2m)
  ticket = tickets[each(0..tickets.size)]
  tab = open_still(ticket)
  for (width, height) in windows {
    tab.resize(width, height)
    (boxes, note) = (tab.bounding_boxes(css(".spot")), tab.bounding_box(css(".note")))
    expect boxes.size == ticket.occasion.fridge().size() + 3
    for box in boxes {
      expect boxes.count(other => other.overlaps(box)) == 1 and not box.overlaps(note)
      expect box.x >= 0.0 and box.x + box.width <= F64(width)
    }
  }
}

test "on a phone that's on its side, the largest fridge and its counter show without scrolling" {
  set_time_limit(2m)
  (width, height) = each((844, 390), (667, 375), (932, 430))
  tab = open_on_phone(width, height, address: "/?party={each("sunday-1", "encore-8-groups-5")}")
  window = BoundingBox { x: 0.0, y: 0.0, width: F64(width), height: F64(height) }
  for button in ["Close the door", "That's how it was", "Way back"] {
    boxes = tab.bounding_boxes(css(".spot"))
    header = tab.bounding_box(css("#top"))
    expect boxes.size >= 24 and encloses(window, tab.bounding_box(css(".spots")))
    expect boxes.all(
      box => encloses(window, box) and box.width >= 36.0 and not box.overlaps(header)
    )
    tab.click(button)
    wait(5s)
  }
}

test "in any window, every grocery is drawn inside its spot, facing either way and on the counter" {
  set_time_limit(5m)
  ticket = tickets[each(0..tickets.size)]
  (tab, kitchen) = (open_still(ticket), ticket.party().scrambled())
  (fridge, counter) = (ticket.occasion.fridge().all_spots(), ticket.occasion.fridge().size())
  lopsided = fridge.filter(number => kitchen.allows(:turn(number)))
  expect_inside_their_spots(tab, fridge)
  for three in fridge.chunks(3) {
    resting = List.filled_by(three.size, i => counter + i)
    for i, home in three { carry_by_key(tab, home, resting[i]) }
    expect_inside_their_spots(tab, resting)

    turning = resting.filter(number => lopsided.has(three[number - counter]))
    for number in turning { tab.press_in(spot(number), "t") }
    if not turning.is_empty() { expect_inside_their_spots(tab, turning) }
    for i, home in three { carry_by_key(tab, resting[i], home) }
  }

  expect_inside_their_spots(tab, lopsided)
  expect move_count(tab) == "{2 * fridge.size + lopsided.size} moves"
}

test "in any window, the Turn button leaves the middle of every spot to be tapped" {
  set_time_limit(2m)
  ticket = tickets[each(0..4)]

  // Buttons are bigger on a touch screen.
  tab = open_on_phone(320, 568, address: "/?party={ticket.code()}")
  sit_out_the_party(tab)
  kitchen = ticket.party().scrambled()
  for number in kitchen.all_spots().filter(number => kitchen.allows(:turn(number))) {
    tab.press_in(spot(number), "enter")
    for (width, height) in windows {
      tab.resize(width, height)
      button = tab.bounding_box("Turn")
      expect tab.bounding_boxes(css(".spot")).all(box => not middle_of(box).overlaps(button))
    }
  }
}

fn middle_of(box: BoundingBox) -> BoundingBox {
  (width, height) = (box.width / 5.0, box.height / 5.0)
  BoundingBox { x: box.x + 2.0 * width, y: box.y + 2.0 * height, width, height }
}

fn expect_the_note_to_fit(tab: BrowserTab) {
  for (width, height) in windows {
    tab.resize(width, height)
    note = tab.bounding_box(css(".note"))
    expect note.x >= 0.0 and note.x + note.width <= F64(width)
    expect tab.bounding_boxes(css(".note *")).all(box => encloses(note, box))
  }
}

test "in any window, on every night and all through a round, the note holds all that it says" {
  set_time_limit(2m)
  names = Night.all.map(night => Text(night.name)) + ["encore-8-places"]
  tab = open_tab("/?party={names[each(0..names.size)]}-1")
  expect_the_note_to_fit(tab)
  sit_out_the_party(tab)
  expect_the_note_to_fit(tab)
  finish(tab)
  for showing in ["Original", "Yours", "Fridge cam", "Way back"] {
    tab.click(showing)
    expect_the_note_to_fit(tab)
  }
}

// Where each part of a picture is, as left, top, right and bottom, in hundredths of its spot.
fn outline_at(tab: BrowserTab, number: Int) -> List<F64> {
  box = tab.bounding_box(spot(number))
  tab.bounding_boxes(css("{picture_at(number)} > *")).flat_map(part => {
    (x, y) = (part.x - box.x, part.y - box.y)
    [x, y, x + part.width, y + part.height].map(edge => 100.0 * edge / box.width)
  })
}

fn differ(a: [F64], b: [F64], by: F64) -> Bool {
  a.size != b.size or any i in 0..a.size { (a[i] - b[i]).abs() > by }
}

// Otherwise the player would be marked wrong for something that she couldn't see.
test "two groceries are drawn alike just when they're identical, and every turn can be seen" {
  set_time_limit(2m)
  var seen = List<(Kind, Bool, List<F64>)>()
  for ticket in tickets {
    (tab, kitchen) = (open_still(ticket), ticket.party().scrambled())
    for number, held in kitchen.spots {
      item = held else continue
      outline = outline_at(tab, number)
      seen.push((item.kind, item.is_turned, outline))
      if item.kind.is_lopsided {
        tab.press_in(spot(number), "t")
        turned = outline_at(tab, number)

        // A wedge of cheese has the same box either way, so its holes are all that's seen to move.
        expect differ(outline, turned, 5.0)
        seen.push((item.kind, not item.is_turned, turned))
      }
    }

    tab.close()
  }

  for (kind, is_turned, outline) in seen {
    for (other_kind, is_other_turned, other) in seen {
      expect differ(outline, other, 1.0) == (kind != other_kind or is_turned != is_other_turned)
    }
  }
}

test "something that has turned around looks it" {
  tab = open_tab(monday)
  leaves = css(".piece[data-spot='8'] .grocery path:first-child")
  before = tab.bounding_box(leaves)
  sit_out_the_party(tab)
  expect tab.bounding_box(leaves).x > before.x + before.width / 2.0
}

test "the biggest party can be undone on a phone, in the moves that the page states" {
  set_time_limit(2m)
  ticket = Ticket { occasion: :night(:sunday), seed: 7 }
  tab = open_tab("/?party={ticket.code()}")
  tab.resize(360, 740)
  sit_out_the_party(tab)
  expect tab.texts(css(".moves p")) == ["0 moves made. It can be done in 21."]
  expect tab.bounding_boxes(css(".spot"))
    .all(box => box.width >= 44.0 and box.x + box.width <= 360.0)
  restore(tab, input: :mouse)
  finish(tab)
  expect tab.is_visible("Not a crumb out of place")
  expect not tab.overflows_horizontally(css(".note"))
    and not tab.overflows_horizontally(css("header"))
}

test "nothing that's pressed at random breaks the page" {
  set_time_limit(2m)
  tab = open_scrambled()
  if each(false, true) { finish(tab) }
  tab.run_random_steps(60)
}
