import test_tabs { BoundingBox, css, open_tab }
import ./groceries { Kind }
import ./nights { Ticket }
import ./playing { carry, finish, monday, open_scrambled, sit_out_the_party, turn_around }

with test_tabs

// Between them these have every size of fridge, and every kind of grocery.
const tickets: List<Ticket> = [
  Ticket { night: :monday, seed: 1 },
  Ticket { night: :thursday, seed: 2 },
  Ticket { night: :saturday, seed: 4 },
  Ticket { night: :sunday, seed: 1 },
  Ticket { night: :sunday, seed: 2 },
]

expect Kind.all.all(
  kind => tickets.any(ticket => ticket.party().original().spots.any(held => held?.kind == kind))
)

fn encloses(outer: BoundingBox, inner: BoundingBox) -> Bool {
  outer.x <= inner.x
    and inner.x + inner.width <= outer.x + outer.width
    and outer.y <= inner.y
    and inner.y + inner.height <= outer.y + outer.height
}

test "every grocery is drawn inside its own spot, and no two spots overlap" {
  set_time_limit(2m)
  ticket = tickets[each(0..tickets.size)]
  tab = open_scrambled("/?party={ticket.code()}")
  boxes = tab.bounding_boxes(css(".spot"))
  for number, box in boxes {
    expect boxes.count(other => other.overlaps(box)) == 1
    if number < ticket.night.fridge.size() {
      picture = tab.bounding_box(css(".piece[data-spot='{number}'] .grocery"))
      expect encloses(box, picture) and picture.height > box.height / 3.0
    }
  }
}

test "something that has turned around looks it" {
  tab = open_tab(monday)
  leaves = css(".piece[data-spot='8'] .grocery path:first-child")
  before = tab.bounding_box(leaves)
  sit_out_the_party(tab)
  expect tab.bounding_box(leaves).x > before.x + before.width / 2.0
}

test "the biggest party can be undone on a phone, in the moves that the page states" {
  set_time_limit(2m)
  ticket = Ticket { night: :sunday, seed: 7 }
  tab = open_tab("/?party={ticket.code()}")
  tab.resize(360, 740)
  sit_out_the_party(tab)
  expect tab.texts(css(".moves p")) == ["0 moves made. It can be done in 21."]
  expect tab.bounding_boxes(css(".spot"))
    .all(box => box.width >= 44.0 and box.x + box.width <= 360.0)
  for move in ticket.party().way_back() {
    match move {
      :carry(from, to) => carry(tab, from, to)
      :turn(number) => turn_around(tab, number)
    }
  }

  finish(tab)
  expect tab.is_visible("Not a crumb out of place")
  expect not tab.overflows_horizontally(css(".note"))
    and not tab.overflows_horizontally(css("header"))
}

test "nothing that's pressed at random breaks the page" {
  set_time_limit(2m)
  tab = open_scrambled()
  if each(false, true) { finish(tab) }
  tab.run_random_steps(60)
}
