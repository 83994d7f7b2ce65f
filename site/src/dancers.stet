// Which groceries take part in a dance. It's part of dealing, so a change here changes what links
// deal.
import random { Rng }
import ./fridges { Fridge }
import ./party { Party, Step }

// Returns none if too few are still free to dance.
pub fn choose_spots(step: Step, fridge: Fridge, party: Party, edit rng: Rng) -> List<Int>? {
  var floor = List<List<Int>>()
  for zone in 0..fridge.zone_count() {
    floor.push(fresh_dancers(fridge.spots_in(zone), party, edit rng))
  }

  (shelves, door) = (floor[..fridge.shelves], floor[fridge.shelves..])
  match step {
    :tango => from_one_zone(floor, 2, edit rng)
    :waltz => from_one_zone(floor, 3, edit rng)
    :line_dance => two_whole_shelves(fridge, edit rng)
    :hop => one_from_each(shelves, 2, edit rng)
    :gatecrash => (try one_from_each(door, 1, edit rng)) + (try one_from_each(shelves, 1, edit rng))
    :conga => one_from_each(floor, 3, edit rng)
    :pirouette => [try rng.choice(unturned(party))]
  }
}

// One spot for each kind that hasn't left its place, in a random order. If both of two twins
// danced, they might swap unseen, or open a shortcut that beat the stated number of moves.
fn fresh_dancers(spots: [Int], party: Party, edit rng: Rng) -> List<Int> {
  original = party.original()
  rings = party.acts.filter(act => act.dance.step != :pirouette)
  var taken = rings.flat_map(act => act.dance.spots).map(spot => original.at(spot)?.kind)
  var fresh = List<Int>()
  for spot in shuffled(spots, edit rng) {
    kind = original.at(spot)?.kind
    if not taken.has(kind) {
      taken.push(kind)
      fresh.push(spot)
    }
  }

  fresh
}

fn from_one_zone(zones: [List<Int>], count: Size, edit rng: Rng) -> List<Int>? {
  zone = try rng.choice(zones.filter(dancers => dancers.size >= count))
  zone[..count].list()
}

fn one_from_each(zones: [List<Int>], count: Size, edit rng: Rng) -> List<Int>? {
  firsts = zones.filter_map(dancers => dancers.first())
  if firsts.size < count { none } else { rng.sample(firsts, count) }
}

// The ring zigzags between the shelves, so each group arrives whole but in a new order. It needs
// both shelves to itself, so a program has it before any other dance that moves things.
fn two_whole_shelves(fridge: Fridge, edit rng: Rng) -> List<Int> {
  shelves = rng.sample(List.filled_by(fridge.shelves, shelf => shelf), 2)
  first = shuffled(fridge.spots_in(shelves[0]), edit rng)
  second = shuffled(fridge.spots_in(shelves[1]), edit rng)
  List.filled_by(2 * first.size, i => if i % 2 == 0 { first[i / 2] } else { second[i / 2] })
}

// The spots of what could still turn around. A program has its pirouettes before anything has
// moved.
fn unturned(party: Party) -> List<Int> {
  original = party.original()
  List
    .filled_by(original.fridge_size(), spot => spot)
    .filter(
      spot => original.allows(:turn(spot)) and original.at(spot) == party.scrambled().at(spot)
    )
}

fn shuffled(spots: [Int], edit rng: Rng) -> List<Int> {
  var order = spots.list()
  rng.shuffle(edit order)
  order
}
