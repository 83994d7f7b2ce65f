import random

test "spots are numbered along the shelves, then the racks, then the counter" {
  places = [0, 7, 11, 12, 13, 15, 16, 18].map(spot => Fridge.wide.place_of(spot))
  expect places[..3] == [:shelf(0, 0), :shelf(1, 3), :shelf(2, 3)]
  expect places[3..] == [:rack(0, 0), :rack(0, 1), :rack(1, 1), :counter(0), :counter(2)]
}

test "a stocked fridge is full, with a different group in each zone" (fridge: Fridge, seed: u32) {
  var rng = random.new(seed)
  stocked = fridge.stock(edit rng)
  items = stocked.spots.filter_map(held => held)
  expect stocked.is_tidy() and items.size == fridge.size()
  expect Set.of(items.map(item => item.id)).size == items.size
  for a, first in items {
    for b, second in items {
      expect (first.kind.group == second.kind.group) == (fridge.zone_of(a) == fridge.zone_of(b))
    }
  }
}

test "there's always milk and a pair of twins, which aren't lopsided" (fridge: Fridge, seed: u32) {
  var rng = random.new(seed)
  items = fridge.stock(edit rng).spots.filter_map(held => held)
  twins = items.filter(item => items.count(other => other.kind == item.kind) > 1)
  expect items.any(item => item.kind == :milk)
  expect twins.size >= 2 and twins.all(item => not item.kind.is_lopsided)
  expect items.all(item => item.kind.is_lopsided or not item.is_turned)
}
