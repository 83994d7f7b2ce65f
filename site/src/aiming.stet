// Which spot the player means, when she drags something or presses an arrow key.
import ./fridges { Fridge }
import ./kitchen { Kitchen, counter_size }
import ./layout { area_of }

// A drop this far from a spot's middle, across and down together, still counts.
const reach = 120

pub data Point { x: Int, y: Int }

// The spot where something that's dragged from `from` would land. Anywhere on the counter will do.
pub fn target(fridge: Fridge, kitchen: Kitchen, from: Int, point: Point) -> Int? {
  spec picture = layout.scene(fridge)
  spec is_in_picture = 0 <= point.x < picture.width and 0 <= point.y < picture.height
  claim is_in_picture or result is none

  // Under the fridge, it finds the counter whenever there's room there.
  claim if is_in_picture and point.y > layout.cabinet(fridge).bottom() {
    match result {
      some(spot) => spot >= fridge.size() and (kitchen.is_free(spot) or spot == from)
      none => every spot in fridge.size()..kitchen.spots.size { not kitchen.is_free(spot) }
    }
  }

  if not layout.scene(fridge).holds(point.x, point.y) { return none }
  if point.y > layout.cabinet(fridge).bottom() {
    resting =
      kitchen.all_spots()[fridge.size()..].filter(spot => kitchen.is_free(spot) or spot == from)
    return resting.min_by(spot => distance(fridge, spot, point))
  }

  nearby = fridge.all_spots().filter(spot => distance(fridge, spot, point) <= reach)
  nearby.min_by(spot => distance(fridge, spot, point))
}

fn distance(fridge: Fridge, spot: Int, point: Point) -> Int {
  area = area_of(fridge, spot)
  (area.middle() - point.x).abs() + (area.y + area.height / 2 - point.y).abs()
}

// The nearest spot in a direction, where `across` and `down` are each -1, 0 or 1. Going across
// never leaves the row.
pub fn neighbor(fridge: Fridge, spot: Int, across: Int, down: Int) -> Int? {
  from = area_of(fridge, spot)
  var ahead = List<(Int, Int)>()
  for other in 0..fridge.size() + counter_size {
    to = area_of(fridge, other)
    forward = (to.x - from.x) * across + (to.y - from.y) * down
    sideways = ((to.x - from.x) * down + (to.y - from.y) * across).abs()
    if forward > 0 and (down != 0 or sideways == 0) { ahead.push((forward + sideways, other)) }
  }

  ahead.min().map(((_, nearest)) => nearest)
}
