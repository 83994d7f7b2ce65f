// The four sizes of fridge, and how one is stocked.
import random { Rng }
import ./groceries { Group, Item, Kind }
import ./kitchen { Kitchen }

// Spots are numbered along each shelf from the top, and then along each of the door's racks. A zone
// is a run of `per_shelf` spots that one group fills: a shelf, or some neighboring racks.
pub table Fridge | shelves: Int | per_shelf: Int | racks: Int | per_rack: Int {
  compact        | 3            | 3              | 3          | 1
  wide           | 3            | 4              | 2          | 2
  tall           | 4            | 4              | 4          | 1
  grand          | 4            | 4              | 4          | 2
}

pub type Place = shelf(row: Int, column: Int) | rack(row: Int, column: Int) | counter(column: Int)

pub fn Fridge.size(self) -> Int { @shelves * @per_shelf + @racks * @per_rack }

pub fn Fridge.all_spots(self) -> List<Int> { List.filled_by(@size(), spot => spot) }

pub fn Fridge.place_of(self, spot: Int) -> Place {
  in_door = spot - @shelves * @per_shelf
  if in_door < 0 { return :shelf(spot / @per_shelf, spot % @per_shelf) }
  if spot < @size() { return :rack(in_door / @per_rack, in_door % @per_rack) }
  :counter(spot - @size())
}

pub fn Fridge.zone_count(self) -> Int { @size() / @per_shelf }
pub fn Fridge.zone_of(self, spot: Int) -> Int { spot / @per_shelf }

pub fn Fridge.spots_in(self, zone: Int) -> List<Int> {
  List.filled_by(@per_shelf, i => zone * @per_shelf + i)
}

// Fills every spot, with one group to a zone. One or two of the groups have a pair of twins.
pub fn Fridge.stock(self, edit rng: Rng) -> Kitchen {
  claim result.fridge_size() == @size() and result.is_tidy()

  groups = @choose_groups(edit rng)
  with_twins = rng.sample(groups, @shelves - 2)
  var items = List<Item>()
  for zone, group in groups {
    invariant items.size == zone * @per_shelf

    for kind in choose_kinds(group, @per_shelf, with_twins.has(group), edit rng) {
      items.push(Item { id: items.size, kind, is_turned: kind.is_lopsided and rng.chance(0.5) })
    }
  }

  Kitchen(items)
}

// The sauces live in the door, with the drinks if there's room, and there's always a dairy shelf.
fn Fridge.choose_groups(self, edit rng: Rng) -> List<Group> {
  claim result.size * @per_shelf == @size()

  in_door = [Group.sauces, :drinks][..@zone_count() - @shelves].list()
  others = Group.all.filter(group => group != :dairy and not in_door.has(group))
  var on_shelves = rng.sample(others, @shelves - 1) + [:dairy]
  rng.shuffle(edit on_shelves)
  on_shelves + in_door
}

// Twins are never lopsided, so that it can't matter which of the two goes where.
fn choose_kinds(group: Group, count: Int, has_twins: Bool, edit rng: Rng) -> List<Kind> {
  proved require 3 <= count <= 4
  claim result.size == count

  all = group.kinds()
  var kinds: List<Kind> = [all[0]]
  if has_twins {
    twin = rng.sample(all[1..].filter(kind => not kind.is_lopsided), 1)[0]
    kinds.extend([twin, twin])
  }

  kinds.append(rng.sample(all.filter(kind => not kinds.has(kind)), count - kinds.size))
  rng.shuffle(edit kinds)
  kinds
}
