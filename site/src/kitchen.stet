// Where everything is at one moment, and the two moves that can change that.
import json { Json }
import ./groceries { Item, Kind }

pub const counter_size = 3

// The fridge's spots are numbered first, and the counter's come after them. A spot holds one item
// at most, so two items can't be in the same place.
pub type Kitchen { pub readonly spots: List<Item?> }
  claim @spots.size >= counter_size

pub type Move = carry(from: Int, to: Int) | turn(spot: Int)
Move is Json

// A full fridge, and an empty counter.
pub fn Kitchen.new(items: [Item]) -> Kitchen {
  claim result.fridge_size() == items.size and result.is_tidy()
  claim every spot, item in items { result.at(spot) == item }

  var spots = items.map(item => some(item))
  spots.grow_by(counter_size, none)
  Kitchen { spots }
}

pub fn Kitchen.fridge_size(self) -> Int { @spots.size - counter_size }

pub fn Kitchen.all_spots(self) -> List<Int> { List.filled_by(@spots.size, spot => spot) }

pub fn Kitchen.at(self, spot: Int) -> Item? {
  if 0 <= spot < @spots.size { @spots[spot] } else { none }
}

pub fn Kitchen.is_free(self, spot: Int) -> Bool { 0 <= spot < @spots.size and @spots[spot] is none }

// Whether the fridge is full, and nothing is left on the counter.
pub fn Kitchen.is_tidy(self) -> Bool {
  every spot, held in @spots { (held is none) == (spot >= @fridge_size()) }
}

pub fn Kitchen.allows(self, move: Move) -> Bool {
  claim result == match move {
    :carry(from, to) => 0 <= from < @spots.size
      and 0 <= to < @spots.size
      and @spots[from] is not none
      and @spots[to] is none
    :turn(spot) => 0 <= spot < @spots.size and @spots[spot]?.kind.is_lopsided == true
  }

  match move {
    :carry(from, to) => @at(from) is not none and @is_free(to)
    :turn(spot) => @at(spot) is some(item) and item.kind.is_lopsided
  }
}

// The kitchen after a move, or none if the move isn't allowed.
pub fn Kitchen.after(self, move: Move) -> Kitchen? {
  claim (result is not none) == @allows(move)
  claim if result is some(next) { has_same_items(next, self) }
  claim if result is some(next) { is_one_move(self, move, next) }

  if not @allows(move) { return none }
  var spots = copy @spots
  match move {
    :carry(from, to) => {
      spots.swap(from, to)

      // The same things are in another order.
      proof permutation_map(spots, @spots, identity)
    }
    :turn(spot) => {
      spots[spot] = spots[spot].map(item => item.turned())

      // Turning something doesn't change what it is.
      prove spots.map(identity) == @spots.map(identity)
    }
  }

  Kitchen { spots }
}

// Where the thing at `to` steps down to, if the one at `from` is dropped on it. That's the
// counter's leftmost empty spot, and none if there isn't one or nothing would step down.
pub fn Kitchen.resting_spot(self, from: Int, to: Int) -> Int? {
  claim (result is not none)
    == (@at(from) is not none
      and @at(to) is not none
      and from != to
      and to < @fridge_size()
      and any spot in @fridge_size()..@spots.size { @at(spot) is none })
  claim if result is some(resting) {
    @fridge_size() <= resting < @spots.size
      and @at(resting) is none
      and every spot in @fridge_size()..resting { @at(spot) is not none }
  }

  if @at(from) is none or @at(to) is none or from == to or to >= @fridge_size() { return none }
  @fridge_size() + try @spots[@fridge_size()..].find_where(held => held is none)
}

// This kitchen, and then the one after each of the moves.
pub fn Kitchen.through(self, moves: [Move]) -> List<Kitchen> {
  claim result.size == moves.size + 1
  claim every i, stage in result { played(self, moves[..i]) == stage }

  var stages: List<Kitchen> = [self]
  for i, move in moves {
    proof one_more_move(self, moves[..i], move)
    stages.push(stages[i].after(move) else panic("the move isn't allowed"))
  }

  stages
}

pub fn Move.opposite(self) -> Move {
  match self {
    :carry(from, to) => :carry(to, from)
    :turn(spot) => :turn(spot)
  }
}

pub proof fn every_move_can_be_undone(kitchen: Kitchen, move: Move) {
  claim if kitchen.after(move) is some(next) { next.after(move.opposite()) == kitchen }
}

// A carry takes one item to a spot that was empty, and a turn flips one lopsided item where it
// stands. Nothing else changes.
pub spec fn is_one_move(before: Kitchen, move: Move, after: Kitchen) -> Bool {
  after.spots.size == before.spots.size and match move {
    :carry(from, to) => before.at(from) is not none
      and before.at(to) is none
      and after.at(from) is none
      and after.at(to) == before.at(from)
      and every spot: Int {
        spot == from or spot == to or after.at(spot) == before.at(spot)
      }
    :turn(turned) => before.at(turned) is some(item)
      and item.kind.is_lopsided
      and after.at(turned) == Item { ..item, is_turned: not item.is_turned }
      and every spot: Int { spot == turned or after.at(spot) == before.at(spot) }
  }
}

spec fn identity(held: Item?) -> (Int, Kind)? { held.map(item => (item.id, item.kind)) }

// Nothing has appeared, vanished or become something else.
pub spec fn has_same_items(a: Kitchen, b: Kitchen) -> Bool {
  is_permutation(a.spots.map(identity), b.spots.map(identity))
}

// The two kitchens are the same, but that the identical items at `a` and `b` have traded places.
pub spec fn are_twins_traded(kitchen: Kitchen, traded: Kitchen, a: Int, b: Int) -> Bool {
  kitchen.at(a) is some(one)
    and kitchen.at(b) is some(other)
    and one.kind == other.kind
    and one.is_turned == other.is_turned
    and traded.at(a) == other
    and traded.at(b) == one
    and every spot: Int {
      spot == a or spot == b or traded.at(spot) == kitchen.at(spot)
    }
}

// The kitchen after all of the moves, or none if one of them isn't allowed.
pub spec fn played(kitchen: Kitchen, moves: [Move]) -> Kitchen? {
  first = moves.first() else return kitchen
  played(try kitchen.after(first), moves[1..])
}

pub proof fn one_more_move(start: Kitchen, moves: [Move], last: Move) {
  claim played(start, moves + [last]) == match played(start, moves) {
    some(kitchen) => kitchen.after(last)
    none => none
  }

  if moves.first() is some(first) and start.after(first) is some(next) {
    one_more_move(next, moves[1..], last)
  }
}

// If all of the moves are allowed, so are the first few.
pub proof fn every_start_is_allowed(start: Kitchen, moves: [Move], count: Int) {
  require 0 <= count <= moves.size
  claim played(start, moves) is none or played(start, moves[..count]) is not none

  if count > 0 and start.after(moves[0]) is some(next) {
    every_start_is_allowed(next, moves[1..], count - 1)
  }
}

pub proof fn a_clear_counter_means_a_full_fridge(kitchen: Kitchen, full: Kitchen) {
  require full.is_tidy() and has_same_items(kitchen, full)
  claim kitchen.is_tidy()
    == every spot in kitchen.fridge_size()..kitchen.spots.size { kitchen.at(spot) is none }

  // Both kitchens have three empty spots, so if the counter has all three, the fridge has none.
  spec size = full.fridge_size()
  spec now = kitchen.spots.map(identity)
  spec was = full.spots.map(identity)
  prove was == was[..size] + was[size..]
  prove now == now[..size] + now[size..]
  prove was[size..].count(it => it is none) == counter_size
  prove now.count(it => it is none) == counter_size
}
