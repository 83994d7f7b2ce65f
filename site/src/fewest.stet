// Why no way back is shorter than the stated one. It counts three kinds of work that are left to
// do, and no move gets more than one piece of that work done.
part proofs/fewest

import ./attempt { is_restored }
import ./groceries { Item, Kind }
import ./kitchen { Kitchen, Move, is_one_move, played }
import ./party { Party }

// `rings` says which of the party's dances carried each kind off, for those that one did.
data Goal { original: Kitchen, dances: Size, rings: Map<Kind, Int> }

fn Goal.new(party: Party) -> Goal {
  claim result.original == party.original()

  var rings = Map<Kind, Int>()
  for number, act in party.acts {
    if act.dance.step == :pirouette { continue }
    for spot in act.dance.spots {
      if party.original().at(spot) is some(item) { rings[item.kind] = number }
    }
  }

  Goal { original: party.original(), dances: party.acts.size, rings }
}

// Something has to be carried to this spot.
fn Goal.needs_filling(self, kitchen: Kitchen, spot: Int) -> Bool {
  @original.at(spot) is some(item) and kitchen.at(spot)?.kind != item.kind
}

fn Goal.is_in_ring(self, held: Item?, ring: Int) -> Bool {
  held is some(item) and @rings.get(item.kind) == ring
}

// The ring's kinds are out of order, and fill all of each other's places. So the first of them to
// be carried has to go somewhere that it doesn't belong.
fn Goal.needs_opening(self, kitchen: Kitchen, ring: Int) -> Bool {
  (any spot in 0..@original.spots.size {
    @is_in_ring(@original.at(spot), ring) and @needs_filling(kitchen, spot)
  })
    and every spot in 0..@original.spots.size {
      not @is_in_ring(@original.at(spot), ring) or @is_in_ring(kitchen.at(spot), ring)
    }
}

// One of this kind faced a way that none does now.
fn Goal.needs_turning(self, kitchen: Kitchen, kind: Kind) -> Bool {
  [false, true].any(is_turned => {
    has(@original, kind, is_turned) and not has(kitchen, kind, is_turned)
  })
}

fn has(kitchen: Kitchen, kind: Kind, is_turned: Bool) -> Bool {
  kitchen.spots.any(
    held => held is some(item) and item.kind == kind and item.is_turned == is_turned
  )
}

fn Goal.count_work(self, kitchen: Kitchen) -> Int {
  claim result == @work_left(kitchen)

  @original.all_spots().count(spot => @needs_filling(kitchen, spot))
    + List.filled_by(@dances, ring => ring).count(ring => @needs_opening(kitchen, ring))
    + Kind.all.count(kind => @needs_turning(kitchen, kind))
}

// Whether the party moved something, and takes every one of its stated moves to undo.
pub fn is_tight(party: Party) -> Bool {
  claim if result {
    has_no_shortcut(party) and not is_restored(party.scrambled(), party.original())
  }

  claim if result { party.has_moved_something() }

  (goal, mess) = (Goal(party), party.scrambled())
  prove every moves: List<Move> {
    if played(mess, moves) is some(kitchen) and is_restored(kitchen, party.original()) {
      moves.size >= goal.work_left(mess)
    }
  } by {
    work_takes_moves(goal, mess, moves)
  }

  party.has_moved_something() and goal.count_work(mess) >= party.par()
}

// Any moves that make the fridge look as it did are at least as many as the stated number.
pub spec fn has_no_shortcut(party: Party) -> Bool {
  every moves: List<Move> {
    if played(party.scrambled(), moves) is some(kitchen)
        and is_restored(kitchen, party.original()) {
      moves.size >= party.par()
    }
  }
}
