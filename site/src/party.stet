// A scramble. The groceries dance by the same moves that the player has, and each move is written
// down backward, so there's always a way back and its length is known.
import ./kitchen { Kitchen, Move, has_same_items, played }
import ./recall { MemoryKind }

// `memory` is the kind that it takes to undo the dance.
pub table Step | label: Str   | memory: MemoryKind {
  tango        | "Tango"      | :places  // Two of one group swap.
  waltz        | "Waltz"      | :places  // Three of one group change places.
  line_dance   | "Line dance" | :places  // Two whole shelves trade.
  hop          | "Shelf hop"  | :groups  // Two from different shelves swap.
  gatecrash    | "Gatecrash"  | :groups  // One from the door swaps with one from a shelf.
  conga        | "Conga"      | :groups  // Three from different groups change places.
  pirouette    | "Pirouette"  | :turns
}

// A pirouette has one spot. In any other dance, each spot's item moves to the spot before it, and
// the first goes round to the last.
pub data Dance { step: Step, spots: List<Int> }

// A dance that has happened, and how it left the kitchen.
pub data Act { dance: Dance, outcome: Kitchen }

type Trail { start: Kitchen, now: Kitchen, way_back: List<Move> }
  claim has_same_items(@now, @start)
  claim played(@now, @way_back) == @start

fn Trail.walk(edit self, move: Move) {
  claim old @now.after(move) == @now and @start == old @start

  next = @now.after(move) else panic("the groceries made a move that isn't allowed")
  proof kitchen.every_move_can_be_undone(@now, move)
  @way_back.insert(0, move.opposite())
  @now = next
}

// The first dancer waits on the counter, while each of the others steps into the gap.
fn Trail.go_round(edit self, spots: [Int]) {
  require @now.is_tidy()
  require every spot in spots { spot < @now.fridge_size() }
  claim @now.is_tidy() and @start == old @start

  counter = @now.fridge_size()
  var gap = spots[0]
  @walk(:carry(gap, counter))
  for spot in spots[1..] {
    invariant @now.fridge_size() == counter and 0 <= gap < counter
    invariant every at, held in @now.spots { (held is none) == (at == gap or at > counter) }

    @walk(:carry(spot, gap))
    gap = spot
  }

  @walk(:carry(counter, gap))
}

pub type Party { trail: Trail, pub readonly acts: List<Act> }
  claim @trail.start.is_tidy() and @trail.now.is_tidy()
  // The fridge cam's last frame is what the player found.
  claim (@acts.last()?.outcome else @trail.start) == @trail.now
  claim every act in @acts {
    every spot in act.dance.spots { 0 <= spot < @trail.start.fridge_size() }
  }

// A party at which nobody has danced yet.
pub fn Party.new(original: Kitchen) -> Party {
  require original.is_tidy()
  claim result.original() == original and result.acts.is_empty()

  Party { trail: Trail { start: original, now: original, way_back: [] }, acts: [] }
}

pub fn Party.dance(edit self, dance: Dance) {
  require every spot in dance.spots { 0 <= spot < @scrambled().fridge_size() }
  claim @original() == old @original()
  claim @acts == old @acts + [Act { dance, outcome: @scrambled() }]

  if dance.step == :pirouette {
    @trail.walk(:turn(dance.spots[0]))
  } else {
    @trail.go_round(dance.spots)
  }

  @acts.push(Act { dance, outcome: @trail.now })
}

pub fn Party.original(self) -> read Kitchen { @trail.start }
pub fn Party.scrambled(self) -> read Kitchen { @trail.now }
pub fn Party.way_back(self) -> read List<Move> { @trail.way_back }

// The number of moves that the player is told is enough.
pub fn Party.par(self) -> Int { @trail.way_back.size }

// It has a dance that keeps the groups and one that breaks them, so the verdict has both to go on.
pub spec fn Party.tries_both_memories(self) -> Bool {
  @acts.any(act => act.dance.step.memory == :places)
    and @acts.any(act => act.dance.step.memory == :groups)
}

// Some spot holds another kind of thing than it did, so there's a spot to put right.
pub fn Party.has_moved_something(self) -> Bool {
  any spot in 0..@original().fridge_size() {
    @scrambled().at(spot)?.kind != @original().at(spot)?.kind
  }
}

pub proof fn every_party_is_fair(party: Party) {
  claim has_same_items(party.scrambled(), party.original())
  claim party.original().is_tidy() and party.scrambled().is_tidy()
  claim played(party.scrambled(), party.way_back()) == party.original()
  claim party.way_back().size == party.par()
}
