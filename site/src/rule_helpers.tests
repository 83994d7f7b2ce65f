// Helpers for the tests of the rules. There are no tests here.
import ./attempt { Attempt }
import ./groceries { Item, Kind }
import ./kitchen { Kitchen, Move }
import ./party { Dance, Party }

pub fn kitchen_of(kinds: [Kind]) -> Kitchen {
  Kitchen(List.filled_by(kinds.size, id => Item { id, kind: kinds[id] }))
}

// What's on each spot, including the counter's.
pub fn kinds_in(kitchen: Kitchen) -> List<Kind?> { kitchen.spots.map(held => held?.kind) }

// The three carries that swap two things, by way of the counter's first spot.
pub fn swap_moves(a: Int, b: Int, counter: Int = 12) -> List<Move> {
  [:carry(a, counter), :carry(b, a), :carry(counter, b)]
}

pub fn after_swaps(kitchen: Kitchen, swaps: [(Int, Int)]) -> Kitchen {
  moves = swaps.flat_map(((a, b)) => swap_moves(a, b, counter: kitchen.fridge_size()))
  kitchen.through(moves)[moves.size]
}

// It's a compact fridge, so the counter is spots 12 to 14.
const example_kinds: List<Kind> = [
  :milk, :yogurt, :yogurt,
  :jam, :honey, :olives,
  :carrot, :apple, :melon,
  :ketchup, :mustard, :mayo,
]

// The milk turns, the jam and the honey swap, and so do the ketchup and the apple.
pub fn example_party() -> Party {
  var party = Party(kitchen_of(example_kinds))
  party.dance(Dance { step: :pirouette, spots: [0] })
  party.dance(Dance { step: :tango, spots: [3, 4] })
  party.dance(Dance { step: :gatecrash, spots: [9, 7] })
  party
}

// An attempt at that party, which makes the turns and then the swaps.
pub fn attempt_with(swaps: [(Int, Int)], turns: [Int] = []) -> Attempt {
  var attempt = Attempt(example_party().scrambled())
  for spot in turns { attempt.make(:turn(spot)) }
  for move in swaps.flat_map(((a, b)) => swap_moves(a, b)) { attempt.make(move) }
  attempt
}
