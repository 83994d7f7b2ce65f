// A small party that's written out by hand, for the tests of how an attempt is judged.
import ./attempt { Attempt }
import ./groceries { Item, Kind }
import ./kitchen { Kitchen }
import ./party { Dance, Party }

// It's a compact fridge, so the counter is spots 12 to 14.
const kinds: List<Kind> = [
  :milk, :yogurt, :yogurt,
  :jam, :honey, :olives,
  :carrot, :apple, :melon,
  :ketchup, :mustard, :mayo,
]

// The milk turns, the jam and the honey swap, and so do the ketchup and the apple.
pub fn example_party() -> Party {
  var party = Party(Kitchen(List.filled_by(kinds.size, id => Item { id, kind: kinds[id] })))
  party.dance(Dance { step: :pirouette, spots: [0] })
  party.dance(Dance { step: :tango, spots: [3, 4] })
  party.dance(Dance { step: :gatecrash, spots: [9, 7] })
  party
}

// An attempt at that party, which swaps each pair of spots by way of the counter.
pub fn attempt_with(swaps: [(Int, Int)], turns: [Int] = []) -> Attempt {
  var attempt = Attempt(example_party().scrambled())
  for spot in turns { attempt.make(:turn(spot)) }
  for (a, b) in swaps {
    attempt.make(:carry(a, 12))
    attempt.make(:carry(b, a))
    attempt.make(:carry(12, b))
  }

  attempt
}
