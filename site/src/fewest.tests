import ./party { Dance, Step }
import ./rule_helpers { example_party }

// The example's fridge starts with the milk, two yogurts, the jam, the honey and the olives.
fn party_of(dances: [(Step, List<Int>)]) -> Party {
  var party = Party(example_party().original())
  for (step, spots) in dances { party.dance(Dance { step, spots }) }
  party
}

test "a party is tight if each dance has to be undone by itself" {
  expect is_tight(example_party())
  expect is_tight(party_of([(:pirouette, [0]), (:tango, [0, 1]), (:waltz, [3, 4, 5])]))
}

test "a party that can't be seen isn't tight" {
  expect not is_tight(party_of([]))
  expect not is_tight(party_of([(:tango, [1, 2])]))
  expect not is_tight(party_of([(:pirouette, [0]), (:pirouette, [0])]))
}

// Even an exact fridge would have put no spot right, and so would get no credit for places.
test "a party that only turns something around isn't tight" {
  expect not is_tight(party_of([(:pirouette, [0])]))
}

test "a party with a shortcut isn't tight" {
  // These take six moves, and make a ring of three, which takes four to undo.
  expect not is_tight(party_of([(:tango, [3, 4]), (:tango, [4, 5])]))

  // With each yogurt going to the other's place, these can be undone as one ring, in five.
  expect not is_tight(party_of([(:hop, [1, 3]), (:hop, [2, 6])]))
}
