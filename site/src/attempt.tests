import ./party { Dance }
import ./rule_helpers { attempt_with, example_party }

fn stars(attempt: Attempt) -> Int { stars_for(example_party(), attempt.kitchen, attempt.moves()) }

test "an exact fridge earns three stars within the stated moves, and two beyond them" {
  expect stars(attempt_with([(3, 4), (7, 9)], turns: [0])) == 3
  expect stars(attempt_with([(3, 4), (7, 9)], turns: [0, 0, 0])) == 2
}

test "twins that have traded places aren't mistakes" {
  attempt = attempt_with([(3, 4), (7, 9), (1, 2)], turns: [0])
  expect attempt.kitchen != example_party().original()
  expect count_mistakes(attempt.kitchen, example_party().original()) == 0
}

test "twins earn a spare move only if both stand on spots that are meant for something else" {
  // The yogurts belong on spots 1 and 2.
  (ring, spare) = each(
    ([3, 4, 5, 6], 0),  // Neither moves.
    ([1, 3, 4, 5], 0),  // One does.
    ([2, 1, 3, 4], 0),  // Both do, but one lands on the other's spot.
    ([1, 3, 2, 4], 1),
  )
  var party = Party(example_party().original())
  party.dance(Dance { step: :conga, spots: ring.list() })
  expect spare_moves(party) == spare
  expect stars_for(party, party.original(), 5 + spare) == 3
  expect stars_for(party, party.original(), 6 + spare) == 2
}

test "one star takes clearing half of the mess" {
  expect stars(attempt_with([(3, 4)], turns: [0])) == 1  // Two of five mistakes are left.
  expect stars(attempt_with([(3, 4)])) == 0              // Three are.
  expect stars(attempt_with([(3, 4), (7, 9)])) == 1      // Only the milk is wrong.
  expect stars(attempt_with([(3, 4), (7, 9), (5, 8), (10, 11)], turns: [0])) == 0
}

test "clearing exactly half of the mess is enough for a star" {
  var party = Party(example_party().original())
  party.dance(Dance { step: :tango, spots: [3, 4] })
  party.dance(Dance { step: :tango, spots: [6, 7] })
  expect stars_for(party, party.acts[0].outcome, 3) == 1
}

test "a move that's refused isn't counted" {
  var attempt = attempt_with([])
  attempt.make(:carry(0, 1))
  attempt.make(:turn(3))
  expect attempt == attempt_with([])
}

test "undo goes all the way back to the scramble, however long the attempt was" {
  var attempt = attempt_with([(3, 4)], turns: List.filled(1001, 0))
  attempt.take_back()
  expect attempt.moves() == 1003 and attempt.kitchen.at(12)?.kind == :honey
  for _ in 0..1003 { attempt.take_back() }
  expect attempt == attempt_with([])
  attempt.take_back()
  expect attempt == attempt_with([])
}
