import ./groceries { Kind }
import ./links { Ticket }
import ./rule_helpers { after_swaps, attempt_with, example_party, swap_moves }

fn review_of(swaps: [(Int, Int)], turns: [Int] = []) -> Review {
  Review {
    fridge: :compact,
    party: example_party(),
    answer: attempt_with(swaps, turns: turns).kitchen,
  }
}

fn outcomes(review: Review) -> List<Outcome> {
  review.party.acts.map(act => review.outcome(act.dance))
}

test "each item is marked by how near it is to its place" {
  review = review_of([])
  expect [0, 1, 3, 7].map(spot => review.mark(spot)) == [:backward, :exact, :nearby, :astray]
  expect Mark.all.map(mark => review.count(mark)) == [7, 1, 2, 2]
}

test "the reading depends on which dances were undone" {
  expect review_of([(3, 4), (7, 9)]).recall().reading() == :places_and_groups
  expect review_of([(7, 9)], turns: [0]).recall().reading() == :groups_only
  expect review_of([(3, 4)]).recall().reading() == :places_only
  expect review_of([], turns: [0]).recall().reading() == :neither
}

test "ketchup that's back among the sauces, in the wrong spot, counts for groups" {
  review = review_of([(7, 9), (9, 10)])
  expect outcomes(review) == [:missed, :missed, :regrouped]
  expect review.recall().groups == Tally { caught: 1, total: 1 }
  expect review.false_alarms() == 1
}

test "a whole group on the wrong shelf is still together" {
  review = review_of([(7, 9), (3, 6), (4, 7), (5, 8)])
  expect review.count(:nearby) == 6 and review.count(:astray) == 0
}

test "something that's alone on its group's old shelf isn't with its group" {
  // The apple and the ketchup end up in their old zones, but no two of a group are together.
  review = review_of([(7, 9), (9, 10), (7, 8), (0, 6), (3, 7), (1, 9), (4, 11)])
  expect review.mark(8) == :astray and review.mark(10) == :astray
  expect outcomes(review)[2] == :missed and review.recall().reading() == :neither
}

test "most of a group is together, even on another group's shelf" {
  // The carrot and the apple are beside the olives, and the honey and the jam beside the melon.
  review = review_of([(7, 9), (3, 6), (4, 7)])
  expect review.count(:nearby) == 4 and review.count(:astray) == 0

  // But two of the fruit and veg were together when the door reopened, so that's no mend.
  expect outcomes(review)[2] == :missed
}

test "of the 66 swaps on a Monday's fridge, only the one that mends the groups is credited" {
  party = Ticket { occasion: :night(:monday), seed: 1 }.party()
  for b in 0..12 {
    for a in 0..b {
      answer = after_swaps(party.scrambled(), [(a, b)])
      caught = Review { fridge: :compact, party, answer }.recall().groups.caught
      expect caught == Int((a, b) == (2, 11))  // The mustard and the cheese.
    }
  }
}

test "a dancer's twin has to be with its group too" {
  var party = Party(example_party().original())
  party.dance(Dance { step: :hop, spots: [1, 3] })
  mended = after_swaps(party.scrambled(), [(1, 3), (3, 4)])
  expect outcomes(Review { fridge: :compact, party, answer: mended }) == [:regrouped]

  // The yogurt that didn't dance trades places with the apple.
  answer = after_swaps(mended, [(2, 7)])
  expect outcomes(Review { fridge: :compact, party, answer }) == [:missed]
}

test "milk that faces the right way counts, even in the wrong spot" {
  expect outcomes(review_of([(0, 5)], turns: [0]))[0] == :undone
}

// No fridge is stocked with lopsided twins today, but the judging mustn't depend on that.
test "when one of two milks has turned, it's how they look that counts, and not which is which" {
  kinds: List<Kind> = [
    :milk, :milk, :butter,
    :jam, :honey, :olives,
    :carrot, :apple, :melon,
    :ketchup, :mustard, :mayo,
  ]
  is_second_turned = each(false, true)
  var party = Party(Kitchen(List.filled_by(kinds.size, id => Item {
    id,
    kind: kinds[id],
    is_turned: id == 1 and is_second_turned,
  })))

  party.dance(Dance { step: :pirouette, spots: [0] })
  expect outcomes(Review { fridge: :compact, party, answer: party.scrambled() }) == [:missed]

  // She swaps the milks, and then turns them until the shelf looks as it did.
  moves = swap_moves(0, 1) + [:turn(if is_second_turned { 0 } else { 1 })]
  review = Review { fridge: :compact, party, answer: party.scrambled().through(moves)[4] }
  expect review.count(:exact) == 12 and outcomes(review) == [:undone]
}

test "the original undoes every dance, and the scramble undoes none" (ticket: Ticket) {
  (fridge, party) = (ticket.occasion.fridge(), ticket.party())
  expect outcomes(Review { fridge, party, answer: party.original() }).all(it => it == :undone)
  expect outcomes(Review { fridge, party, answer: party.scrambled() }).all(it => it == :missed)
}

test "with no more spots put right than spoiled, no catch of places counts, and the others do" {
  party = Ticket { occasion: :night(:wednesday), seed: 1 }.party()
  danced = party.acts.flat_map(act => act.dance.spots)
  bystanders = Fridge.wide.all_spots().filter(spot => not danced.has(spot))

  // The party moved seven things. She undoes it all, and sends some others round in a ring.
  (spoiled, caught) = each((6, 2), (7, 0), (8, 0))
  ring = bystanders[..spoiled].sorted_by(spot => spot % 4)
  answer = after_swaps(party.original(), ring[1..].map(spot => (ring[0], spot)))
  review = Review { fridge: :wide, party, answer }
  expect (review.spoiled(), review.put_right()) == (spoiled, 7)
  expect review.recall().places == Tally { caught, total: 2 }
  expect review.has_lost_a_catch() == (caught == 0)
  expect review.recall().groups.caught == 1 and review.recall().turns.caught == 1
}
