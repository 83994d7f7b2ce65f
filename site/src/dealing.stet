// How a number becomes the party of a night or an encore.
//
// Links have been shared, so a number has to go on dealing the same party. Any change in what's
// drawn here, or in the order of the draws, deals others. The checksums in dealing.tests show that.
import random { Rng }
import ./attempt { is_restored }
import ./dancers { choose_spots }
import ./fewest { has_no_shortcut, is_tight }
import ./fridges { Fridge }
import ./judging { Review }
import ./occasions { Occasion }
import ./party { Dance, Party }

// The dances are chosen so that every party is tight. If a slip there made one that wasn't, it
// would be thrown again, and never reach the player. So is an encore whose dances move most of a
// group to one shelf, where it would look together before anyone had touched it.
pub fn deal(occasion: Occasion, seed: u32) -> Party {
  claim result.original().fridge_size() == occasion.fridge().size()
  claim occasion.calls_for(result.acts.map(act => act.dance.step))
  claim result.tries_both_memories()
  claim not is_restored(result.scrambled(), result.original())
  claim has_no_shortcut(result)
  claim result.has_moved_something()
  claim gives_nothing_away(occasion.fridge(), result)

  var rng = random.stream(seed, stream_for(occasion))
  loop {
    party = throw_party(occasion, edit rng) else continue
    if is_tight(party) and gives_nothing_away(occasion.fridge(), party) { return party }
  }
}

// Each occasion has its own random numbers, so that two with the same seed aren't stocked alike.
fn stream_for(occasion: Occasion) -> Int {
  match occasion {
    :night(night) => Int(night)
    :encore(encore) => 10 * encore.level + Int(encore.aim)
  }
}

// Returns none if the earlier dances happen to leave too few dancers for a later one.
fn throw_party(occasion: Occasion, edit rng: Rng) -> Party? {
  claim if result is some(thrown) {
    thrown.original().fridge_size() == occasion.fridge().size()
      and occasion.calls_for(thrown.acts.map(act => act.dance.step))
  }

  (fridge, steps) = (occasion.fridge(), occasion.program(edit rng))
  var party = Party(fridge.stock(edit rng))
  for step in steps {
    spots = try choose_spots(step, fridge, party, edit rng)

    // allow(slow-guard): A dance has eight spots at most.
    party.dance(Dance { step, spots })
  }

  party
}

// Someone who leaves the scramble as she finds it catches none of the party's dances, and each one
// that broke the groups has left something among strangers.
pub fn gives_nothing_away(fridge: Fridge, party: Party) -> Bool {
  untouched = Review { fridge, party, answer: party.scrambled() }
  among_strangers = fridge.all_spots().filter(spot => not untouched.is_in_good_company(spot))
  party.acts.all(
    act => untouched.outcome(act.dance) == :missed
      and (act.dance.step.memory != :groups
        or among_strangers.any(spot => untouched.holds_a_dancer(spot, act.dance)))
  )
}

pub proof fn an_untouched_scramble_catches_nothing(review: Review) {
  require gives_nothing_away(review.fridge, review.party)
  require review.answer == review.party.scrambled()
  claim every act in review.party.acts { review.outcome(act.dance) == :missed }
  claim review.recall().places.caught == 0
  claim review.recall().groups.caught == 0
  claim review.recall().turns.caught == 0
}
