// What would be unfair to the player, and never happens, whatever the rules of marking are.
part of judging

// The party was in this fridge, and she has put everything back into it.
pub spec fn Review.is_complete(self) -> Bool {
  @party.original().fridge_size() == @fridge.size()
    and @answer.fridge_size() == @fridge.size()
    and @answer.is_tidy()
}

// The score's "12 of 12 exactly right" agrees with the stars, and the legend leaves nothing out.
pub proof fn marks_agree_with_stars(review: Review, moves: Int) {
  require review.is_complete()
  claim (review.count(:exact) == review.fridge.size())
    == (stars_for(review.party, review.answer, moves) >= 2)
  claim review.count(:exact)
      + review.count(:backward)
      + review.count(:nearby)
      + review.count(:astray)
    == review.fridge.size()
}

pub proof fn an_exact_fridge_is_never_faulted(review: Review) {
  require review.is_complete() and is_restored(review.answer, review.party.original())
  claim every act in review.party.acts { review.outcome(act.dance) == :undone }
  claim review.false_alarms() == 0
  claim if review.party.tries_both_memories() and review.party.has_moved_something() {
    review.recall().reading() == :places_and_groups
  }

  prove every act in review.party.acts { review.has_caught(act.dance) }
  prove review.spoiled() == 0
  prove if review.party.has_moved_something() { review.put_right() > 0 }
}

// Keeping each group together is enough for "groups", whatever the order and whatever the shelf.
pub proof fn whole_groups_are_always_credited(review: Review) {
  require review.is_complete()
  require every a in 0..review.fridge.size() {
    every b in 0..review.fridge.size() {
      if review.fridge.zone_of(a) == review.fridge.zone_of(b) {
        review.answer.at(a)?.kind.group == review.answer.at(b)?.kind.group
      }
    }
  }

  claim review.count(:astray) == 0
  claim review.recall().groups.caught == review.recall().groups.total
  claim if review.party.tries_both_memories() {
    review.recall().reading() is :places_and_groups | :groups_only
  }

  prove every spot in 0..review.fridge.size() { review.is_in_good_company_spec(spot) }
  prove every spot in 0..review.fridge.size() { review.has_gathered_spec(spot) }
  prove every act in review.party.acts { review.has_mended_spec(act.dance) }
}

// Another thing of the same group stands in this spot's zone.
spec fn Review.has_company(self, spot: Int) -> Bool {
  any other in 0..@fridge.size() {
    other != spot
      and @fridge.zone_of(other) == @fridge.zone_of(spot)
      and @answer.at(other)?.kind.group == @answer.at(spot)?.kind.group
  }
}

// She's never told that something is with its group, or that she mended the groups, while it stands
// among strangers.
pub proof fn nothing_is_together_by_itself(review: Review, dance: Dance, home: Int, spot: Int) {
  require review.is_complete() and 0 <= spot < review.fridge.size()
  claim if review.mark(spot) == :nearby { review.has_company(spot) }
  claim if review.outcome(dance) == :regrouped
      and dance.spots.has(home)
      and review.party.original().at(home)?.kind == review.answer.at(spot)?.kind {
    review.has_company(spot)
  }

  prove if review.is_in_good_company(spot) { review.has_company(spot) }
}

// She found a group split, with some of it in the zone `fullest`, and has left no more than that
// together anywhere. Then she's never told that she mended a dance that had one of its things.
pub proof fn a_group_left_as_split_is_never_mended(
  review: Review,
  dance: Dance,
  group: Group,
  fullest: Int,
) {
  spec found = review.count_in_spec(review.party.scrambled(), fullest, group)

  require review.is_complete() and has_same_items(review.answer, review.party.original())
  require any home in dance.spots { review.party.original().at(home)?.kind.group == group }
  require 0 <= fullest < review.fridge.zone_count() and found < review.fridge.per_shelf
  require every zone in 0..review.fridge.zone_count() {
    review.count_in_spec(review.answer, zone, group) <= found
  }

  claim review.outcome(dance) != :regrouped
}

// One stranger doesn't put a whole group in the wrong company, whichever shelf the group is on.
pub proof fn one_stranger_spoils_no_group(review: Review, spot: Int, stranger: Int) {
  require review.is_complete() and 0 <= spot < review.fridge.size()
  require every other in 0..review.fridge.size() {
    if other != stranger and review.fridge.zone_of(other) == review.fridge.zone_of(spot) {
      review.answer.at(other)?.kind.group == review.answer.at(spot)?.kind.group
    }
  }

  claim review.mark(spot) != :astray
}

// Whole groups are never enough for "places", which takes undoing a dance that left them whole.
pub proof fn places_are_never_credited_for_groups(review: Review) {
  require every act in review.party.acts {
    if act.dance.step.memory == :places {
      any spot in act.dance.spots {
        review.answer.at(spot)?.kind != review.party.original().at(spot)?.kind
      }
    }
  }

  claim review.recall().reading() is :groups_only | :neither
}

// How many spots of the fridge hold the right kind of thing, whichever way it faces.
spec fn Review.right_kinds_in(self, kitchen: Kitchen) -> Int {
  range_list(0, @fridge.size())
    .count(spot => kitchen.at(spot)?.kind == @party.original().at(spot)?.kind)
}

// A shuffle can undo a dance by luck. So places get no credit at all, in the bar or in the verdict,
// unless she leaves more things in their places than she found there.
pub proof fn places_take_a_better_fridge(review: Review) {
  require review.is_complete()
  require review.right_kinds_in(review.answer) <= review.right_kinds_in(review.party.scrambled())
  claim review.recall().places.caught == 0
  claim review.recall().reading() is :groups_only | :neither

  gains_less_losses(
    range_list(0, review.fridge.size()),
    spot => review.party.scrambled().at(spot)?.kind == review.party.original().at(spot)?.kind,
    spot => review.answer.at(spot)?.kind == review.party.original().at(spot)?.kind,
  )
  prove review.spoiled() >= review.put_right()
}

proof fn gains_less_losses(spots: [Int], was_right: fn(Int) -> Bool, is_now: fn(Int) -> Bool) {
  claim spots.count(is_now) - spots.count(was_right)
    == spots.count(it => is_now(it) and not was_right(it))
      - spots.count(it => was_right(it) and not is_now(it))

  if spots.size > 0 { gains_less_losses(spots[1..], was_right, is_now) }
}

pub proof fn twins_are_judged_alike(review: Review, traded: Kitchen, a: Int, b: Int) {
  require are_twins_traded(review.answer, traded, a, b)

  spec other = Review { ..review, answer: traded }
  claim every spot in 0..review.fridge.size() { other.mark(spot) == review.mark(spot) }
  claim every mark: Mark { other.count(mark) == review.count(mark) }
  claim other.false_alarms() == review.false_alarms()
  claim other.spoiled() == review.spoiled() and other.put_right() == review.put_right()
  claim every act in review.party.acts { other.outcome(act.dance) == review.outcome(act.dance) }
  claim other.recall() == review.recall()
  claim other.recall().reading() == review.recall().reading()

  prove every act in review.party.acts {
    other.outcome(act.dance) == review.outcome(act.dance)
  } by {
    twins_have_one_outcome(review, traded, a, b, act.dance)
  }
}

proof fn twins_have_one_outcome(review: Review, traded: Kitchen, a: Int, b: Int, dance: Dance) {
  require are_twins_traded(review.answer, traded, a, b)

  spec other = Review { ..review, answer: traded }
  claim other.outcome(dance) == review.outcome(dance)

  prove every spot: Int { traded.at(spot)?.kind == review.answer.at(spot)?.kind }
  prove every spot: Int {
    traded.at(spot)?.is_turned == review.answer.at(spot)?.is_turned
  }

  prove every item: Item {
    other.lookalikes(traded, item) == review.lookalikes(review.answer, item)
  }

  prove every spot in 0..review.party.original().spots.size {
    other.mark(spot) == review.mark(spot)
  }

  prove every spot in 0..review.fridge.size() {
    other.is_in_good_company(spot) == review.is_in_good_company(spot)
  }

  prove every group: Group {
    every zone in 0..review.fridge.zone_count() {
      other.count_in_spec(traded, zone, group) == review.count_in_spec(review.answer, zone, group)
    }
  }

  prove every spot in 0..review.fridge.size() {
    other.has_gathered_spec(spot) == review.has_gathered_spec(spot)
  }

  prove other.has_mended_spec(dance) == review.has_mended_spec(dance)
}
