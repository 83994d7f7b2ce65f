// No move gets more than one piece of work done, and a restored fridge has none left.
part of fewest

spec fn Goal.fillings(self, kitchen: Kitchen) -> Int {
  range_list(0, @original.spots.size).count(spot => @needs_filling(kitchen, spot))
}

spec fn Goal.openings(self, kitchen: Kitchen) -> Int {
  range_list(0, @dances).count(ring => @needs_opening(kitchen, ring))
}

spec fn Goal.turns(self, kitchen: Kitchen) -> Int {
  Kind.all.count(kind => @needs_turning(kitchen, kind))
}

spec fn Goal.work_left(self, kitchen: Kitchen) -> Int {
  @fillings(kitchen) + @openings(kitchen) + @turns(kitchen)
}

proof fn work_takes_moves(goal: Goal, kitchen: Kitchen, moves: [Move]) {
  claim if played(kitchen, moves) is some(end) and is_restored(end, goal.original) {
    moves.size >= goal.work_left(kitchen)
  }

  if moves.first() is some(first) {
    if kitchen.after(first) is some(next) {
      match first {
        :carry(from, to) => a_carry_does_one_piece(goal, kitchen, from, to, next)
        :turn(spot) => a_turn_does_one_piece(goal, kitchen, spot, next)
      }

      work_takes_moves(goal, next, moves[1..])
    }
  } else if is_restored(kitchen, goal.original) {
    a_restored_fridge_needs_no_work(goal, kitchen)
  }
}

proof fn a_restored_fridge_needs_no_work(goal: Goal, kitchen: Kitchen) {
  require is_restored(kitchen, goal.original)
  claim goal.fillings(kitchen) == 0 and goal.openings(kitchen) == 0 and goal.turns(kitchen) == 0
}

proof fn a_carry_does_one_piece(goal: Goal, before: Kitchen, from: Int, to: Int, after: Kitchen) {
  require is_one_move(before, :carry(from, to), after)
  claim goal.work_left(after) >= goal.work_left(before) - 1

  prove every kind: Kind {
    has(after, kind, true) == has(before, kind, true)
      and has(after, kind, false) == has(before, kind, false)
  }

  prove every kind: Kind {
    goal.needs_turning(after, kind) == goal.needs_turning(before, kind)
  }

  count_same(Kind.all, it => goal.needs_turning(after, it), it => goal.needs_turning(before, it))
  prove goal.turns(after) == goal.turns(before)

  spec spots = range_list(0, goal.original.spots.size)
  spec rings = range_list(0, goal.dances)
  if goal.original.at(from) is some(item)
      and goal.rings.get(item.kind) is some(ring)
      and goal.needs_opening(before, ring) {
    // It opens a ring, so it fills no spot.
    prove goal.is_in_ring(before.at(from), ring)
    prove not goal.is_in_ring(goal.original.at(to), ring)
    prove every spot in spots {
      if goal.needs_filling(before, spot) { goal.needs_filling(after, spot) }
    }

    prove goal.fillings(after) >= goal.fillings(before)
    prove every other: Int {
      if other != ring and goal.needs_opening(before, other) { goal.needs_opening(after, other) }
    }

    one_less_at_most(
      rings,
      ring,
      it => goal.needs_opening(before, it),
      it => goal.needs_opening(after, it),
    )
    prove goal.openings(after) >= goal.openings(before) - 1
  } else {
    // It opens no ring, and can only fill the spot that it goes to.
    prove every ring: Int {
      if goal.needs_opening(before, ring) { goal.needs_opening(after, ring) }
    }

    prove goal.openings(after) >= goal.openings(before)
    one_less_at_most(
      spots,
      to,
      it => goal.needs_filling(before, it),
      it => goal.needs_filling(after, it),
    )
    prove goal.fillings(after) >= goal.fillings(before) - 1
  }
}

proof fn a_turn_does_one_piece(goal: Goal, before: Kitchen, spot: Int, after: Kitchen) {
  require is_one_move(before, :turn(spot), after)
  claim goal.work_left(after) >= goal.work_left(before) - 1

  // Every kind stays where it is, and only one of them faces another way.
  prove goal.fillings(after) == goal.fillings(before)
  prove every ring: Int {
    goal.needs_opening(before, ring) == goal.needs_opening(after, ring)
  }

  if before.at(spot) is some(item) {
    one_less_at_most(
      Kind.all,
      item.kind,
      it => goal.needs_turning(before, it),
      it => goal.needs_turning(after, it),
    )
  }
}

proof fn one_less_at_most<T: Exact>(all: [T], one: T, before: fn(T) -> Bool, after: fn(T) -> Bool) {
  require all.all_distinct(it => it)
  require every each in all { each == one or not before(each) or after(each) }
  claim all.count(after) >= all.count(before) - Int(all.has(one))

  if all.size > 0 { one_less_at_most(all[1..], one, before, after) }
}
