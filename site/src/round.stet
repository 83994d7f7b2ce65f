// One round, from studying the fridge to seeing how it went. The page can only change a round by
// these functions, so what's claimed here holds whatever is pressed, and in whatever order.
import ./attempt { Attempt, Stars, is_restored, spare_moves, stars_for }
import ./dealing { gives_nothing_away }
import ./fewest { has_no_shortcut }
import ./judging { Review }
import ./kitchen { Kitchen, Move, counter_size, has_same_items, played }
import ./links { Ticket }
import ./party { Party }
import ./record { Record }

pub type Phase = studying | closing | shut | opening | restoring | reviewing

pub type Round {
  pub readonly ticket: Ticket,
  pub readonly party: Party,
  pub readonly phase: Phase,
  pub readonly attempt: Attempt,
}
  claim @party == @ticket.party()
  claim @party.original().fridge_size() == @ticket.occasion.fridge().size()
    and @party.tries_both_memories()
  claim has_no_shortcut(@party) and not is_restored(@party.scrambled(), @party.original())
  claim @party.has_moved_something() and gives_nothing_away(@ticket.occasion.fridge(), @party)
  claim @ticket.occasion.calls_for(@party.acts.map(act => act.dance.step))
  claim @attempt.start == @party.scrambled()
  claim @phase is :restoring | :reviewing or @attempt.moves() == 0
  claim @phase != :reviewing or @attempt.kitchen.is_tidy()

pub fn Round.new(ticket: Ticket) -> Round {
  claim result.ticket == ticket and result.phase == :studying

  party = ticket.party()
  Round { ticket, party, phase: :studying, attempt: Attempt(party.scrambled()) }
}

// Where everything stands just now.
pub fn Round.kitchen(self) -> read Kitchen {
  claim if @phase is :studying | :closing {
    result == @party.original()
  } else {
    played(@party.scrambled(), @attempt.made) == result
  }

  claim has_same_items(result, @party.original())

  if @phase is :studying | :closing { @party.original() } else { @attempt.kitchen }
}

// The door closes, stays shut and opens again, a phase at a time. It only does that once.
pub fn Round.swing_door(edit self) {
  claim identical(self, Round { ..old self, phase: @phase })
  claim if old @phase is :restoring | :reviewing {
    @phase == old @phase
  } else {
    Int(@phase) == Int(old @phase) + 1
  }

  @phase = match @phase {
    :studying => :closing
    :closing => :shut
    :shut => :opening
    :opening | :restoring => :restoring
    :reviewing => :reviewing
  }
}

// Returns false if the move isn't allowed just now.
pub fn Round.make(edit self, move: Move) -> Bool {
  claim result == (old @phase == :restoring and old @attempt.kitchen.allows(move))
  claim identical(self, Round { ..old self, attempt: @attempt })
  claim if result {
    @attempt.made == old @attempt.made + [move]
      and old @attempt.kitchen.after(move) == @attempt.kitchen
  } else {
    identical(self, old self)
  }

  if @phase != :restoring or not @attempt.kitchen.allows(move) { return false }
  @attempt.make(move)
  true
}

// The thing at `to` steps down to the counter, and the one at `from` takes its place. Returns where
// it stepped down to, or none if that isn't allowed just now.
pub fn Round.displace(edit self, from: Int, to: Int) -> Int? {
  spec before = old @attempt.kitchen
  claim result == if old @phase == :restoring { before.resting_spot(from, to) } else { none }
  claim identical(self, Round { ..old self, attempt: @attempt })
  claim match result {
    some(resting) => @attempt.made == old @attempt.made + [:carry(to, resting), :carry(from, to)]
    none => identical(self, old self)
  }

  // Those two things move and no others, and neither is turned.
  claim if result is some(resting) {
    @attempt.kitchen.at(to) == before.at(from)
      and @attempt.kitchen.at(resting) == before.at(to)
      and @attempt.kitchen.at(from) is none
      and every spot: Int {
        spot == from
          or spot == to
          or spot == resting
          or @attempt.kitchen.at(spot) == before.at(spot)
      }
  }

  if @phase != :restoring { return none }
  resting = try @attempt.kitchen.resting_spot(from, to)
  @attempt.make(:carry(to, resting))
  @attempt.make(:carry(from, to))
  resting
}

pub fn Round.can_undo(self) -> Bool { @phase == :restoring and @attempt.moves() > 0 }

pub fn Round.take_back(edit self) {
  claim identical(self, Round { ..old self, attempt: @attempt })
  claim if old @phase == :restoring and old @attempt.moves() > 0 {
    @attempt.made == (old @attempt.made)[..old @attempt.moves() - 1]
  } else {
    identical(self, old self)
  }

  if @can_undo() { @attempt.take_back() }
}

// Returns false if something is still on the counter.
pub fn Round.finish(edit self) -> Bool {
  claim result == (old @phase == :restoring and old @is_counter_clear())
  claim identical(self, Round { ..old self, phase: if result { :reviewing } else { old @phase } })

  proof kitchen.a_clear_counter_means_a_full_fridge(@attempt.kitchen, @attempt.start)
  if @phase != :restoring or not @attempt.kitchen.is_tidy() { return false }
  @phase = :reviewing
  true
}

spec fn Round.is_counter_clear(self) -> Bool {
  size = @ticket.occasion.fridge().size()
  every spot in size..size + counter_size { @attempt.kitchen.at(spot) is none }
}

pub fn Round.stars(self) -> Stars {
  spec is_exact = is_restored(@attempt.kitchen, @party.original())
  claim result == stars_for(@party, @attempt.kitchen, @attempt.made.size)
  claim (result == 3)
    == (is_exact and @party.par() <= @attempt.made.size <= @party.par() + spare_moves(@party))
  claim if @attempt.kitchen == @party.scrambled() { result == 0 }

  stars_for(@party, @attempt.kitchen, @attempt.moves())
}

// Whether she has three stars, and would have had two without her spare moves.
pub fn Round.needed_a_spare_move(self) -> Bool { @stars() == 3 and @attempt.moves() > @party.par() }

pub fn Round.review(self) -> Review {
  claim result.fridge == @ticket.occasion.fridge()
  claim result.party == @party and result.answer == @attempt.kitchen
  claim if @phase == :reviewing { result.is_complete() and result.party.tries_both_memories() }
  claim if @phase == :reviewing and is_restored(@attempt.kitchen, @party.original()) {
    result.recall().reading() == :places_and_groups
  }

  claim if @attempt.kitchen == @party.scrambled() {
    result.recall().places.caught == 0
      and result.recall().groups.caught == 0
      and result.recall().turns.caught == 0
  }

  review = Review { fridge: @ticket.occasion.fridge(), party: @party, answer: @attempt.kitchen }
  proof if @phase == :reviewing and is_restored(@attempt.kitchen, @party.original()) {
    judging.an_exact_fridge_is_never_faulted(review)
  }

  proof if @attempt.kitchen == @party.scrambled() {
    dealing.an_untouched_scramble_catches_nothing(review)
  }

  review
}

// Returns false if this party is in the record already.
pub fn Round.enter_in(self, edit record: Record) -> Bool {
  proved require @phase == :reviewing
  claim result == not old record.played.has(@ticket.code())
  claim if result {
    record.has_counted(
      old record,
      @ticket,
      stars_for(@party, @attempt.kitchen, @attempt.made.size),
      @review().recall(),
    )
  } else {
    identical(record, old record)
  }

  record.add(@ticket, @stars(), @review().recall())
}

// Any move, followed by undo, leaves the round exactly as it was.
pub fn undo_cancels_a_move(before: Round, move: Move) -> Bool {
  claim result

  var round = copy before
  if round.make(move) { round.take_back() }
  round == before
}
