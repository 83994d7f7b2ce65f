// The player's try at putting a fridge back, and the stars that it earns.
import ./groceries { Item }
import ./kitchen { Kitchen, Move, are_twins_traded, has_same_items, played }
import ./party { Party }

// `made` has the moves that count, which are those that haven't been taken back.
pub type Attempt {
  pub readonly start: Kitchen,
  pub readonly kitchen: Kitchen,
  pub readonly made: List<Move>,
}
  claim has_same_items(@kitchen, @start)
  claim played(@start, @made) == @kitchen

pub fn Attempt.new(start: Kitchen) -> Attempt {
  claim result.start == start and result.kitchen == start and result.moves() == 0

  Attempt { start, kitchen: start, made: [] }
}

pub fn Attempt.moves(self) -> Int { @made.size }

// A move that's allowed counts as one, and any other changes nothing.
pub fn Attempt.make(edit self, move: Move) {
  claim @start == old @start
  claim match old @kitchen.after(move) {
    some(next) => @kitchen == next and @made == old @made + [move] and @moves() == old @moves() + 1
    none => identical(self, old self)
  }

  proof kitchen.one_more_move(@start, @made, move)
  @kitchen = @kitchen.after(move) else return
  @made.push(move)
}

// The latest move no longer counts, and the kitchen is as it was before it.
pub fn Attempt.take_back(edit self) {
  claim @start == old @start
  claim if old @moves() == 0 {
    identical(self, old self)
  } else {
    @made == (old @made)[..old @moves() - 1]
  }

  latest = @made.pop() else return
  proof kitchen.one_more_move(@start, @made, latest)
  @kitchen = @kitchen.after(latest.opposite()) else panic("every move can be undone")
}

fn looks_right(held: Item?, wanted: Item?) -> Bool {
  if held is some(item) and wanted is some(other) { return item.looks_like(other) }
  held is none and wanted is none
}

// How many spots don't look as they did.
pub fn count_mistakes(kitchen: Kitchen, original: Kitchen) -> Int {
  claim result >= 0 and (result == 0) == is_restored(kitchen, original)
  claim result == mess(kitchen, original)

  original.all_spots().count(spot => not looks_right(kitchen.at(spot), original.at(spot)))
}

// The spot has the kind of thing that it had, facing the way that it did.
pub spec fn is_right(kitchen: Kitchen, original: Kitchen, spot: Int) -> Bool {
  kitchen.at(spot)?.kind == original.at(spot)?.kind
    and kitchen.at(spot)?.is_turned == original.at(spot)?.is_turned
}

pub spec fn is_restored(kitchen: Kitchen, original: Kitchen) -> Bool {
  every spot in 0..original.spots.size { is_right(kitchen, original, spot) }
}

spec fn mess(kitchen: Kitchen, original: Kitchen) -> Int {
  range_list(0, original.spots.size).count(spot => not is_right(kitchen, original, spot))
}

// One for each pair of twins that the party left both out of place. They can end either way round,
// and one way may split a ring in two, which takes one more rest on the counter.
pub fn spare_moves(party: Party) -> Size {
  party.original()
    .all_spots()
    .count(spot => any twin in 0..spot { are_misplaced_twins(party, spot, twin) })
}

// When the door reopens, these spots hold identical things, and both are meant for something else.
fn are_misplaced_twins(party: Party, a: Int, b: Int) -> Bool {
  party.scrambled().at(a)?.kind is some(kind)
    and party.scrambled().at(b)?.kind == kind
    and party.original().at(a)?.kind != kind
    and party.original().at(b)?.kind != kind
}

pub type Stars = Int where 0 <= it <= 3

// A fridge that's not quite right earns a star if at least half of the mess is gone.
pub fn stars_for(party: Party, kitchen: Kitchen, moves: Int) -> Stars {
  claim (result >= 2) == is_restored(kitchen, party.original())
  claim (result == 3)
    == (is_restored(kitchen, party.original()) and moves <= party.par() + spare_moves(party))
  claim (result >= 1)
    == (2 * mess(kitchen, party.original()) <= mess(party.scrambled(), party.original()))

  mistakes = count_mistakes(kitchen, party.original())
  if mistakes == 0 {
    return if moves <= party.par() + spare_moves(party) { 3 } else { 2 }
  }

  if mistakes <= count_mistakes(party.scrambled(), party.original()) / 2 { 1 } else { 0 }
}

pub proof fn three_stars_can_always_be_won(party: Party) {
  claim played(party.scrambled(), party.way_back()) is some(kitchen)
    and stars_for(party, kitchen, party.way_back().size) == 3
}

pub proof fn doing_nothing_earns_nothing(party: Party) {
  require not is_restored(party.scrambled(), party.original())
  claim stars_for(party, party.scrambled(), 0) == 0
}

// Getting more spots right, or taking fewer moves, never costs a star.
pub proof fn doing_better_never_earns_less(
  party: Party,
  worse: Kitchen,
  better: Kitchen,
  more: Int,
  fewer: Int,
) {
  require fewer <= more
  require every spot in 0..party.original().spots.size {
    if is_right(worse, party.original(), spot) { is_right(better, party.original(), spot) }
  }

  claim stars_for(party, better, fewer) >= stars_for(party, worse, more)
}

pub proof fn twins_trade_freely(
  party: Party,
  kitchen: Kitchen,
  traded: Kitchen,
  a: Int,
  b: Int,
  moves: Int,
) {
  require are_twins_traded(kitchen, traded, a, b)
  claim stars_for(party, traded, moves) == stars_for(party, kitchen, moves)
}
