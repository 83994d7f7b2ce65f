// How a finished fridge is judged: a mark for each spot, an outcome for each dance, and the
// tallies.
//
// Dealing throws a party again if its untouched scramble is judged too well. So a change to
// `outcome`, `is_in_good_company`, `holds_a_dancer` or what they call can change what links deal.
part proofs/judging

import ./attempt { is_restored, is_right, stars_for }
import ./fridges { Fridge }
import ./groceries { Group, Item }
import ./kitchen { Kitchen, are_twins_traded, has_same_items }
import ./party { Dance, Party }
import ./recall { MemoryKind, Recall, Tally }

// How well one item was placed. One that's `nearby` is in the wrong spot, but with its own group.
pub type Mark = exact | backward | nearby | astray

// A dance is `regrouped` if it broke the groups, and she has mended them but not their order.
pub type Outcome = undone | regrouped | missed

pub data Review { fridge: Fridge, party: Party, answer: Kitchen }

// The mark for whatever the player left at this spot of the fridge.
pub fn Review.mark(self, spot: Int) -> Mark {
  claim if @party.original().at(spot) is not none {
    (result == :exact) == is_right(@answer, @party.original(), spot)
  }

  claim (result is :exact | :backward) == @has_right_kind(spot)
  claim if 0 <= spot < @fridge.size() and @party.original().at(spot) is not none {
    (result != :astray) == (@has_right_kind(spot) or @is_in_good_company_spec(spot))
  }

  item = @answer.at(spot) else return :astray
  wanted = @party.original().at(spot) else return :astray
  if item.looks_like(wanted) { return :exact }
  if item.kind == wanted.kind { return :backward }
  if @is_in_good_company(spot) { :nearby } else { :astray }
}

// A group is together wherever it stands, so this doesn't look at the original.
pub fn Review.is_in_good_company(self, spot: Int) -> Bool {
  claim if 0 <= spot < @fridge.size() { result == @is_in_good_company_spec(spot) }

  item = @answer.at(spot) else return false
  zone = @fridge.spots_in(@fridge.zone_of(spot))
  zone.count(other => @answer.at(other)?.kind.group != item.kind.group) <= 1
}

// This spot's zone has all of its thing's group, or more of it than any had when the door reopened.
fn Review.has_gathered(self, spot: Int) -> Bool {
  claim if 0 <= spot < @fridge.size() { result == @has_gathered_spec(spot) }

  group = @answer.at(spot)?.kind.group else return false
  together = @count_in(@answer, @fridge.zone_of(spot), group)
  together == @fridge.per_shelf or every zone in 0..@fridge.zone_count() {
    together > @count_in(@party.scrambled(), zone, group)
  }
}

fn Review.count_in(self, kitchen: Kitchen, zone: Int, group: Group) -> Int {
  claim result == @count_in_spec(kitchen, zone, group)

  @fridge.spots_in(zone).count(spot => kitchen.at(spot)?.kind.group == group)
}

pub fn Review.count(self, mark: Mark) -> Int {
  claim result == range_list(0, @fridge.size()).count(spot => @mark(spot) == mark)

  @fridge.all_spots().count(spot => @mark(spot) == mark)
}

pub fn Review.outcome(self, dance: Dance) -> Outcome {
  claim (result != :missed) == @has_caught(dance)
  claim (result == :regrouped)
    == (dance.step.memory == :groups and @has_caught(dance) and not @is_in_place(dance))

  if dance.step == :pirouette {
    dancers = dance.spots.filter_map(spot => @party.original().at(spot))
    faces_right =
      dancers.all(dancer => @lookalikes(@answer, dancer) >= @lookalikes(@party.original(), dancer))
    return if faces_right { :undone } else { :missed }
  }

  if dance.spots.all(spot => @mark(spot) is :exact | :backward) { return :undone }

  if dance.step.memory == :groups and @has_mended(dance) { :regrouped } else { :missed }
}

fn Review.has_mended(self, dance: Dance) -> Bool {
  claim result == @has_mended_spec(dance)

  @fridge.all_spots()
    .filter(spot => @holds_a_dancer(spot, dance))
    .all(spot => @is_in_good_company(spot) and @has_gathered(spot))
}

// She left one of the dance's things at this spot, or its twin.
pub fn Review.holds_a_dancer(self, spot: Int, dance: Dance) -> Bool {
  @answer.at(spot) is some(item)
    and dance.spots.any(home => @party.original().at(home)?.kind == item.kind)
}

// How many things in the fridge are of this item's kind, and face its way.
fn Review.lookalikes(self, kitchen: Kitchen, item: Item) -> Int {
  claim result == @lookalikes_spec(kitchen, item)

  @fridge.all_spots().count(spot => kitchen.at(spot) is some(other) and other.looks_like(item))
}

fn Review.tally(self, memory: MemoryKind) -> Tally {
  claim @is_tally_of(memory, result)

  acts = @party.acts.filter(act => act.dance.step.memory == memory)
  Tally { caught: acts.count(act => @outcome(act.dance) != :missed), total: acts.size }
}

// How many spots had the right kind of thing when the door reopened, and don't now. Unlike
// `false_alarms`, this ignores which way things face, since it decides the credit for places.
pub fn Review.spoiled(self) -> Int {
  claim result == @right_only_in(@party.scrambled(), @answer)

  @fridge.all_spots().count(spot => @fits(@party.scrambled(), spot) and not @fits(@answer, spot))
}

// How many didn't then, and do now, whichever way the thing faces.
pub fn Review.put_right(self) -> Int {
  claim result == @right_only_in(@answer, @party.scrambled())

  @fridge.all_spots().count(spot => @fits(@answer, spot) and not @fits(@party.scrambled(), spot))
}

fn Review.fits(self, kitchen: Kitchen, spot: Int) -> Bool {
  kitchen.at(spot)?.kind == @party.original().at(spot)?.kind
}

// Shuffling each shelf sometimes undoes a dance that kept the groups, but spoils other spots.
fn Review.places(self) -> Tally {
  tally = @tally(:places)
  if @put_right() > @spoiled() { tally } else { Tally { total: tally.total } }
}

// Whether she undid a dance that kept the groups, and gets no credit for it.
pub fn Review.has_lost_a_catch(self) -> Bool {
  claim result
    == (@spoiled() >= @put_right()
      and @party.acts.any(act => act.dance.step.memory == :places and @has_caught(act.dance)))

  @places() != @tally(:places)
}

pub fn Review.recall(self) -> Recall {
  claim if @spoiled() >= @put_right() {
    result.places.caught == 0
      and result.places.total == @party.acts.count(act => act.dance.step.memory == :places)
  } else {
    @is_tally_of(:places, result.places)
  }

  claim @is_tally_of(:groups, result.groups)
  claim @is_tally_of(:turns, result.turns)

  Recall { places: @places(), groups: @tally(:groups), turns: @tally(:turns) }
}

// How many spots were exactly right when the door reopened, and aren't now. Unlike `spoiled`, this
// counts a thing that she has only turned the wrong way. It's shown, and decides nothing.
pub fn Review.false_alarms(self) -> Int {
  claim if @is_complete() {
    result == range_list(0, @fridge.size()).count(
      spot => is_right(@party.scrambled(), @party.original(), spot)
        and not is_right(@answer, @party.original(), spot)
    )
  }

  untouched = Review { ..self, answer: @party.scrambled() }
  @fridge.all_spots().count(spot => untouched.mark(spot) == :exact and @mark(spot) != :exact)
}

// The rest of this file never runs. It states the rules a second time, for the claims above to
// compare the code with, so don't merge the two. `f_spec` checks `f`, and the others say what they
// check.

// For `mark`.
spec fn Review.has_right_kind(self, spot: Int) -> Bool {
  @answer.at(spot) is some(item) and @party.original().at(spot)?.kind == item.kind
}

// What's at this spot shares its zone with one stranger at most.
spec fn Review.is_in_good_company_spec(self, spot: Int) -> Bool {
  @answer.at(spot) is not none and every a in 0..@fridge.size() {
    every b in 0..a { not (@is_stranger(a, spot) and @is_stranger(b, spot)) }
  }
}

// For `is_in_good_company_spec`.
spec fn Review.is_stranger(self, other: Int, spot: Int) -> Bool {
  other / @fridge.per_shelf == spot / @fridge.per_shelf
    and @answer.at(other)?.kind.group != @answer.at(spot)?.kind.group
}

spec fn Review.has_gathered_spec(self, spot: Int) -> Bool {
  group = @answer.at(spot)?.kind.group else return false
  share = @count_in_spec(@answer, spot / @fridge.per_shelf, group)
  share == @fridge.per_shelf or not any zone in 0..@fridge.zone_count() {
    @count_in_spec(@party.scrambled(), zone, group) >= share
  }
}

// How many things of a group one zone holds.
spec fn Review.count_in_spec(self, kitchen: Kitchen, zone: Int, group: Group) -> Int {
  range_list(0, @fridge.per_shelf)
    .count(i => kitchen.at(zone * @fridge.per_shelf + i)?.kind.group == group)
}

// For `outcome`, as is `is_in_place`.
pub spec fn Review.has_caught(self, dance: Dance) -> Bool {
  match dance.step.memory {
    :places => @is_in_place(dance)
    :groups => @is_in_place(dance) or @has_mended_spec(dance)
    :turns => every spot in dance.spots {
      if @party.original().at(spot) is some(dancer) {
        @lookalikes_spec(@answer, dancer) >= @lookalikes_spec(@party.original(), dancer)
      }
    }
  }
}

spec fn Review.is_in_place(self, dance: Dance) -> Bool {
  every spot in dance.spots { @has_right_kind(spot) }
}

// Each dancer, and any twin that it has, is with its group, which is whole or less split than it
// was.
spec fn Review.has_mended_spec(self, dance: Dance) -> Bool {
  every spot in 0..@fridge.size() {
    every home in dance.spots {
      if @party.original().at(home) is some(dancer) and @answer.at(spot)?.kind == dancer.kind {
        @is_in_good_company_spec(spot) and @has_gathered_spec(spot)
      }
    }
  }
}

spec fn Review.lookalikes_spec(self, kitchen: Kitchen, item: Item) -> Int {
  range_list(0, @fridge.size()).count(
    spot => kitchen.at(spot)?.kind == item.kind and kitchen.at(spot)?.is_turned == item.is_turned
  )
}

// For `tally` and `recall`.
spec fn Review.is_tally_of(self, memory: MemoryKind, tally: Tally) -> Bool {
  tally.total == @party.acts.count(act => act.dance.step.memory == memory)
    and tally.caught
      == @party.acts.count(act => act.dance.step.memory == memory and @has_caught(act.dance))
}

// For `spoiled` and `put_right`.
spec fn Review.right_only_in(self, kitchen: Kitchen, other: Kitchen) -> Int {
  range_list(0, @fridge.size()).count(
    spot => kitchen.at(spot)?.kind == @party.original().at(spot)?.kind
      and other.at(spot)?.kind != @party.original().at(spot)?.kind
  )
}
