import ./encores { Encore }
import ./groceries { Group, Kind }
import ./kitchen { Kitchen }
import ./links { Ticket }
import ./nights { Night }
import ./recall { MemoryKind, Tally }
import ./rule_helpers { example_party, kinds_in }

expect Night.all.map(night => Ticket { occasion: :night(night), seed: 1 }.party().par())
  == [7, 8, 11, 12, 15, 17, 21]

// Links have been shared and parties recorded, so a ticket has to go on meaning what it did.
test "a ticket deals the party that it always has" {
  party = Ticket { occasion: :night(:sunday), seed: 1 }.party()
  expect party.scrambled().spots
      .filter_map(held => held?.kind.name)
      .chunks(8)
      .map(it => it.join(" "))
    == [
      "lemonade beets soy jam noodles fish flan cake",
      "melon eggplant melon carrot yogurt cheese milk butter",
      "water soy mayo ketchup soda honey olives juice",
    ]
  expect party.acts.map(act => act.dance.spots)
    == [[5], [14], [12, 8, 13, 9, 15, 11, 14, 10], [22, 0], [21, 2, 16], [19, 18]]
}

fn describe(party: Party) -> Text {
  items =
    party.original().spots.filter_map(held => held.map(item => "{item.kind.name}{item.is_turned}"))
  dances = party.acts.map(act => act.dance.step.name + act.dance.spots.map(it => "{it}").join(","))
  (items + dances).join(" ")
}

// A checksum of the fridges and dances of 300 deals.
fn fingerprint(occasion: Occasion) -> Int {
  var sum = 0
  for number in 0..300 {
    party = Ticket { occasion, seed: u32(number * 7919) }.party()
    for byte in describe(party).bytes { sum = (sum * 31 + byte) % 1_000_000_007 }
  }

  sum
}

test "every night deals the parties that it always has" {
  set_time_limit(2m)
  expect Night.all.map(night => fingerprint(:night(night)))
    == [401319343, 849929281, 25476515, 220077705, 790196832, 471013441, 692265041]
}

test "every encore deals the parties that it always has" {
  set_time_limit(2m)
  sums = List.filled_by(8, i => MemoryKind.all.sum(aim => fingerprint(:encore(Encore {
    level: i + 1,
    aim,
  }))))

  expect sums == [
    1411052058, 1469790719, 219455973, 2464843596, 1826142324, 1392066796, 1862316647, 2002026670,
  ]
}

// The check in `deal` would hide a slip in the choreography, or deal forever. So this goes
// around it.
test "every party that's thrown is tight, and nearly every throw gives one" {
  set_time_limit(2m)
  night = Night.all[each(0..7)]
  var rng = random.new(2027), thrown = 0
  for _ in 0..300 {
    party = throw_party(:night(night), edit rng) else continue
    expect is_tight(party) and gives_nothing_away(night.fridge, party)
    thrown += 1
  }

  expect thrown >= 270
}

test "every encore that's thrown is tight, and one throw in five at least can be dealt" {
  set_time_limit(2m)
  encore = Encore { level: each(1..9), aim: MemoryKind.all[each(0..3)] }
  var rng = random.new(2027), dealt = 0
  for _ in 0..300 {
    party = throw_party(:encore(encore), edit rng) else continue
    expect is_tight(party)
    if gives_nothing_away(encore.fridge(), party) { dealt += 1 }
  }

  expect dealt >= 60
}

test "two swaps between the same shelves give themselves away, by moving most of each group" {
  var party = Party(example_party().original())
  party.dance(Dance { step: :hop, spots: [3, 6] })
  expect gives_nothing_away(:compact, party)
  party.dance(Dance { step: :hop, spots: [4, 7] })
  expect not gives_nothing_away(:compact, party)
}

test "an encore whose first throw gave itself away is thrown again" {
  party = (Ticket.parse("encore-2-groups-127") else panic("it's a code")).party()
  untouched = Review { fridge: :compact, party, answer: party.scrambled() }
  expect untouched.recall().groups == Tally { caught: 0, total: 3 }
}

fn groups_in(kitchen: Kitchen, fridge: Fridge, zone: Int) -> List<Group> {
  fridge.spots_in(zone).filter_map(spot => kitchen.at(spot)?.kind.group)
}

test "each dance, by itself, keeps or breaks the groups as it says" (ticket: Ticket) {
  (fridge, party) = (ticket.occasion.fridge(), ticket.party())
  for act in party.acts {
    var alone = Party(party.original())
    alone.dance(act.dance)
    is_mixed = any zone in 0..fridge.zone_count() {
      Set.of(groups_in(alone.scrambled(), fridge, zone)).size > 1
    }

    expect is_mixed == (act.dance.step.memory == :groups)
  }

  expect party.acts.any(act => act.dance.step.memory == :places)
  expect party.acts.any(act => act.dance.step.memory == :groups)
}

test "every change can be seen, and nothing is moved by two dances" (ticket: Ticket) {
  party = ticket.party()
  (turns, rings) = (party.acts.filter(is_turn), party.acts.filter(act => not is_turn(act)))
  (before, after) = (kinds_in(party.original()), kinds_in(party.scrambled()))
  changed = List.filled_by(before.size, spot => spot).filter(spot => before[spot] != after[spot])
  expect rings.flat_map(act => act.dance.spots).sorted() == changed

  turned = party.scrambled().spots.filter(held => not party.original().spots.has(held))
  expect turned.size == turns.size
}

fn is_turn(act: party.Act) -> Bool { act.dance.step == :pirouette }

// A plain search, which knows nothing of dances. It gives up on a branch only when there are more
// spots to fill than carries left, and it treats the counter's free spots as all alike.
fn can_sort(
  now: List<Kind?>,
  goal: [Kind?],
  carries: Int,
  edit seen: Set<(List<Kind?>, Int)>,
) -> Bool {
  spots = List.filled_by(now.size, spot => spot)
  wrong = spots.count(spot => goal[spot] is not none and now[spot] != goal[spot])
  if wrong > carries or seen.has((now, carries)) { return false }
  if wrong == 0 { return true }
  seen.add((now, carries))

  free = spots.filter(spot => now[spot] is none)
  counter = free.first_where(spot => goal[spot] is none)
  for to in free.filter(spot => goal[spot] is not none or spot == counter) {
    for from in spots.filter(spot => now[spot] is not none) {
      var next = copy now
      next.swap(from, to)
      if can_sort(next, goal, carries - 1, edit seen) { return true }
    }
  }

  false
}

test "no shorter way back exists" {
  set_time_limit(2m)
  expect_no_shorter_way(Ticket { occasion: :night(Night.all[each(0..7)]), seed: u32(each(0..3)) })
}

// The search takes too long for the higher levels.
test "no shorter way back exists from an encore of the first three levels" {
  set_time_limit(2m)
  encore = Encore { level: each(1..4), aim: MemoryKind.all[each(0..3)] }
  expect_no_shorter_way(Ticket { occasion: :encore(encore), seed: 0 })
}

fn expect_no_shorter_way(ticket: Ticket) {
  party = ticket.party()
  (now, goal) = (kinds_in(party.scrambled()), kinds_in(party.original()))
  carries = party.par() - party.acts.count(is_turn)
  var seen = Set<(List<Kind?>, Int)>()
  expect not can_sort(now, goal, carries - 1, edit seen)
  expect can_sort(now, goal, carries, edit seen)
}
