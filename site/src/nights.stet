// The week's seven nights, and how a number becomes the party of a night or an encore.
import json { Json }
import random { Rng }
import ./attempt { is_restored }
import ./encores { Aim, Encore, Level }
import ./fewest { has_no_shortcut, is_tight }
import ./fridges { Fridge }
import ./party { Dance, Party, Step }
import ./recall { gives_nothing_away }

pub table Night | label: Str  | title: Str                | fridge: Fridge {
  monday        | "Monday"    | "A quiet get-together"    | :compact
  tuesday       | "Tuesday"   | "Strictly ballroom"       | :compact
  wednesday     | "Wednesday" | "Somebody starts a conga" | :wide
  thursday      | "Thursday"  | "The barn dance"          | :wide
  friday        | "Friday"    | "Disco on ice"            | :tall
  saturday      | "Saturday"  | "Fridge night fever"      | :tall
  sunday        | "Sunday"    | "The grand ball"          | :grand
}

Night is Json

// Each night has dances that keep the groups and dances that break them, so that the two kinds of
// memory can always be compared.
table program(night: Night) -> List<Step> {
  :monday    => [:pirouette, :gatecrash, :tango]
  :tuesday   => [:pirouette, :hop, :waltz]
  :wednesday => [:pirouette, :conga, :tango, :tango]
  :thursday  => [:line_dance, :gatecrash]
  :friday    => [:pirouette, :pirouette, :gatecrash, :hop, :waltz, :tango]
  :saturday  => [:pirouette, :line_dance, :conga, :tango]
  :sunday    => [:pirouette, :pirouette, :line_dance, :gatecrash, :conga, :tango]
}

pub fn Night.next(self) -> Night? { Night.all.get(Int(self) + 1) }

pub type Occasion = night(Night) | encore(Encore)
Occasion is Json

pub fn Occasion.fridge(self) -> Fridge {
  match self {
    :night(night) => night.fridge
    :encore(encore) => encore.fridge()
  }
}

fn Occasion.program(self, edit rng: Rng) -> List<Step> {
  claim @calls_for(result)

  match self {
    :night(night) => program(night)
    :encore(encore) => encore.program(edit rng)
  }
}

pub spec fn Occasion.calls_for(self, steps: [Step]) -> Bool {
  match self {
    :night(night) => steps == program(night)
    :encore(encore) => encore.calls_for(steps)
  }
}

// Each occasion has its own random numbers, so that two with the same seed aren't stocked alike.
fn Occasion.stream(self) -> Int {
  match self {
    :night(night) => Int(night)
    :encore(encore) => 10 * encore.level + Int(encore.aim)
  }
}

// The same occasion and seed always give the same party, so this is all that a link has to hold.
pub data Ticket { occasion: Occasion, seed: u32 }

pub fn Ticket.code(self) -> Text {
  match @occasion {
    :night(night) => "{night.name}-{@seed}"
    :encore(encore) => "encore-{encore.level}-{encore.aim.name}-{@seed}"
  }
}

pub fn Ticket.parse(code: Str) -> Ticket? {
  (name, some(rest)) = code.cut('-') else return none
  if name == "encore" { return parse_encore(rest) }
  Ticket { occasion: :night(try Night.from_name(name)), seed: try u32.of(try rest.to_int()) }
}

fn parse_encore(code: Str) -> Ticket? {
  (level, some(rest)) = code.cut('-') else return none
  (aim, some(seed)) = rest.cut('-') else return none
  encore = Encore { level: try Level.of(try level.to_int()), aim: try Aim.from_name(aim) }
  Ticket { occasion: :encore(encore), seed: try u32.of(try seed.to_int()) }
}

// A link opens the party that was shared, and the record never takes one party for another.
pub proof fn a_code_names_one_ticket(ticket: Ticket, other: Ticket) {
  claim Ticket.parse(ticket.code()) == ticket
  claim if other.code() == ticket.code() { other == ticket }
}

// The dances are chosen so that every party is tight. If a slip there made one that wasn't, it
// would be thrown again, and never reach the player. So is an encore whose dances move most of a
// group to one shelf, where it would look together before anyone had touched it.
pub fn Ticket.party(self) -> Party {
  claim result.original().fridge_size() == @occasion.fridge().size()
  claim @occasion.calls_for(result.acts.map(act => act.dance.step))
  claim result.tries_both_memories()
  claim not is_restored(result.scrambled(), result.original())
  claim has_no_shortcut(result)
  claim result.has_moved_something()
  claim gives_nothing_away(@occasion.fridge(), result)

  var rng = random.stream(@seed, @occasion.stream())
  loop {
    party = throw_party(@occasion, edit rng) else continue
    if is_tight(party) and gives_nothing_away(@occasion.fridge(), party) { return party }
  }
}

// Returns none if the earlier dances happen to leave too few dancers for a later one.
fn throw_party(occasion: Occasion, edit rng: Rng) -> Party? {
  claim if result is some(thrown) {
    thrown.original().fridge_size() == occasion.fridge().size()
      and occasion.calls_for(thrown.acts.map(act => act.dance.step))
  }

  (fridge, steps) = (occasion.fridge(), occasion.program(edit rng))
  var party = Party(fridge.stock(edit rng))
  for step in steps {
    spots = try choose_spots(step, fridge, party, edit rng)

    // allow(slow-guard): A dance has eight spots at most.
    party.dance(Dance { step, spots })
  }

  party
}

fn choose_spots(step: Step, fridge: Fridge, party: Party, edit rng: Rng) -> List<Int>? {
  var floor = List<List<Int>>()
  for zone in 0..fridge.zone_count() {
    floor.push(fresh_dancers(fridge.spots_in(zone), party, edit rng))
  }

  (shelves, door) = (floor[..fridge.shelves], floor[fridge.shelves..])
  match step {
    :tango => from_one_zone(floor, 2, edit rng)
    :waltz => from_one_zone(floor, 3, edit rng)
    :line_dance => two_whole_shelves(fridge, edit rng)
    :hop => one_from_each(shelves, 2, edit rng)
    :gatecrash => (try one_from_each(door, 1, edit rng)) + (try one_from_each(shelves, 1, edit rng))
    :conga => one_from_each(floor, 3, edit rng)
    :pirouette => [try rng.choice(unturned(party))]
  }
}

// One spot for each kind that hasn't left its place, in a random order. If both of two twins
// danced, they might swap unseen, or open a shortcut that beat the stated number of moves.
fn fresh_dancers(spots: [Int], party: Party, edit rng: Rng) -> List<Int> {
  original = party.original()
  rings = party.acts.filter(act => act.dance.step != :pirouette)
  var taken = rings.flat_map(act => act.dance.spots).map(spot => original.at(spot)?.kind)
  var fresh = List<Int>()
  for spot in shuffled(spots, edit rng) {
    kind = original.at(spot)?.kind
    if not taken.has(kind) {
      taken.push(kind)
      fresh.push(spot)
    }
  }

  fresh
}

fn from_one_zone(zones: [List<Int>], count: Size, edit rng: Rng) -> List<Int>? {
  zone = try rng.choice(zones.filter(dancers => dancers.size >= count))
  zone[..count].list()
}

fn one_from_each(zones: [List<Int>], count: Size, edit rng: Rng) -> List<Int>? {
  firsts = zones.filter_map(dancers => dancers.first())
  if firsts.size < count { none } else { rng.sample(firsts, count) }
}

// The ring zigzags between the shelves, so each group arrives whole but in a new order. It needs
// both shelves to itself, so a program has it before any other dance that moves things.
fn two_whole_shelves(fridge: Fridge, edit rng: Rng) -> List<Int> {
  shelves = rng.sample(List.filled_by(fridge.shelves, shelf => shelf), 2)
  first = shuffled(fridge.spots_in(shelves[0]), edit rng)
  second = shuffled(fridge.spots_in(shelves[1]), edit rng)
  List.filled_by(2 * first.size, i => if i % 2 == 0 { first[i / 2] } else { second[i / 2] })
}

// The spots of what could still turn around. A program has its pirouettes before anything has
// moved.
fn unturned(party: Party) -> List<Int> {
  original = party.original()
  List
    .filled_by(original.fridge_size(), spot => spot)
    .filter(
      spot => original.allows(:turn(spot)) and original.at(spot) == party.scrambled().at(spot)
    )
}

fn shuffled(spots: [Int], edit rng: Rng) -> List<Int> {
  var order = spots.list()
  rng.shuffle(edit order)
  order
}
