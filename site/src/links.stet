// The code that names a party, in a link and in what's saved.
import ./dealing { deal }
import ./encores { Encore, Level }
import ./nights { Night }
import ./occasions { Occasion }
import ./party { Party }
import ./recall { MemoryKind }

// The same occasion and seed always give the same party, so this is all that a link has to hold.
pub data Ticket { occasion: Occasion, seed: u32 }

pub fn Ticket.party(self) -> Party { deal(@occasion, @seed) }

pub fn Ticket.code(self) -> Text {
  match @occasion {
    :night(night) => "{night.name}-{@seed}"
    :encore(encore) => "encore-{encore.level}-{encore.aim.name}-{@seed}"
  }
}

pub fn Ticket.parse(code: Str) -> Ticket? {
  (name, some(rest)) = code.cut('-') else return none
  if name == "encore" { return parse_encore(rest) }
  Ticket { occasion: :night(try Night.from_name(name)), seed: try u32.of(try rest.to_int()) }
}

fn parse_encore(code: Str) -> Ticket? {
  (level, some(rest)) = code.cut('-') else return none
  (aim, some(seed)) = rest.cut('-') else return none
  encore = Encore { level: try Level.of(try level.to_int()), aim: try MemoryKind.from_name(aim) }
  Ticket { occasion: :encore(encore), seed: try u32.of(try seed.to_int()) }
}

// A link opens the party that was shared, and the record never takes one party for another.
pub proof fn a_code_names_one_ticket(ticket: Ticket, other: Ticket) {
  claim Ticket.parse(ticket.code()) == ticket
  claim if other.code() == ticket.code() { other == ticket }
}
