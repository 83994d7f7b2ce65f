// The week's seven nights, and the dances of each.
import json { Json }
import ./fridges { Fridge }
import ./party { Step }

pub table Night | label: Str  | title: Str                | fridge: Fridge {
  monday        | "Monday"    | "A quiet get-together"    | :compact
  tuesday       | "Tuesday"   | "Strictly ballroom"       | :compact
  wednesday     | "Wednesday" | "Somebody starts a conga" | :wide
  thursday      | "Thursday"  | "The barn dance"          | :wide
  friday        | "Friday"    | "Disco on ice"            | :tall
  saturday      | "Saturday"  | "Fridge night fever"      | :tall
  sunday        | "Sunday"    | "The grand ball"          | :grand
}

Night is Json

// Each night has dances that keep the groups and dances that break them, so that the two kinds of
// memory can always be compared.
pub table program(night: Night) -> List<Step> {
  :monday    => [:pirouette, :gatecrash, :tango]
  :tuesday   => [:pirouette, :hop, :waltz]
  :wednesday => [:pirouette, :conga, :tango, :tango]
  :thursday  => [:line_dance, :gatecrash]
  :friday    => [:pirouette, :pirouette, :gatecrash, :hop, :waltz, :tango]
  :saturday  => [:pirouette, :line_dance, :conga, :tango]
  :sunday    => [:pirouette, :pirouette, :line_dance, :gatecrash, :conga, :tango]
}

pub fn Night.next(self) -> Night? { Night.all.get(Int(self) + 1) }
