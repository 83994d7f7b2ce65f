// The three kinds of memory, and how much she has caught with each.
import json { Json }

// Each dance tries one of these, each has a bar, and an encore is aimed at one. They're counted
// apart, since anyone who knows that the sauces belong together can undo a dance that breaks the
// groups, while one that keeps them takes remembering places.
//
// Links and saved records hold these names, and an encore's deal depends on their order.
pub type MemoryKind =
  | places  // For dances that keep the groups whole.
  | groups  // For dances that break them.
  | turns   // For things that turn around.

MemoryKind is Json

pub data Tally { caught: Size = 0, total: Size = 0 } where caught <= total
Tally is Json

fn Tally.plus(self, other: Tally) -> Tally {
  Tally { caught: @caught + other.caught, total: @total + other.total }
}

fn Tally.is_mostly_caught(self) -> Bool { @caught > @total / 2 }

// A tally for each kind of memory, under its name.
pub data Recall { places: Tally = Tally {}, groups: Tally = Tally {}, turns: Tally = Tally {} }

// Saved records have always called the third one "facings".
Recall is Json { turns as "facings" }

pub fn Recall.bar(self, memory: MemoryKind) -> Tally {
  match memory {
    :places => @places
    :groups => @groups
    :turns => @turns
  }
}

pub fn Recall.plus(self, other: Recall) -> Recall {
  Recall {
    places: @places.plus(other.places),
    groups: @groups.plus(other.groups),
    turns: @turns.plus(other.turns),
  }
}

pub type Reading = places_and_groups | groups_only | places_only | neither

pub fn Recall.reading(self) -> Reading {
  claim (result is :places_and_groups | :places_only) == (2 * @places.caught > @places.total)
  claim (result is :places_and_groups | :groups_only) == (2 * @groups.caught > @groups.total)

  match (@places.is_mostly_caught(), @groups.is_mostly_caught()) {
    (true, true) => :places_and_groups
    (false, true) => :groups_only
    (true, false) => :places_only
    (false, false) => :neither
  }
}
