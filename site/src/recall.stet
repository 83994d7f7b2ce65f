// How much of each kind of change she caught, which is what the record saves.
//
// A dance that breaks the groups can be undone by anyone who knows that the sauces belong together.
// One that keeps them can only be undone by remembering places. So the two are counted apart.
import json { Json }

pub data Tally { caught: Size = 0, total: Size = 0 } where caught <= total
Tally is Json

fn Tally.plus(self, other: Tally) -> Tally {
  Tally { caught: @caught + other.caught, total: @total + other.total }
}

fn Tally.is_mostly_caught(self) -> Bool { @caught > @total / 2 }

pub data Recall { places: Tally = Tally {}, groups: Tally = Tally {}, facings: Tally = Tally {} }
Recall is Json

pub fn Recall.plus(self, other: Recall) -> Recall {
  Recall {
    places: @places.plus(other.places),
    groups: @groups.plus(other.groups),
    facings: @facings.plus(other.facings),
  }
}

pub type Reading = places_and_groups | groups_only | places_only | neither

pub fn Recall.reading(self) -> Reading {
  claim (result is :places_and_groups | :places_only) == (2 * @places.caught > @places.total)
  claim (result is :places_and_groups | :groups_only) == (2 * @groups.caught > @groups.total)

  match (@places.is_mostly_caught(), @groups.is_mostly_caught()) {
    (true, true) => :places_and_groups
    (false, true) => :groups_only
    (true, false) => :places_only
    (false, false) => :neither
  }
}
