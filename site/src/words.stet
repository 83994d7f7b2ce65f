// How the page names things and places.
import ./encores { Encore }
import ./fridges { Fridge }
import ./groceries { Item }
import ./judging { Mark, Review }
import ./kitchen { Kitchen, Move }
import ./occasions { Occasion }
import ./party { Dance }
import ./recall { MemoryKind }

pub fn billing(occasion: Occasion) -> Text {
  match occasion {
    :night(night) => "{night.label} · {night.title}"
    :encore(encore) => "Encore · {encore_title(encore)}"
  }
}

pub fn encore_title(encore: Encore) -> Text { "Level {encore.level}, aimed at {encore.aim.name}" }

pub fn occasion_name(occasion: Occasion) -> Text {
  match occasion {
    :night(night) => night.label
    :encore(encore) => "Level {encore.level} encore, {encore.aim.name}"
  }
}

pub table aim_meaning(aim: MemoryKind) -> Str {
  :places => "changes that keep the groups"
  :groups => "changes that break the groups"
  :turns  => "things that turn around"
}

pub fn place_name(fridge: Fridge, spot: Int) -> Text {
  match fridge.place_of(spot) {
    :shelf(row, column) => "shelf {row + 1}, spot {column + 1}"
    :rack(row, _) if fridge.per_rack == 1 => "door rack {row + 1}"
    :rack(row, column) => "door rack {row + 1}, spot {column + 1}"
    :counter(column) => "counter spot {column + 1}"
  }
}

pub fn item_name(held: Item?) -> Text {
  item = held else return "empty"
  if not item.kind.is_lopsided { return item.kind.label }
  "{item.kind.label}, facing {facing(item)}"
}

// Every lopsided picture is drawn facing left.
pub fn facing(item: Item) -> Str {
  if item.is_turned { "right" } else { "left" }
}

pub table mark_name(mark: Mark) -> Str {
  :exact    => "exactly right"
  :backward => "in the right spot, facing the wrong way"
  :nearby   => "with the right group, in the wrong spot"
  :astray   => "in the wrong company"
}

// Why a catch doesn't count, or none if they all do.
pub fn lost_catch(review: Review) -> Text? {
  if not review.has_lost_a_catch() { return none }
  "You spoiled {review.spoiled()} spots and put only {review.put_right()} right, so catching a change that kept the groups could be luck, and doesn't count."
}

pub fn dance_story(dance: Dance, original: Kitchen) -> Text {
  kinds = dance.spots.filter_map(spot => original.at(spot)?.kind)
  (names, groups) = (kinds.map(kind => kind.label), kinds.map(kind => kind.group.label))
  match dance.step {
    :pirouette => "The {names[0]} turned around."
    :tango => "The {names[0]} and the {names[1]} swapped, among the {groups[0]}."
    :waltz => "The {names[0]}, {names[1]} and {names[2]} changed places, among the {groups[0]}."
    :line_dance => "The {groups[0]} traded shelves with the {groups[1]}."
    :hop => "The {names[0]} and the {names[1]} traded shelves."
    :gatecrash => "The {names[0]} moved in from the door, and the {names[1]} moved out."
    :conga => "The {names[0]}, {names[1]} and {names[2]} all left their groups."
  }
}

pub fn move_story(move: Move, after: Kitchen, fridge: Fridge) -> Text {
  match move {
    :carry(_, to) => "Carry the {label_at(after, to)} to {place_name(fridge, to)}."
    :turn(spot) => "Turn the {label_at(after, spot)} around."
  }
}

pub fn label_at(kitchen: Kitchen, spot: Int) -> Text {
  kitchen.at(spot)?.kind.label else "empty spot"
}
