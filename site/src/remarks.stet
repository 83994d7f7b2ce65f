// Everything that the note says while she tidies.
import ./fridges { Fridge }
import ./groceries { Item }
import ./kitchen { Kitchen }
import ./words { facing, label_at, place_name }

pub const instructions = "Drag a thing to any spot, and what's there goes to the counter. Or tap it, then a gap. Each carry or turn is a move."
pub const nothing_there = "That spot is empty. Pick something up first."
pub const counter_full = "That spot's taken, and the counter is full. Put something from the counter in an empty spot first."
pub const taken_back = "You took that move back."
pub const counter_not_clear = "Everything on the counter has to go back in first."

// How she came to hold something. It's `instead` if she chose its spot for another thing.
pub type Grip = tapped | instead | dragged

// Unlike something that's been tapped, something that's dragged can go to a taken spot.
pub fn picked_up(item: Item, grip: Grip) -> Text {
  name = item.kind.label
  match grip {
    :tapped if item.kind.is_lopsided =>
      "You have the {name}. Choose an empty spot, or turn it around."
    :tapped => "You have the {name}. Choose an empty spot."
    :instead =>
      "That spot's taken, so now you have the {name}. To swap two things, rest one on the counter."
    :dragged => "You have the {name}. Drop it on an empty spot, or on a taken one if the counter has room for what's there."
  }
}

pub fn carried(after: Kitchen, fridge: Fridge, to: Int) -> Text {
  "The {label_at(after, to)} is now on {place_name(fridge, to)}."
}

// Says where two things are, once the one at `to` has sent the other down to `resting`.
pub fn displaced(after: Kitchen, fridge: Fridge, to: Int, resting: Int) -> Text {
  (hers, ousted) = (label_at(after, to), label_at(after, resting))
  other = if ousted == hers { "other " } else { "" }
  "The {hers} is now on {place_name(fridge, to)}, and the {other}{ousted} is on {place_name(fridge, resting)}."
}

pub fn turned(after: Item) -> Text { "The {after.kind.label} now faces {facing(after)}." }

pub fn no_need_to_turn(item: Item) -> Text {
  "There's no need to turn the {item.kind.label}. It looks the same from both sides."
}
