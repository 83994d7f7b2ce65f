// How the page names things and places.
import ./fridges { Fridge }
import ./groceries { Item }
import ./recall { Mark }

pub fn place_name(fridge: Fridge, spot: Int) -> Text {
  match fridge.place_of(spot) {
    :shelf(row, column) => "shelf {row + 1}, spot {column + 1}"
    :rack(row, _) if fridge.per_rack == 1 => "door rack {row + 1}"
    :rack(row, column) => "door rack {row + 1}, spot {column + 1}"
    :counter(column) => "counter spot {column + 1}"
  }
}

pub fn item_name(held: Item?) -> Text {
  item = held else return "empty"
  if not item.kind.is_lopsided { return item.kind.label }
  "{item.kind.label}, facing {facing(item)}"
}

// Every lopsided picture is drawn facing left.
pub fn facing(item: Item) -> Str {
  if item.is_turned { "right" } else { "left" }
}

pub table mark_name(mark: Mark) -> Str {
  :exact => "exactly right"
  :backward => "in the right spot, facing the wrong way"
  :nearby => "with the right group, in the wrong spot"
  :astray => "in the wrong company"
}
