// How the page names things and places.
import ./fridges { Fridge }
import ./groceries { Item }

pub fn place_name(fridge: Fridge, spot: Int) -> Text {
  match fridge.place_of(spot) {
    :shelf(row, column) => "shelf {row + 1}, spot {column + 1}"
    :rack(row, _) if fridge.per_rack == 1 => "door rack {row + 1}"
    :rack(row, column) => "door rack {row + 1}, spot {column + 1}"
    :counter(column) => "counter spot {column + 1}"
  }
}

pub fn item_name(held: Item?) -> Text {
  item = held else return "empty"
  if not item.kind.is_lopsided { return item.kind.label }
  "{item.kind.label}, facing {facing(item)}"
}

// Every lopsided picture is drawn facing left.
pub fn facing(item: Item) -> Str {
  if item.is_turned { "right" } else { "left" }
}
