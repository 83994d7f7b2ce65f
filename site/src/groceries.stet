// Everything that a fridge can hold, and the natural groups that it falls into.

pub table Group | label: Str {
  dairy         | "dairy"
  produce       | "fruit and veg"
  leftovers     | "leftovers"
  jars          | "jars"
  sauces        | "sauces"
  drinks        | "drinks"
}

// Only a lopsided thing can be turned around, since nobody could see that a jar had been. The first
// kind of each group is its staple, which is stocked whenever the group is.
pub table Kind | label: Str     | group: Group | is_lopsided: Bool {
  milk         | "milk"         | :dairy       | true
  cheese       | "cheese"       | :dairy       | true
  butter       | "butter"       | :dairy       | false
  yogurt       | "yogurt"       | :dairy       | false
  eggs         | "egg box"      | :dairy       | false
  carrot       | "carrot"       | :produce     | true
  eggplant     | "eggplant"     | :produce     | true
  broccoli     | "broccoli"     | :produce     | false
  apple        | "apple"        | :produce     | false
  melon        | "watermelon"   | :produce     | false
  fish         | "fish"         | :leftovers   | true
  cake         | "cake"         | :leftovers   | true
  chicken      | "chicken"      | :leftovers   | true
  noodles      | "noodle box"   | :leftovers   | false
  flan         | "flan"         | :leftovers   | false
  jam          | "jam"          | :jars        | false
  pickles      | "pickle jar"   | :jars        | false
  honey        | "honey"        | :jars        | false
  olives       | "olive jar"    | :jars        | false
  beets        | "beet jar"     | :jars        | false
  ketchup      | "ketchup"      | :sauces      | false
  mustard      | "mustard"      | :sauces      | false
  mayo         | "mayo"         | :sauces      | false
  soy          | "soy sauce"    | :sauces      | false
  chili        | "chili sauce"  | :sauces      | false
  lemonade     | "lemonade"     | :drinks      | true
  juice        | "orange juice" | :drinks      | false
  soda         | "soda"         | :drinks      | false
  water        | "water"        | :drinks      | false
  fizz         | "champagne"    | :drinks      | false
}

pub fn Group.kinds(self) -> List<Kind> { Kind.all.filter(kind => kind.group == self) }

// The id only lets the page follow an item as it moves. Nothing is ever judged by it.
pub data Item { key id: Int, kind: Kind, is_turned: Bool = false }

pub fn Item.looks_like(self, other: Item) -> Bool {
  @kind == other.kind and @is_turned == other.is_turned
}

pub fn Item.turned(self) -> Item { Item { ..self, is_turned: not @is_turned } }
