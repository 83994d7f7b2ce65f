const milk = Item { id: 0, kind: :milk }
const jam = Item { id: 1, kind: :jam }

test "two items trade places in three moves, by way of the counter" {
  var kitchen = Kitchen([milk, jam])
  for move in [Move.carry(0, 2), :carry(1, 0), :carry(2, 1)] {
    expect kitchen.is_tidy() == (move == :carry(0, 2))
    kitchen = kitchen.after(move) else panic("the move was refused")
  }

  expect kitchen == Kitchen([jam, milk])
}

test "the counter holds three things, and a fourth has nowhere to go" {
  items = List.filled_by(4, id => Item { id, kind: :jam })
  crowded = Kitchen(items).through([:carry(0, 4), :carry(1, 5), :carry(2, 6)])[3]
  expect crowded.spots == [none, none, none, items[3], items[0], items[1], items[2]]
  expect crowded.after(:carry(3, 7)) is none
}

test "an item can only be carried to an empty spot that exists" {
  kitchen = Kitchen([milk, jam])
  for move in [Move.carry(0, 1), :carry(0, 0), :carry(2, 3), :carry(0, 5), :carry(-1, 2)] {
    expect kitchen.after(move) is none
  }
}

test "the milk can be turned around, but a jar or an empty spot can't" {
  kitchen = Kitchen([milk, jam])
  expect kitchen.after(:turn(0)) == Kitchen([Item { ..milk, is_turned: true }, jam])
  expect kitchen.after(:turn(1)) is none
  expect kitchen.after(:turn(2)) is none
}
