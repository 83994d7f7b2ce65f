fn weakest_of(places: (Size, Size), groups: (Size, Size), turns: (Size, Size)) -> MemoryKind {
  weakest(Recall {
    places: Tally { caught: places.0, total: places.1 },
    groups: Tally { caught: groups.0, total: groups.1 },
    turns: Tally { caught: turns.0, total: turns.1 },
  })
}

test "the weakest bar has the smallest share, and not the fewest catches or the most misses" {
  expect weakest_of((1, 1), (20, 30), (3, 5)) == :turns
  expect weakest_of((20, 30), (3, 5), (1, 1)) == :groups
  expect weakest_of((3, 5), (1, 1), (20, 30)) == :places
  expect weakest_of((20, 59), (19, 57), (1, 1)) == :groups
}

test "ties go to places, and then to groups" {
  expect weakest_of((2, 6), (1, 3), (3, 9)) == :places
  expect weakest_of((1, 2), (1, 1), (2, 4)) == :places
  expect weakest_of((1, 1), (0, 1), (0, 5)) == :groups
}

test "a bar with nothing to catch is passed over" {
  expect weakest_of((1, 1), (1, 1), (0, 0)) == :places
  expect weakest_of((0, 0), (1, 1), (1, 1)) == :groups
  expect weakest_of((0, 0), (0, 0), (1, 1)) == :turns
  expect weakest(bars([])) == :places
}
