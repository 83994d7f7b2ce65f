test "catching just half of the dances isn't enough" {
  half = Recall { places: Tally { caught: 1, total: 2 }, groups: Tally { caught: 2, total: 3 } }
  expect half.reading() == :groups_only
}
