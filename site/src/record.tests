test "a visit starts on the first of the nights with the fewest stars" {
  var record = Record {}
  expect record.next_night() == :monday
  for night in Night.all {
    stars: Stars = if night is :thursday | :saturday { 1 } else { 2 }
    _ = record.add(Ticket { occasion: :night(night), seed: 1 }, stars, Recall {})
  }

  expect record.next_night() == :thursday
}

test "tallies add up over different parties, and survive being saved" {
  var record = Record {}
  recall = Recall { places: Tally { caught: 1, total: 2 }, groups: Tally { caught: 3, total: 3 } }
  for seed in [u32(1), 2, 1] {
    _ = record.add(Ticket { occasion: :night(:friday), seed }, 1, recall)
  }

  expect record.recall.places == Tally { caught: 2, total: 4 }
  expect record.recall.groups == Tally { caught: 6, total: 6 }
  expect record.stars_on(:friday) == 1 and record.stars_on(:monday) == 0
  expect json.decode<Record>(json.encode(record)) == record
}
