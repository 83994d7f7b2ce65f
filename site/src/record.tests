test "a visit starts on the first of the nights with the fewest stars" {
  var record = Record {}
  expect record.next_night() == :monday
  for night in Night.all {
    stars: Stars = if night is :thursday | :saturday { 1 } else { 2 }
    _ = record.add(Ticket { occasion: :night(night), seed: 1 }, stars, Recall {})
  }

  expect record.next_night() == :thursday
}

test "tallies add up over different parties, and survive being saved" {
  var record = Record {}
  recall = Recall { places: Tally { caught: 1, total: 2 }, groups: Tally { caught: 3, total: 3 } }
  for seed in [u32(1), 2, 1] {
    _ = record.add(Ticket { occasion: :night(:friday), seed }, 1, recall)
  }

  expect record.recall.places == Tally { caught: 2, total: 4 }
  expect record.recall.groups == Tally { caught: 6, total: 6 }
  expect record.stars_on(:friday) == 1 and record.stars_on(:monday) == 0
  expect json.decode<Record>(json.encode(record)) == record
}

fn encore(level: Level, seed: u32) -> Ticket {
  Ticket { occasion: :encore(Encore { level, aim: :turns }), seed }
}

test "an encore of her level moves her by its stars, within 1 to 8" {
  for (level, after) in [(1, [1, 1, 2, 2]), (3, [2, 3, 4, 4]), (8, [7, 8, 8, 8])] {
    for stars in 0..=3 {
      var record = Record { level }
      expect record.add(encore(level, 1), stars, Recall {}) and record.level == after[stars]
      expect record.best.is_empty()
    }
  }
}

test "a night, an encore of another level and a repeat leave her level alone" (stars: Stars) {
  var record = Record { level: 3, played: ["encore-3-turns-1"] }
  for ticket in [Ticket { occasion: :night(:sunday), seed: 1 }, encore(2, 1), encore(4, 1)] {
    expect record.add(ticket, stars, Recall {}) and record.level == 3
  }

  expect not record.add(encore(3, 1), stars, Recall {})
  expect record.level == 3 and record.lately.size == 3
}

test "Lately has her last ten parties, newest first, and survives being saved" {
  var record = Record {}
  for number in 1..=12 {
    ticket = if number % 2 == 0 {
      encore(number / 2, 1)
    } else {
      Ticket { occasion: :night(Night.all[number / 2]), seed: 1 }
    }

    _ = record.add(ticket, 1, Recall { groups: Tally { caught: 1, total: number } })
  }

  expect record.lately.map(entry => Int(entry.recall.groups.total))
    == [12, 11, 10, 9, 8, 7, 6, 5, 4, 3]
  expect record.lately[1].occasion == :night(:saturday)
  expect bars(record.lately) == Recall { groups: Tally { caught: 10, total: 75 } }
  expect record.next_encore() == Encore { level: 1, aim: :groups }
  expect json.decode<Record>(json.encode(record)) == record
}
