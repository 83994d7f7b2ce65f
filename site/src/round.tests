import ./recall { Recall, Tally }

// This is the party that playing.tests writes out.
const monday = Ticket { occasion: :night(:monday), seed: 1 }

fn reopened() -> Round {
  var round = Round(monday)
  for _ in 0..4 { round.swing_door() }
  round
}

test "nothing can be moved or finished until the door has reopened" {
  var round = Round(monday)
  for phase in [Phase.studying, :closing, :shut, :opening] {
    expect round.phase == phase
    expect not round.make(:carry(0, 12)) and not round.finish()
    round.swing_door()
  }

  expect round.kitchen() == monday.party().scrambled() and round.make(:carry(0, 12))
}

test "the record gets the stars and tallies of the round that ended" {
  var round = reopened(), record = Record {}
  expect round.make(:turn(8)) and round.make(:carry(2, 14)) and round.make(:carry(11, 2))
  expect not round.finish()
  expect round.make(:carry(14, 11)) and round.finish() and round.enter_in(edit record)

  caught = Tally { caught: 1, total: 1 }
  expect record.recall == Recall { places: Tally { total: 1 }, groups: caught, facings: caught }
  expect record.stars_on(:monday) == 1 and record.played == ["monday-1"]
}

expect undo_cancels_a_move(reopened(), :turn(1))
