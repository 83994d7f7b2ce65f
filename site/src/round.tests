import ./recall { Recall, Tally }

// This is the party that playing.tests writes out.
const monday = Ticket { occasion: :night(:monday), seed: 1 }

fn reopened() -> Round {
  var round = Round(monday)
  for _ in 0..4 { round.swing_door() }
  round
}

test "nothing can be moved or finished until the door has reopened" {
  var round = Round(monday)
  for phase in [Phase.studying, :closing, :shut, :opening] {
    expect round.phase == phase
    expect not round.make(:carry(0, 12)) and not round.finish()
    expect round.displace(1, 0) is none
    round.swing_door()
  }

  expect round.kitchen() == monday.party().scrambled() and round.make(:carry(0, 12))
}

test "the record gets the stars and tallies of the round that ended" {
  var round = reopened(), record = Record {}
  expect round.make(:turn(8)) and round.make(:carry(2, 14)) and round.make(:carry(11, 2))
  expect not round.finish()
  expect round.make(:carry(14, 11)) and round.finish() and round.enter_in(edit record)

  caught = Tally { caught: 1, total: 1 }
  expect record.recall == Recall { places: Tally { total: 1 }, groups: caught, facings: caught }
  expect record.stars_on(:monday) == 1 and record.played == ["monday-1"]
}

test "what's displaced steps down first, to the counter's leftmost empty spot" {
  var round = reopened()
  expect round.make(:carry(3, 13))
  expect round.displace(1, 0) == 12 and round.displace(13, 11) == 14
  expect round.attempt.made[1..]
    == [Move.carry(0, 12), :carry(1, 0), :carry(11, 14), :carry(13, 11)]
}

test "nothing is displaced by itself or by nothing, nor from the counter or an empty spot" {
  var round = reopened()
  expect round.make(:carry(0, 12))
  (from, to) = each((1, 1), (0, 1), (13, 1), (1, 12), (1, 0), (1, -1), (15, 1))
  expect round.displace(from, to) is none and round.attempt.moves() == 1
}

test "nothing is displaced while the counter is full, even by something from the counter" {
  var round = reopened()
  for spot in 0..3 { expect round.make(:carry(spot, 12 + spot)) }
  expect round.displace(each(3, 12), 4) is none and round.attempt.moves() == 3
}

expect undo_cancels_a_move(reopened(), :turn(1))
