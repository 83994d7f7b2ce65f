import random { Rng }
import ./encores { Encore }
import ./nights { Night }
import ./occasions { Occasion }
import ./recall { MemoryKind, Recall, Tally }

// This is the party that page_helpers.tests writes out.
const monday = Ticket { occasion: :night(:monday), seed: 1 }

fn reopened(ticket: Ticket = monday) -> Round {
  var round = Round(ticket)
  for _ in 0..4 { round.swing_door() }
  round
}

test "nothing can be moved or finished until the door has reopened" {
  var round = Round(monday)
  for phase in [Phase.studying, :closing, :shut, :opening] {
    expect round.phase == phase
    expect not round.make(:carry(0, 12)) and not round.finish()
    expect round.displace(1, 0) is none
    round.swing_door()
  }

  expect round.kitchen() == monday.party().scrambled() and round.make(:carry(0, 12))
}

test "the record gets the stars and tallies of the round that ended" {
  var round = reopened(), record = Record {}
  expect round.make(:turn(8)) and round.make(:carry(2, 14)) and round.make(:carry(11, 2))
  expect not round.finish()
  expect round.make(:carry(14, 11)) and round.finish() and round.enter_in(edit record)

  caught = Tally { caught: 1, total: 1 }
  expect record.recall == Recall { places: Tally { total: 1 }, groups: caught, turns: caught }
  expect record.stars_on(:monday) == 1 and record.played == ["monday-1"]
}

test "what's displaced steps down first, to the counter's leftmost empty spot" {
  var round = reopened()
  expect round.make(:carry(3, 13))
  expect round.displace(1, 0) == 12 and round.displace(13, 11) == 14
  expect round.attempt.made[1..]
    == [Move.carry(0, 12), :carry(1, 0), :carry(11, 14), :carry(13, 11)]
}

test "nothing is displaced by itself or by nothing, nor from the counter or an empty spot" {
  var round = reopened()
  expect round.make(:carry(0, 12))
  (from, to) = each((1, 1), (0, 1), (13, 1), (1, 12), (1, 0), (1, -1), (15, 1))
  expect round.displace(from, to) is none and round.attempt.moves() == 1
}

test "nothing is displaced while the counter is full, even by something from the counter" {
  var round = reopened()
  for spot in 0..3 { expect round.make(:carry(spot, 12 + spot)) }
  expect round.displace(each(3, 12), 4) is none and round.attempt.moves() == 3
}

expect undo_cancels_a_move(reopened(), :turn(1))

// She only moves what's out of place. She fills a gap in the fridge with something that's right for
// it, and uses the counter only when there's no gap. Each choice that's left is made at random.
fn tidy_without_waste(ticket: Ticket, edit rng: Rng) -> Round {
  var round = reopened(ticket: ticket)
  (original, counter) = (ticket.party().original(), ticket.occasion.fridge().size())
  loop {
    now = copy round.kitchen()
    misplaced = now.all_spots()
      .filter(spot => not now.is_free(spot) and now.at(spot)?.kind != original.at(spot)?.kind)
    to = now.all_spots().first_where(spot => now.is_free(spot)) else panic("three spots are empty")
    fitting = misplaced.filter(spot => to == counter or now.at(spot)?.kind == original.at(to)?.kind)
    from = rng.choice(fitting) else break
    expect round.make(:carry(from, to))
  }

  for spot in 0..counter {
    if round.kitchen().at(spot)?.is_turned != original.at(spot)?.is_turned {
      expect round.make(:turn(spot))
    }
  }

  round
}

test "wasting no move earns three stars, whichever twin goes where" (seed: u32) {
  set_time_limit(2m)
  nights = Night.all.map(night => Occasion.night(night))
  encores = List.filled_by(24, i => Occasion.encore(Encore {
    level: i / 3 + 1,
    aim: MemoryKind.all[i % 3],
  }))

  var rng = random.new(seed)
  for occasion in nights + encores {
    for _ in 0..4 {
      expect tidy_without_waste(Ticket { occasion, seed }, edit rng).stars() == 3
    }
  }
}
