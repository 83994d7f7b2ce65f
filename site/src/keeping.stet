// Keeps an unfinished round in its tab, so that it survives a reload.
import json { Json }
import ./kitchen { Move, played }
import ./links { Ticket }
import ./round { Round }

const key = "fridge-party-round"

// The rest of a round follows from these. None has a default, so that a missing one is damage.
data Kept { party: Text, has_closed_door: Bool, moves: List<Move> }
Kept is Json { is_saved = true }

// A round that has ended isn't kept.
fn write_down(round: Round) -> Text? {
  if round.phase == :reviewing { return none }
  json.encode(Kept {
    party: round.ticket.code(),
    has_closed_door: round.phase != :studying,
    moves: round.attempt.made,
  })
}

// Plays the round again by its own rules, and gives none if they refuse any of it.
fn Kept.replay(self) -> Round? {
  claim (result is not none)
    == (Ticket.parse(@party) is some(ticket)
      and (@has_closed_door or @moves.is_empty())
      and played(ticket.party().scrambled(), @moves) is not none)
  claim if result is some(round) {
    round.ticket == Ticket.parse(@party)
      and round.attempt.made == @moves
      and round.phase == if @has_closed_door { :restoring } else { :studying }
  }

  var round = Round(try Ticket.parse(@party))
  while @has_closed_door and round.phase != :restoring { round.swing_door() }
  for i, move in @moves {
    invariant round.attempt.made == @moves[..i]

    proof kitchen.one_more_move(round.attempt.start, @moves[..i], move)
    proof kitchen.every_start_is_allowed(round.attempt.start, @moves, i + 1)
    if not round.make(move) { return none }
  }

  round
}

// The round that `text` holds, unless that's damaged or the page's link names another party.
fn read_back(text: Str, linked: Ticket?) -> Round? {
  claim if result is some(round) {
    round.phase is :studying | :restoring and (linked is none or round.ticket == linked)
  }

  round = try (try json.try_decode<Kept>(text)).replay()
  if linked is none or round.ticket == linked { round } else { none }
}

pub fn keep(round: Round) {
  // The record is in another area, under another key.
  claim before Storage.set(area, name, _) { area == :session and name == key }

  // If an earlier state were left there, a reload would bring back moves that aren't hers any more.
  if not Storage.set(:session, key, write_down(round)) { _ = Storage.set(:session, key, none) }
}

pub fn resume(linked: Ticket?) -> Round? { read_back(try Storage.get(:session, key), linked) }

pub proof fn a_round_comes_back_as_it_was(round: Round, linked: Ticket?) {
  require linked is none or linked == round.ticket
  claim (write_down(round) is none) == (round.phase == :reviewing)
  claim if write_down(round) is some(text) and read_back(text, linked) returns found {
    found is some(back)
      and back.ticket == round.ticket
      and back.party == round.party
      and back.attempt == round.attempt
      and back.phase == if round.phase == :studying { :studying } else { :restoring }
  }

  proof links.a_code_names_one_ticket(round.ticket, round.ticket)
}
