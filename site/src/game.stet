// The round that's being played.
import router
import storage
import widgets/toasts
import ./keeping
import ./kitchen { Move }
import ./links { Ticket }
import ./occasions { Occasion }
import ./record { Record }
import ./round { Round }

// The door's animations in appliance.css take this long.
const swing_time = 800ms
const party_time = 2600ms

live saved = storage.slot("fridge-party", Record {})
pub live record = @saved.value

var round = keeping.resume(linked_ticket())
  else Round(linked_ticket() else random_ticket(@record.next_occasion()))

// Whether the round that has just ended was a party that had been played before.
pub var was_repeat = false

pub live ticket = @round.ticket
pub live phase = @round.phase
pub live party = @round.party
pub live attempt = @round.attempt
pub live fridge = @ticket.occasion.fridge()
pub live kitchen = @round.kitchen()
pub live review = @round.review()
pub live stars = @round.stars()
pub live needed_a_spare_move = @round.needed_a_spare_move()
pub live can_undo = @round.can_undo()

fn linked_ticket() -> Ticket? { Ticket.parse(try router.query("party")) }

task mention_a_damaged_link {
  if router.query("party") is not none and linked_ticket() is none {
    toasts.show("That link names no party.", kind: :warning, duration: 10s)
  }
}

fn random_ticket(occasion: Occasion) -> Ticket {
  Ticket { occasion, seed: u32(Random.below(1_000_000_000)) }
}

task keep_the_round {
  restart on @round

  loop {
    keeping.keep(@round)

    // Back can bring this page out of the browser's cache, after another has kept its own round.
    await Window.wait_for(["pageshow"])
  }
}

pub fn begin(occasion: Occasion) {
  close_door.stop()
  @round = Round(random_ticket(occasion))
}

pub action close_door() {
  skip if running

  @round.swing_door()
  for time in [swing_time, party_time, swing_time] {
    await sleep(time)
    @round.swing_door()
  }
}

// Returns false if the move isn't allowed just now.
pub fn make(move: Move) -> Bool { @round.make(move) }

// Returns the counter's spot that the thing at `to` stepped down to, or none if nothing moved.
pub fn displace(from: Int, to: Int) -> Int? { @round.displace(from, to) }

pub fn take_back() { @round.take_back() }

// Returns false if something is still on the counter.
pub fn finish() -> Bool {
  var ended = copy @round
  if not ended.finish() { return false }
  @round = ended
  @was_repeat = not @saved.change(it => ended.enter_in(edit it))
  true
}

pub fn forget() { @saved.set(Record {}) }
