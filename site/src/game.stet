// The round that's being played.
import router
import storage
import ./attempt { Attempt, stars_for }
import ./kitchen { Kitchen, Move }
import ./nights { Night, Ticket }
import ./recall { Review }
import ./record { Record }

pub type Phase = studying | closing | shut | opening | restoring | reviewing

// The door's animations in appliance.css take this long.
const swing_time = 800ms
const party_time = 2600ms

live saved = storage.slot("fridge-party", Record {})
pub live record = @saved.value

pub var ticket = linked_ticket() else random_ticket(@record.next_night())
pub var phase = Phase.studying
pub var attempt = Attempt(Kitchen([]))

// Whether the round that has just ended was a party that had been played before.
pub var was_repeat = false

pub live fridge = @ticket.night.fridge
pub live party = @ticket.party()
pub live review = Review { fridge: @fridge, party: @party, answer: @attempt.kitchen }
pub live stars = stars_for(@party, @attempt.kitchen, @attempt.moves())
pub live can_undo = @phase == :restoring and @attempt.moves() > 0

// Where everything stands just now.
pub live kitchen = if @phase is :studying | :closing { @party.original() } else { @attempt.kitchen }

fn linked_ticket() -> Ticket? { Ticket.parse(try router.query("party")) }

fn random_ticket(night: Night) -> Ticket {
  Ticket { night, seed: u32(Random.below(1_000_000_000)) }
}

pub fn begin(night: Night) {
  close_door.stop()
  @ticket = random_ticket(night)
  @phase = :studying
}

pub action close_door() {
  skip if running

  @phase = :closing
  await sleep(swing_time)
  @phase = :shut
  @attempt = Attempt(@party.scrambled())
  await sleep(party_time)
  @phase = :opening
  await sleep(swing_time)
  @phase = :restoring
}

// Returns false if the move isn't allowed just now.
pub fn make(move: Move) -> Bool {
  if @phase != :restoring or not @attempt.kitchen.allows(move) { return false }
  @attempt.make(move)
  true
}

pub fn take_back() {
  if @can_undo { @attempt.take_back() }
}

// Returns false if something is still on the counter.
pub fn finish() -> Bool {
  if @phase != :restoring or not @attempt.kitchen.is_tidy() { return false }
  @phase = :reviewing
  (played, earned, recall) = (@ticket, @stars, @review.recall())
  @was_repeat = not @saved.change(it => it.add(played, earned, recall))
  true
}

pub fn forget() { @saved.set(Record {}) }
