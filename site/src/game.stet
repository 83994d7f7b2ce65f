// The round that's being played.
import router
import ./attempt { Attempt }
import ./nights { Night, Ticket }

pub type Phase = studying | closing | shut | opening | restoring

// The door's animations in appliance.css take this long.
const swing_time = 800ms
const party_time = 2600ms

pub var ticket = linked_ticket() else random_ticket(:monday)
pub var phase = Phase.studying

pub live fridge = @ticket.night.fridge
pub live party = @ticket.party()

// Where everything stands just now.
pub live kitchen = if @phase is :studying | :closing {
  @party.original()
} else {
  @party.scrambled()
}

fn linked_ticket() -> Ticket? { Ticket.parse(try router.query("party")) }

fn random_ticket(night: Night) -> Ticket { Ticket { night, seed: u32(Random.below(1_000_000)) } }

pub action close_door() {
  skip if running

  @phase = :closing
  await sleep(swing_time)
  @phase = :shut
  await sleep(party_time)
  @phase = :opening
  await sleep(swing_time)
  @phase = :restoring
}
