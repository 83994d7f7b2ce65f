// What's kept from one visit to the next.
import json { Json }
import ./attempt { Stars }
import ./nights { Night, Ticket }
import ./recall { Recall }

// `best` is by each night's name, and `played` has the code of every party that's been counted.
pub data Record {
  best: Map<Text, Stars> = Map(),
  recall: Recall = Recall {},
  played: List<Text> = [],
}

Record is Json

pub fn Record.stars_on(self, night: Night) -> Stars { @best.get(night.name) else 0 }

// A party only counts the first time, since after that the player has seen its answer.
pub fn Record.add(edit self, ticket: Ticket, stars: Stars, recall: Recall) -> Bool {
  claim result == not old @played.has(ticket.code())
  claim @played.has(ticket.code())
  claim if result { @stars_on(ticket.night) >= stars } else { identical(self, old self) }
  claim every night: Night { @stars_on(night) >= old @stars_on(night) }

  if @played.has(ticket.code()) { return false }
  @played.push(ticket.code())
  @best[ticket.night.name] = max(@stars_on(ticket.night), stars)
  @recall = @recall.plus(recall)
  true
}

// Where a new visit starts: the first night that has no stars, or else the first of the weakest.
pub fn Record.next_night(self) -> Night {
  Night.all.min_by(night => @stars_on(night)) else panic("a week has nights")
}
