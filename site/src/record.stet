// What's kept from one visit to the next.
import json { Json }
import ./attempt { Stars }
import ./encores { Encore, Level }
import ./lately { Entry, Lately, add_newest, bars, weakest }
import ./links { Ticket }
import ./nights { Night }
import ./occasions { Occasion }
import ./recall { Recall, Tally }

// `best` is by each night's name, and `played` has the code of every party that's been counted.
pub data Record {
  best: Map<Text, Stars> = Map(),
  recall: Recall = Recall {},
  played: List<Text> = [],
  level: Level = 1,
  lately: Lately = [],
}

Record is Json

pub fn Record.stars_on(self, night: Night) -> Stars { @best.get(night.name) else 0 }

// A party only counts the first time, since after that the player has seen its answer.
pub fn Record.add(edit self, ticket: Ticket, stars: Stars, recall: Recall) -> Bool {
  claim result == not old @played.has(ticket.code())
  claim @played.has(ticket.code())
  claim if not result { identical(self, old self) }
  claim if result { @has_counted(old self, ticket, stars, recall) }

  // No star is lost, and none is given that wasn't earned on that night.
  claim every night: Night { @stars_on(night) >= old @stars_on(night) }
  claim every night: Night {
    @stars_on(night) == old @stars_on(night)
      or (ticket.occasion == :night(night) and @stars_on(night) == stars)
  }

  // Only an encore of her own level moves her, and by one step. A star never costs her a level, and
  // she never gains one without an exact fridge.
  claim @level == old @level
    or (result and ticket.occasion is :encore(encore) and encore.level == old @level)
  claim old @level - Int(stars == 0) <= @level <= old @level + Int(stars >= 2)

  if @played.has(ticket.code()) { return false }
  @played.push(ticket.code())
  match ticket.occasion {
    :night(night) => @best[night.name] = max(@stars_on(night), stars)
    :encore(encore) => if encore.level == @level { @level = level_after(@level, stars) }
  }

  @recall = @recall.plus(recall)
  add_newest(edit @lately, Entry { occasion: ticket.occasion, stars, recall })
  true
}

fn level_after(level: Level, stars: Stars) -> Level {
  match stars {
    0 => max(level - 1, 1)
    1 => level
    else => min(level + 1, 8)
  }
}

// This is the record `before`, with one more party counted and nothing else changed.
pub spec fn Record.has_counted(
  self,
  before: Record,
  ticket: Ticket,
  stars: Stars,
  recall: Recall,
) -> Bool {
  @played == before.played + [ticket.code()]
    and (every night: Night {
      @stars_on(night)
        == if ticket.occasion == :night(night) {
          max(before.stars_on(night), stars)
        } else {
          before.stars_on(night)
        }
    })
    and is_sum(@recall.places, before.recall.places, recall.places)
    and is_sum(@recall.groups, before.recall.groups, recall.groups)
    and is_sum(@recall.turns, before.recall.turns, recall.turns)
    and @level == before.level + steps_earned(before.level, ticket.occasion, stars)
    and @lately
      == [Entry { occasion: ticket.occasion, stars, recall }]
        + before.lately[..min(before.lately.size, 9)]
}

spec fn steps_earned(level: Level, occasion: Occasion, stars: Stars) -> Int {
  is_hers = occasion is :encore(encore) and encore.level == level
  if is_hers and stars >= 2 and level < 8 { return 1 }
  if is_hers and stars == 0 and level > 1 { -1 } else { 0 }
}

spec fn is_sum(sum: Tally, a: Tally, b: Tally) -> Bool {
  sum.caught == a.caught + b.caught and sum.total == a.total + b.total
}

// The first night that has no stars, or else the first of the weakest.
pub fn Record.next_night(self) -> Night {
  claim every night: Night { @stars_on(result) <= @stars_on(night) }

  Night.all.min_by(night => @stars_on(night)) else panic("a week has nights")
}

pub fn Record.next_encore(self) -> Encore {
  claim result.level == @level and result.aim == weakest(bars(@lately))

  Encore { level: @level, aim: weakest(bars(@lately)) }
}

// Where a new visit starts: on an encore if that's what was counted last, and otherwise on a night.
pub fn Record.next_occasion(self) -> Occasion {
  claim result == match @lately.first()?.occasion {
    some(:encore(_)) => Occasion.encore(@next_encore())
    else => Occasion.night(@next_night())
  }

  if @lately.first()?.occasion is some(:encore(_)) { return :encore(@next_encore()) }
  :night(@next_night())
}
