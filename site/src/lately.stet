// Her most recent parties, and which memory they show to be her weakest.
import json { Json }
import ./attempt { Stars }
import ./occasions { Occasion }
import ./recall { MemoryKind, Recall, Tally }

// A party that has been counted.
pub data Entry { occasion: Occasion, stars: Stars, recall: Recall }
Entry is Json

// The newest comes first.
pub type Lately = List<Entry> where it.size <= 10

// Once there are ten, the oldest makes room.
pub fn add_newest(edit lately: Lately, entry: Entry) {
  claim lately == [entry] + (old lately)[..min(old lately.size, 9)]

  lately.truncate(9)
  lately.insert(0, entry)
}

pub fn bars(entries: [Entry]) -> Recall {
  claim every memory: MemoryKind { is_sum_for(memory, entries, result) }

  var sum = Recall {}
  for i, entry in entries {
    invariant every memory: MemoryKind { is_sum_for(memory, entries[..i], sum) }

    sum = sum.plus(entry.recall)
  }

  sum
}

spec fn is_sum_for(memory: MemoryKind, entries: [Entry], sum: Recall) -> Bool {
  sum.bar(memory).caught == entries.sum(entry => entry.recall.bar(memory).caught)
    and sum.bar(memory).total == entries.sum(entry => entry.recall.bar(memory).total)
}

// The bar with the smallest share caught, among those that have anything to catch.
pub fn weakest(recall: Recall) -> MemoryKind {
  spec places = recall.places
  spec groups = recall.groups
  spec turns = recall.turns
  claim result
    == if is_weaker(turns, places) and is_weaker(turns, groups) {
      MemoryKind.turns
    } else if is_weaker(groups, places) {
      MemoryKind.groups
    } else {
      MemoryKind.places
    }

  var found = MemoryKind.places
  if has_smaller_share(recall.groups, recall.places) { found = :groups }
  if has_smaller_share(recall.turns, recall.bar(found)) { found = :turns }
  found
}

// The shares are compared without dividing, so that a tie is exact.
fn has_smaller_share(a: Tally, b: Tally) -> Bool {
  a.total > 0 and (b.total == 0 or i128(a.caught) * b.total < i128(b.caught) * a.total)
}

spec fn is_weaker(a: Tally, b: Tally) -> Bool {
  if a.total == 0 or b.total == 0 { return a.total > 0 }
  a.caught * b.total < b.caught * a.total
}

// She's never set to practice a memory that hasn't failed her lately, while another one has.
pub proof fn a_miss_is_never_passed_over(recall: Recall, memory: MemoryKind) {
  require recall.bar(memory).caught < recall.bar(memory).total
  claim recall.bar(weakest(recall)).caught < recall.bar(weakest(recall)).total
}
