// What an encore's level and aim call for.
import json { Json }
import random { Rng }
import ./fridges { Fridge }
import ./party { Step }
import ./recall { MemoryKind }

pub type Level = Int where 1 <= it <= 8

pub data Encore { level: Level, aim: MemoryKind }
Encore is Json

// `aimed` is how many dances are of the aimed kind, and `other` how many are of each other kind.
data Plan { fridge: Fridge, aimed: Size, other: Size }

table plan_for(level: Level) -> Plan {
  1    => Plan { fridge: :compact, aimed: 2, other: 1 }
  2    => Plan { fridge: :compact, aimed: 3, other: 1 }
  3    => Plan { fridge: :wide, aimed: 3, other: 1 }
  4    => Plan { fridge: :wide, aimed: 4, other: 1 }
  5    => Plan { fridge: :tall, aimed: 4, other: 2 }
  6    => Plan { fridge: :tall, aimed: 5, other: 2 }
  7    => Plan { fridge: :grand, aimed: 5, other: 2 }
  else => Plan { fridge: :grand, aimed: 6, other: 2 }
}

pub fn Encore.fridge(self) -> Fridge {
  claim result.size() == [12, 12, 16, 16, 20, 20, 24, 24][@level - 1]

  plan_for(@level).fridge
}

fn Encore.dances(self, memory: MemoryKind) -> Size {
  plan = plan_for(@level)
  if memory == @aim { plan.aimed } else { plan.other }
}

// Draws the dances, in an order that they can be danced in. The pirouettes come before anything has
// moved, and only the next dance can be a line dance, which needs two untouched shelves.
pub fn Encore.program(self, edit rng: Rng) -> List<Step> {
  claim @calls_for(result)

  List.filled(@dances(:turns), Step.pirouette)
    + draw([:line_dance, :waltz, :tango], 1, edit rng)
    + draw([:waltz, :tango], @dances(:places) - 1, edit rng)
    + draw([:conga, :gatecrash, :hop], @dances(:groups), edit rng)
}

fn draw(choices: [Step], count: Size, edit rng: Rng) -> List<Step> {
  claim result.size == count and every step in result { choices.has(step) }

  var steps = List<Step>()
  for _ in 0..count { steps.push(choices[rng.below(choices.size)]) }
  steps
}

// There are just as many dances of each kind as the table in README.md says.
pub spec fn Encore.calls_for(self, steps: [Step]) -> Bool {
  aimed = [2, 3, 3, 4, 4, 5, 5, 6][@level - 1]
  other = [1, 1, 1, 1, 2, 2, 2, 2][@level - 1]
  steps.count(step => step.memory == :places) == (if @aim == :places { aimed } else { other })
    and steps.count(step => step.memory == :groups) == (if @aim == :groups { aimed } else { other })
    and steps.count(step => step.memory == :turns) == (if @aim == :turns { aimed } else { other })
}
