import ./links { Ticket }

// Dances are counted in this order: kept groups, broke groups, turned.
fn count_dances(steps: [Step]) -> List<Int> {
  MemoryKind.all.map(memory => Int(steps.count(step => step.memory == memory)))
}

fn steps_of(encore: Encore, seed: u32) -> List<Step> {
  Ticket { occasion: :encore(encore), seed }.party().acts.map(act => act.dance.step)
}

test "an encore has the groceries and dances that its level and aim call for" (seed: u32) {
  set_time_limit(2m)
  for (level, groceries, aimed, other) in [
    (1, 12, 2, 1), (2, 12, 3, 1), (3, 16, 3, 1), (4, 16, 4, 1),
    (5, 20, 4, 2), (6, 20, 5, 2), (7, 24, 5, 2), (8, 24, 6, 2),
  ] {
    for (aim, dances) in [
      (MemoryKind.places, [aimed, other, other]),
      (MemoryKind.groups, [other, aimed, other]),
      (MemoryKind.turns, [other, other, aimed]),
    ] {
      party = Ticket { occasion: :encore(Encore { level, aim }), seed }.party()
      expect party.original().fridge_size() == groceries
      expect count_dances(party.acts.map(act => act.dance.step)) == dances
    }
  }
}

test "which dances they are varies from deal to deal, in both of the kinds that move things" {
  encore = Encore { level: each(1..9), aim: MemoryKind.all[each(0..3)] }
  seen = Set.of(List.filled_by(20, seed => steps_of(encore, u32(seed))).flat_map(steps => steps))
  expect [Step.tango, :waltz, :hop, :gatecrash, :conga].all(step => seen.has(step))
}

test "an encore can have a line dance, but never two" {
  encore = Encore { level: 8, aim: :turns }
  counts = List.filled_by(50, seed => steps_of(encore, u32(seed)).count(it => it == :line_dance))
  expect counts.max() == 1
}
