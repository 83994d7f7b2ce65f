import ./groceries { Item }
import ./rule_helpers { kinds_in, kitchen_of }

test "three that change places can be put back in four moves" {
  var party = Party(kitchen_of([:jam, :honey, :olives, :milk]))
  party.dance(Dance { step: :waltz, spots: [0, 1, 2] })
  expect kinds_in(party.scrambled()) == [:honey, :olives, :jam, :milk, none, none, none]
  expect party.way_back() == [:carry(2, 4), :carry(1, 2), :carry(0, 1), :carry(4, 0)]
  expect party.par() == 4
}

test "a pirouette adds one move, and each dance's outcome is kept" {
  var party = Party(kitchen_of([:jam, :honey, :milk]))
  party.dance(Dance { step: :pirouette, spots: [2] })
  party.dance(Dance { step: :hop, spots: [0, 2] })
  expect party.par() == 4
  expect party.scrambled().at(0) == Item { id: 2, kind: :milk, is_turned: true }
  expect party.acts.map(act => kinds_in(act.outcome)[0]) == [:jam, :milk]
}
