import ./samples { four_rooms, mirrored_quarters, quarters }

test "a repeat is a fault, and a likeness only a cost" {
  var precedents = Precedents(four_rooms()), repeat = Appraisal {}, likeness = Appraisal {}
  precedents.add(quarters())
  precedents.penalize(mirrored_quarters(), edit repeat)
  precedents.penalize(quarters(deck_depth: 40), edit likeness)
  expect repeat.faults == 1
  expect likeness.faults == 0 and 0 < likeness.cost < missed_wish_cost
}
