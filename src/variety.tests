import ./parse { parse }
import ./samples { four_rooms, mirrored_quarters, quarters, row }

test "a repeat is a fault, and a likeness only a cost" {
  var precedents = Precedents(four_rooms()), repeat = Appraisal {}, likeness = Appraisal {}
  precedents.add(quarters())
  precedents.penalize(mirrored_quarters(), edit repeat)
  precedents.penalize(quarters(deck_depth: 40), edit likeness)
  expect repeat.faults == 1
  expect likeness.faults == 0 and 0 < likeness.cost < missed_wish_cost
}

fn cost_after(brief: Brief, earlier: Layout, layout: Layout) -> Appraisal {
  var precedents = Precedents(brief), appraisal = Appraisal {}
  precedents.add(earlier)
  precedents.penalize(layout, edit appraisal)
  appraisal
}

test "swapping two cabins' names doesn't make a layout any less of a likeness" {
  brief = parse("room: Hall, 5, entrance\nroom: Den, 7\nroom: Cabin 1, 9\nroom: Cabin 2, 9")
  expect cost_after(brief, row([0, 1, 2, 3]), row([1, 3, 2, 0]))
    == cost_after(brief, row([0, 1, 2, 3]), row([1, 2, 3, 0]))
}
