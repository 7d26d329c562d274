import random
import ./geometry { Axis, Rect }
import ./meetings { random_meeting }
import ./parse { parse }
import ./samples {
  deck, four_rooms, hall, kitchen, mirrored_quarters, quarters, row, stacked, two_floors,
}

test "a repeat is a fault, and a likeness only a cost" {
  var precedents = Precedents(four_rooms()), repeat = Appraisal {}, likeness = Appraisal {}
  precedents.add(quarters(), [])
  precedents.penalize(mirrored_quarters(), [], none, edit repeat)
  precedents.penalize(quarters(deck_depth: 40), [], none, edit likeness)
  expect repeat.faults == 1
  expect likeness.faults == 0 and 0 < likeness.cost < missed_wish_cost
}

test "a wish that an earlier sketch missed for a door is neglected until that door is gone" {
  brief = four_rooms([Wish { room: deck, want: :backs_onto(kitchen) }])
  door = Door { from: kitchen, to: deck }
  var precedents = Precedents(brief), opened = Appraisal {}, solid = Appraisal {}
  precedents.add(quarters(), [door])
  precedents.penalize(quarters(deck_depth: 40), [door], none, edit opened)
  precedents.penalize(quarters(deck_depth: 40), [], none, edit solid)
  expect opened.cost == solid.cost + neglect_cost
}

test "a wished door that an earlier sketch left out is neglected while the flight blocks it" {
  layout = stacked(deck_depth: 40)
  var precedents = Precedents(two_floors([Wish { room: deck, want: :adjoins(hall) }]))
  precedents.add(layout, [])
  costs = [22, 0].map(left => {
    flight = Flight { bounds: Rect { left, top: 26, right: left + 8, bottom: 50 }, head: :north }
    var appraisal = Appraisal {}
    precedents.penalize(layout, [], flight, edit appraisal)
    appraisal.cost
  })

  expect costs[0] == costs[1] + neglect_cost
}

fn cost_after(brief: Brief, earlier: Layout, layout: Layout) -> Appraisal {
  var precedents = Precedents(brief), appraisal = Appraisal {}
  precedents.add(earlier, [])
  precedents.penalize(layout, [], none, edit appraisal)
  appraisal
}

test "swapping two cabins' names doesn't make a layout any less of a likeness" {
  brief = parse("room: Hall, 5, entrance\nroom: Den, 7\nroom: Cabin 1, 9\nroom: Cabin 2, 9")
  expect cost_after(brief, row([0, 1, 2, 3]), row([1, 3, 2, 0]))
    == cost_after(brief, row([0, 1, 2, 3]), row([1, 2, 3, 0]))
}

// The seed decides the walls, and `names` which room gets each space.
fn sliced(names: [Size], seed: u64) -> Layout {
  var rng = random.new(seed)
  var layout = Layout(Rect { left: 0, top: 0, right: 90, bottom: 60 }, names.size, names[0])
  for at in 1..names.size {
    room = names[rng.below(at)]
    axis = Axis.all[rng.below(2)]
    layout.slice(room, names[at], axis, layout.span(room, axis) * rng.between(3, 7) / 10)
  }

  layout
}

test "no trade of names changes a layout's score, or stops it being a repeat" (seed: u32) {
  var rng = random.new(seed)
  meeting = random_meeting(edit rng)
  brief = Brief { ..parse(meeting.text()), wishes: [] }
  trades = meeting.trades()
  for _ in 0..5 {
    (first, second) = (rng.next(), rng.next())
    (own, traded) = (trades[0], trades[rng.below(trades.size)])
    expected = cost_after(brief, sliced(own, first), sliced(own, second))
    expect cost_after(brief, sliced(own, first), sliced(traded, second)) == expected
    expect cost_after(brief, sliced(traded, first), sliced(own, second)) == expected
    expect cost_after(brief, sliced(own, first), sliced(traded, first)).faults == 1
  }
}

test "a layout with the same census as an earlier one needn't be a repeat" {
  cabins = [1, 2, 3, 4].map(number => "\nroom: Cabin {number}, 9")
  brief = parse("room: Hall, 5, entrance" + cabins.join(""))
  expect cost_after(brief, row([1, 0, 2, 3, 4]), row([1, 2, 0, 3, 4])).faults == 0
}
