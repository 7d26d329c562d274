import ./samples { bedroom, deck, four_rooms, hall, kitchen, quarters }

fn mirrored_quarters() -> Layout {
  var layout = Layout(quarters().outline, 4, deck)
  layout.slice(deck, bedroom, :vertical, 30)
  layout.slice(deck, kitchen, :horizontal, 30)
  layout.slice(bedroom, hall, :horizontal, 30)
  layout
}

test "a mirror image, or a wall that's moved a little, isn't a new sketch" {
  expect not are_distinct(four_rooms(), quarters(), mirrored_quarters())
  expect not are_distinct(four_rooms(), quarters(), quarters(deck_depth: 35))
}

test "a new pair of neighbors makes a new sketch" {
  expect are_distinct(four_rooms(), quarters(), quarters(deck_depth: 40))
}

test "a mirror image is new if it changes which rooms face the water" {
  brief = Brief { ..four_rooms(), berth: Berth { dock: :south, water: [:east] } }
  expect are_distinct(brief, quarters(), mirrored_quarters())
}

test "a repeat is a fault, and a likeness only a cost" {
  var precedents = Precedents(four_rooms()), repeat = Appraisal {}, likeness = Appraisal {}
  precedents.add(quarters())
  precedents.penalize(mirrored_quarters(), edit repeat)
  precedents.penalize(quarters(deck_depth: 40), edit likeness)
  expect repeat.faults == 1
  expect likeness.faults == 0 and 0 < likeness.cost < missed_wish_cost
}

// The hall and the deck share 70 cm of wall in one, and 80 cm in the other.
test "a sliver of wall that grows to a door's width doesn't make a new sketch" {
  expect not are_distinct(four_rooms(), quarters(deck_depth: 37), quarters(deck_depth: 38))
}
