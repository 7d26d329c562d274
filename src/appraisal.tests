import random
import ./brief { Want }
import ./samples {
  bathroom, bedroom, deck, four_rooms, hall, kitchen, landing, quarters, random_layout, stacked,
  two_floors,
}
import ./sketch { Sketch }

fn appraise(brief: Brief, layout: Layout) -> Appraisal {
  (rooms, free) = appraise_rooms(brief, layout)
  var appraisal = rooms, access = free
  _ = penalize_stairs(brief, layout, edit access, edit appraisal)
  appraisal
}

expect appraise(four_rooms(), quarters()) == Appraisal { faults: 0, cost: 0 }

test "only an essential wish is a fault when it's missed" {
  wish = Wish { room: hall, want: :faces_water }
  expect appraise(four_rooms([wish]), quarters()) == Appraisal { cost: missed_wish_cost }
  expect appraise(four_rooms([Wish { ..wish, is_essential: true }]), quarters()).faults == 1
}

test "a door in a wall that's wished solid costs as much as any missed wish" {
  expect appraise(four_rooms([Wish { room: deck, want: :backs_onto(bedroom) }]), quarters())
    == Appraisal {}
  expect appraise(four_rooms([Wish { room: deck, want: :backs_onto(kitchen) }]), quarters())
    == Appraisal { cost: missed_wish_cost }
}

test "stairs that don't fit are one fault" {
  expect appraise(two_floors(), stacked()).faults == 0
  expect appraise(two_floors(), stacked(west: bathroom, east: landing)).faults == 1
}

test "stairs that don't fit cost less as their rooms come closer to holding them" {
  (near, far) =
    (stacked(25, west: bathroom, east: landing), stacked(35, west: bathroom, east: landing))
  expect appraise(two_floors(), near).cost - appraise_rooms(two_floors(), near).0.cost
    < appraise(two_floors(), far).cost - appraise_rooms(two_floors(), far).0.cost
}

// The flight runs along all of the wall between the hall and the deck.
test "a wish that's only lost to a door that the flight moves or blocks costs as much" {
  layout = stacked(22, west: bathroom, east: landing, deck_depth: 40)
  brief = two_floors([Wish { room: deck, want: each(Want.backs_onto(kitchen), :adjoins(hall)) }])
  expect appraise_rooms(brief, layout).0 == appraise_rooms(two_floors(), layout).0
  expect appraise(brief, layout)
    == Appraisal { cost: appraise(two_floors(), layout).cost + missed_wish_cost }
}

// The landing is 2 by 6 meters, and the bathroom 4 by 6.
test "the stairs' rooms may be as long and thin as the entrance at no cost" {
  expect appraise(two_floors(), stacked(wall_at: 20)) == Appraisal { faults: 0, cost: 0 }
}

test "a thin room costs more than a missed wish" {
  expect appraise(four_rooms(), quarters(deck_depth: 52)).cost > missed_wish_cost
}

test "the faults are exactly the flaws that a sketch is refused for" (seed: u32) {
  var rng = random.new(seed)
  var brief = four_rooms([
    Wish { room: bedroom, want: :faces_water, is_essential: true },
    Wish { room: kitchen, want: :adjoins(deck), is_essential: true },
  ])
  for edit room in brief.rooms { room.square_meters = 1 + rng.below(20) }
  layout = random_layout(brief, edit rng)
  var flaw_count = 0
  _ = Sketch(brief, layout) catch rejection { flaw_count = rejection.flaws.size }
  expect appraise(brief, layout).faults == flaw_count
}
