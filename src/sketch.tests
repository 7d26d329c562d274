import ./brief { Wish }
import ./samples {
  bathroom, bedroom, deck, four_rooms, hall, kitchen, landing, quarters, stacked, two_floors,
}

test "a sketch may miss an ordinary wish, and says so" {
  brief = four_rooms([
    Wish { room: bedroom, want: :faces_water, is_essential: true },
    Wish { room: hall, want: :adjoins(deck) },
  ])
  expect Sketch(brief, quarters()).verdicts == [true, false]
}

test "an essential wish isn't met by a corner" {
  brief = four_rooms([Wish { room: hall, want: :adjoins(deck), is_essential: true }])
  expect Sketch(brief, quarters()) fails Rejection { flaws: [:missed(0)] }
}

test "a room that's cut off by private ones is a flaw" {
  var brief = four_rooms()
  brief.rooms[kitchen].is_private = true
  expect Sketch(brief, quarters()) fails Rejection { flaws: [:unreachable(deck)] }
}

test "an entrance that's away from the dock is a flaw" {
  expect Sketch(Brief { ..four_rooms(), entrance: deck }, quarters()) fails Rejection {
    flaws: [:entrance_off_dock],
  }
}

test "a room that's narrower than a door is a flaw" {
  expect Sketch(four_rooms(), quarters(deck_depth: 8)).doors.size == 3
  expect Sketch(four_rooms(), quarters(deck_depth: 7)) fails Rejection {
    flaws: [:too_narrow(deck)],
  }
}

test "a layout with no place for the stairs has just that flaw" {
  expect Sketch(two_floors(), stacked(22, west: bathroom, east: landing)).doors.size == 5
  expect Sketch(two_floors(), stacked(23, west: bathroom, east: landing)) fails Rejection {
    flaws: [:no_place_for_stairs],
  }
}

test "a room's only way in is opened against an ordinary wish, but not an essential one" {
  wish = Wish { room: deck, want: :backs_onto(kitchen) }
  sketch = Sketch(four_rooms([wish]), quarters())
  expect sketch.doors.has(Door { from: kitchen, to: deck }) and sketch.verdicts == [false]
  expect Sketch(four_rooms([Wish { ..wish, is_essential: true }]), quarters()) fails Rejection {
    flaws: [:unreachable(deck), :walled_off(0)],
  }
}

test "a solid wall isn't blamed if a door in it would only lead out of a private room" {
  var brief = four_rooms([Wish { room: deck, want: :backs_onto(kitchen), is_essential: true }])
  brief.rooms[kitchen].is_private = true
  expect Sketch(brief, quarters()) fails Rejection { flaws: [:unreachable(deck)] }
}
