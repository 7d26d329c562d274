import ./brief { Wish }
import ./parse { parse }
import ./samples { bedroom, deck, four_rooms, hall, kitchen }
import ./sketch { Rejection }

const quick = Plan { runs: 2, steps_per_room: 150 }

test "every wish is met when that's possible" {
  brief = four_rooms([
    Wish { room: kitchen, want: :adjoins(deck), is_essential: true },
    Wish { room: bedroom, want: :faces_water, is_essential: true },
    Wish { room: deck, want: :faces_water },
    Wish { room: bedroom, want: :avoids(kitchen) },
  ])
  expect find_sketch(brief, Plan { ..quick, seed: each(0..10) }).wishes_met() == 4
}

test "an ordinary wish gives way to an essential one" {
  brief = four_rooms([
    Wish { room: hall, want: :adjoins(deck) },
    Wish { room: hall, want: :avoids(deck), is_essential: true },
  ])
  expect find_sketch(brief, quick).verdicts == [false, true]
}

test "essential wishes that contradict each other give no sketch" {
  brief = four_rooms([
    Wish { room: hall, want: :adjoins(deck), is_essential: true },
    Wish { room: hall, want: :avoids(deck), is_essential: true },
  ])
  expect find_sketch(brief, quick) fails Rejection { flaws: [:missed(_)] }
}

test "a home of one room fills its outline" {
  layout = find_sketch(parse("room: Studio, huge, entrance"), quick).layout
  expect layout.rects == [layout.outline]
}

test "an outline that's thinner than a door gives no sketch" {
  brief = parse("shape: 9999 by 1\nroom: Hall, 1, entrance\nroom: Den, 1")
  expect find_sketch(brief, quick) fails Rejection { .. }
}
