import ./parse { parse }
import ./samples { four_rooms, mirrored_quarters, quarters, row }

fn differences(brief: Brief, a: Layout, b: Layout) -> Int {
  asked = questions(brief)
  count_differences(Census(asked, brief.berth, a), Census(asked, brief.berth, b))
}

test "where no rooms are alike, each pair of neighbors counts, and a sliver doesn't" {
  expect differences(four_rooms(), quarters(), mirrored_quarters()) == 0
  expect differences(four_rooms(), quarters(), quarters(deck_depth: 35)) == 0
  expect differences(four_rooms(), quarters(), quarters(deck_depth: 40)) == 1
  expect differences(four_rooms(), quarters(deck_depth: 20), quarters(deck_depth: 40)) == 2
}

test "alike rooms are counted together" {
  brief = parse("room: Hall, 5, entrance\nroom: Cabin 1, 9\nroom: Cabin 2, 9\nroom: Cabin 3, 9")
  expect differences(brief, row([0, 1, 2, 3]), row([0, 3, 1, 2])) == 0

  // One more cabin adjoins the hall, and one fewer adjoins a cabin.
  expect differences(brief, row([0, 1, 2, 3]), row([3, 0, 1, 2])) == 2
}
