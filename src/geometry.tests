fn square(left: Size, top: Size) -> Rect { Rect { left, top, right: left + 20, bottom: top + 20 } }

test "rooms that touch at a corner share no wall" {
  corner = square(each(0, 40), each(0, 40))
  expect shared_wall(square(20, 20), corner) is none
  expect not adjoin(square(20, 20), corner)
}

test "neighbors share the stretch of wall that both of them have" {
  expect shared_wall(square(0, 0), square(20, 5))
    == Wall { axis: :vertical, at: 20, from: 5, to: 20 }
  expect shared_wall(square(5, 20), square(0, 0))
    == Wall { axis: :horizontal, at: 20, from: 5, to: 20 }
  expect shared_wall(square(0, 0), square(21, 0)) is none
}

test "rooms adjoin only if a door fits in their wall" {
  expect adjoin(square(0, 0), square(20, 12))
  expect not adjoin(square(0, 0), square(20, 13))
}

test "a room doesn't adjoin itself" { expect not adjoin(square(0, 0), square(0, 0)) }

test "a corner room lies along two sides" {
  outline = Rect { left: 0, top: 0, right: 60, bottom: 60 }
  expect Side.all.filter(side => lies_along(square(40, 0), outline, side)) == [:north, :east]
  expect not Side.all.any(side => lies_along(square(20, 20), outline, side))
}

test "rooms on different floors share no wall, even if their walls line up" {
  expect shared_wall(square(0, 0), square(20, 0).on(:upper)) is none
  expect adjoin(square(0, 0).on(:upper), square(20, 0).on(:upper))
}

test "rooms have a common part only if one is over the other" {
  expect common_part(square(0, 0).on(:upper), square(19, 5))
    == Rect { left: 19, top: 5, right: 20, bottom: 20, level: :upper }
  expect common_part(square(0, 0).on(:upper), square(20, each(0, 20))) is none
}
