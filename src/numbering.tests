import ./brief { Wish }
import ./samples { bedroom, deck, four_rooms, quarters }

// The wall is just 80 cm long, so its number has only one place, which is level with the name.
test "a plan is drawn larger only if a number would cover a name" {
  var brief = four_rooms([Wish { room: bedroom, want: :backs_onto(deck) }])
  (letters, scale) = each((26, 10), (27, 12))
  brief.rooms[deck].name = "n".repeat(letters)
  sketch = Sketch(brief, quarters(deck_depth: 8))
  expect FloorPlan(sketch).scale == 10 and NumberedPlan(sketch).plan.scale == scale
}

test "a number may touch a name or another number, and one of four digits needs more width" {
  name = Rect { left: 100, top: 100, right: 200, bottom: 120 }
  (wish, reach) = each((998, 10), (999, 13))
  number = Number { wish, level: :lower, x: 100 - reach, y: 110 }
  expect not number.covers_name(name) and Number { ..number, x: number.x + 1 }.covers_name(name)
  expect not number.covers_number(Number { ..number, x: number.x + 2 * reach })
  expect number.covers_number(Number { ..number, x: number.x + 2 * reach - 1 })
  expect not number.covers_number(Number { ..number, level: :upper })
}
