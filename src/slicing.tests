import ./brief { Shape }
import ./samples { bedroom, deck, four_rooms, hall, kitchen, quarters }

test "the outline has the rooms' area and the brief's shape" {
  expect outline_for(Brief { ..four_rooms(), shape: Shape { width: 4, height: 1 } })
    == Rect { left: 0, top: 0, right: 120, bottom: 30 }
}

test "a tree is laid out with each cut's first part to the west or north" {
  slicing = Slicing {
    steps: [
      :room(bedroom),
      :room(hall),
      :cut(:horizontal),
      :room(deck),
      :room(kitchen),
      :cut(:horizontal),
      :cut(:vertical),
    ],
    stretches: [100, 100, 100, 100],
  }

  expect slicing.lay_out(four_rooms(), outline_for(four_rooms())).rects == quarters().rects
}

test "after any changes, each room still gets its share of the area" (seed: u32) {
  var brief = four_rooms(), rng = random.new(seed)
  for edit room in brief.rooms { room.square_meters = 1000 + rng.below(4000) }
  outline = outline_for(brief)
  var slicing = Slicing.random(4, edit rng)
  for _ in 0..50 {
    slicing.mutate(edit rng)
    expect slicing.stretches.all(percent => (percent - 100).abs() <= 15)
    weights = List.filled_by(4, at => F64(brief.rooms[at].square_meters * slicing.stretches[at]))
    for at, rect in slicing.lay_out(brief, outline).rects {
      share = F64(rect.width() * rect.height()) / F64(outline.width() * outline.height())
      expect 0.98 < share / (weights[at] / weights.sum()) < 1.02
    }
  }
}

// Four rooms have 5 shapes of tree, 24 orders, and 8 choices of axes.
test "changes lead to every tree" {
  var rng = random.new(1), seen = Set<List<Step>>()
  var slicing = Slicing.random(4, edit rng)
  for _ in 0..30_000 {
    slicing.mutate(edit rng)
    seen.add(slicing.steps)
  }

  expect seen.size == 5 * 24 * 8
}
