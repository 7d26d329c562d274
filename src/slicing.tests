import ./brief { Shape }
import ./samples { bedroom, deck, four_rooms, hall, kitchen, landing, quarters, two_floors }

test "the outline has the rooms' area and the brief's shape" {
  expect outline_for(Brief { ..four_rooms(), shape: Shape { width: 4, height: 1 } })
    == Rect { left: 0, top: 0, right: 120, bottom: 30 }
}

test "two floors share an outline, with the area of the one that totals more" {
  var brief = two_floors()
  for (size, side) in [(1, 60), (18, 60), (31, 70)] {
    brief.rooms[landing].square_meters = size
    expect outline_for(brief) == Rect { left: 0, top: 0, right: side, bottom: side }
  }
}

test "a tree is laid out with each cut's first part to the west or north" {
  slicing = Slicing {
    lower: Tree {
      steps: [
        :room(bedroom),
        :room(hall),
        :cut(:horizontal),
        :room(deck),
        :room(kitchen),
        :cut(:horizontal),
        :cut(:vertical),
      ],
    },
    stretches: [100, 100, 100, 100],
  }

  expect slicing.lay_out(four_rooms(), outline_for(four_rooms())).rects == quarters().rects
}

test "after any changes, each room still gets its share of its floor" (seed: u32) {
  var brief = each(four_rooms(), two_floors()), rng = random.new(seed)
  for edit room in brief.rooms { room.square_meters = 1000 + rng.below(4000) }
  outline = outline_for(brief)
  var slicing = Slicing.random(brief, edit rng)
  for _ in 0..50 {
    slicing.mutate(edit rng)
    expect slicing.stretches.all(percent => (percent - 100).abs() <= 15)
    weights = List.filled_by(
      brief.rooms.size,
      at => F64(brief.rooms[at].square_meters * slicing.stretches[at]),
    )
    for at, rect in slicing.lay_out(brief, outline).rects {
      share = F64(rect.width() * rect.height()) / F64(outline.width() * outline.height())
      floor = if at < landing { weights[..landing] } else { weights[landing..] }
      expect rect.level == brief.rooms[at].level
      expect 0.98 < share / (weights[at] / floor.sum()) < 1.02
    }
  }
}

// Four rooms have 5 shapes of tree, 24 orders, and 8 choices of axes.
test "changes lead to every tree" {
  var rng = random.new(1), seen = Set<List<Step>>()
  var slicing = Slicing.random(four_rooms(), edit rng)
  for _ in 0..30_000 {
    slicing.mutate(edit rng)
    seen.add(slicing.lower.steps)
  }

  expect seen.size == 5 * 24 * 8
}
