import random { Rng }

fn random_rect(edit rng: Rng) -> Rect {
  (left, top) = (rng.below(12), rng.below(12))
  Rect { left, top, right: left + rng.between(1, 9), bottom: top + rng.between(1, 9) }
}

fn is_clear(spot: Rect, obstacles: [Rect]) -> Bool {
  obstacles.all(obstacle => common_part(spot, obstacle) is none)
}

test "a clear spot is listed whenever trying every position finds one" (seed: u32) {
  var rng = random.new(seed)
  area = Rect { left: 2, top: 3, right: 16, bottom: 15 }
  obstacles = List.filled_by(rng.below(9), _ => random_rect(edit rng))
  (width, height) = (rng.between(1, 15), rng.between(1, 6))
  var has_space = false
  for left in 2..=16 - width {
    for top in 3..=15 - height {
      spot = Rect { left, top, right: left + width, bottom: top + height }
      if is_clear(spot, obstacles) { has_space = true }
    }
  }

  expect spots(area, width, height, obstacles).any(spot => is_clear(spot, obstacles)) == has_space
}
