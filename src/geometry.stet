// Rectangles and walls on a grid. x grows to the east and y to the south, as in a picture. The cell
// (x, y) is the grid square whose north-west corner is that point.

// Each grid step stands for about 10 cm, though no sketch ever shows a measurement.
pub const cells_per_square_meter = 100
pub const door_width = 8

pub type Side = north | east | south | west

// The direction that a wall runs in.
pub type Axis = horizontal | vertical

// The floors of a home. If it has only one, that's the lower.
pub type Level = lower | upper

// Both floors have the same grid, so rectangles on different levels may lie one over the other.
pub data Rect { left: Size, top: Size, right: Size, bottom: Size, level: Level = :lower }
  where left <= right, top <= bottom

// A vertical wall lies on x = `at`, and runs from y = `from` to y = `to`. A horizontal one is the
// same with x and y exchanged.
pub data Wall { axis: Axis, at: Size, from: Size, to: Size } where from <= to

pub table opposite(side: Side) -> Side {
  :north => :south
  :east  => :west
  :south => :north
  :west  => :east
}

pub fn Rect.width(self) -> Size { @right - @left }
pub fn Rect.height(self) -> Size { @bottom - @top }
pub fn Rect.area(self) -> Int { Int(@width()) * @height() }
pub fn Rect.is_empty(self) -> Bool { @left == @right or @top == @bottom }
pub fn Rect.center(self) -> (Size, Size) { ((@left + @right) / 2, (@top + @bottom) / 2) }
pub fn Wall.length(self) -> Size { @to - @from }
pub fn Wall.middle(self) -> Size { (@from + @to) / 2 }

pub fn Rect.scaled(self, scale: Size) -> Rect {
  (left, right) = (@left * scale, @right * scale)
  Rect { left, top: @top * scale, right, bottom: @bottom * scale, level: @level }
}

pub fn Wall.scaled(self, scale: Size) -> Wall {
  Wall { axis: @axis, at: @at * scale, from: @from * scale, to: @to * scale }
}

// The point that's level with `along`, and `aside` to the east or south of the wall.
pub fn Wall.point(self, along: Int, aside: Int) -> (Int, Int) {
  match @axis {
    :horizontal => (along, @at + aside)
    :vertical => (@at + aside, along)
  }
}

// It stops at the grid's west and north edges.
pub fn Rect.grown(self, across: Size, down: Size) -> Rect {
  (left, top) = (max(@left - across, 0), max(@top - down, 0))
  Rect { ..self, left, top, right: @right + across, bottom: @bottom + down }
}

pub fn Rect.on(self, level: Level) -> Rect { Rect { ..self, level } }

pub fn Rect.wall(self, side: Side) -> Wall {
  match side {
    :north => Wall { axis: :horizontal, at: @top, from: @left, to: @right }
    :south => Wall { axis: :horizontal, at: @bottom, from: @left, to: @right }
    :west => Wall { axis: :vertical, at: @left, from: @top, to: @bottom }
    :east => Wall { axis: :vertical, at: @right, from: @top, to: @bottom }
  }
}

// Whether a rectangle has this cell, seen from above.
pub spec fn covers(rect: Rect, x: Int, y: Int) -> Bool {
  rect.left <= x < rect.right and rect.top <= y < rect.bottom
}

// Whether all of `part` is within `whole`, seen from above.
pub spec fn is_inside(part: Rect, whole: Rect) -> Bool {
  whole.left <= part.left
    and part.right <= whole.right
    and whole.top <= part.top
    and part.bottom <= whole.bottom
}

// Whether the two cells on either side of a wall, at one point along it, are one in each room.
pub spec fn separates(axis: Axis, at: Int, along: Int, a: Rect, b: Rect) -> Bool {
  a.level == b.level and match axis {
    :vertical => (covers(a, at - 1, along) and covers(b, at, along))
      or (covers(b, at - 1, along) and covers(a, at, along))
    :horizontal => (covers(a, along, at - 1) and covers(b, along, at))
      or (covers(b, along, at - 1) and covers(a, along, at))
  }
}

pub spec fn overlap(a: Rect, b: Rect) -> Bool {
  max(a.left, b.left) < min(a.right, b.right) and max(a.top, b.top) < min(a.bottom, b.bottom)
}

spec fn meet_at_a_corner(a: Rect, b: Rect) -> Bool {
  (a.right == b.left or b.right == a.left) and (a.bottom == b.top or b.bottom == a.top)
}

// How far two rectangles overlap from west to east, and from north to south. A gap is negative.
pub fn common_extent(a: Rect, b: Rect) -> (Int, Int) {
  (min(a.right, b.right) - max(a.left, b.left), min(a.bottom, b.bottom) - max(a.top, b.top))
}

// Returns the part of `a` that's over or under `b`, or none if they're apart or only line up.
pub fn common_part(a: Rect, b: Rect) -> Rect? {
  claim (result is not none) == overlap(a, b)
  claim if result is some(part) {
    every x: Int, y: Int { covers(part, x, y) == (covers(a, x, y) and covers(b, x, y)) }
  }

  (left, right) = (max(a.left, b.left), min(a.right, b.right))
  (top, bottom) = (max(a.top, b.top), min(a.bottom, b.bottom))
  if left < right and top < bottom {
    Rect { left, top, right, bottom, level: a.level }
  } else {
    none
  }
}

// How much two things on the same floor are in each other's way.
pub fn common_area(a: Rect, b: Rect) -> Int {
  if a.level == b.level and common_part(a, b) is some(part) { part.area() } else { 0 }
}

// Returns the wall between two rooms, or none if they're apart, on different floors, or only their
// corners touch.
pub fn shared_wall(a: Rect, b: Rect) -> Wall? {
  // It has one room on each side for its whole length.
  claim if result is some(wall) {
    wall.from < wall.to
      and every along in wall.from..wall.to { separates(wall.axis, wall.at, along, a, b) }
  }

  // No stretch of wall between them is overlooked.
  claim every axis: Axis, at: Int, along: Int {
    if separates(axis, at, along, a, b) and not overlap(a, b) {
      result is some(wall) and wall.axis == axis and wall.at == at and wall.from <= along < wall.to
    }
  }

  left = max(a.left, b.left)
  right = min(a.right, b.right)
  top = max(a.top, b.top)
  bottom = min(a.bottom, b.bottom)

  // The search spends much of its time here, and most pairs of rooms fail this one test.
  if min(right - left, bottom - top) != 0 { return none }
  if a.level != b.level or a.is_empty() or b.is_empty() { return none }

  if left == right and top < bottom {
    Wall { axis: :vertical, at: left, from: top, to: bottom }
  } else if top == bottom and left < right {
    Wall { axis: :horizontal, at: top, from: left, to: right }
  } else {
    none
  }
}

// Whether two rooms share enough wall for a door.
pub fn adjoin(a: Rect, b: Rect) -> Bool {
  claim if meet_at_a_corner(a, b) or a.level != b.level { not result }

  shared_wall(a, b) is some(wall) and wall.length() >= door_width
}

// Whether a room has at least a door's width of wall on this side of the outline.
pub fn lies_along(room: Rect, outline: Rect, side: Side) -> Bool {
  claim result == match side {
    :north => room.top == outline.top and room.right - room.left >= door_width
    :south => room.bottom == outline.bottom and room.right - room.left >= door_width
    :west => room.left == outline.left and room.bottom - room.top >= door_width
    :east => room.right == outline.right and room.bottom - room.top >= door_width
  }

  wall = room.wall(side)
  wall.at == outline.wall(side).at and wall.length() >= door_width
}
