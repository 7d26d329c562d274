// An outline that's divided among numbered rooms. On each floor one room starts with all of it, and
// the only way to change that is to slice a piece off a room, so there's never a gap or an overlap.
part proofs/layout

import ./geometry { Axis, Level, Rect, covers, overlap, separates }

// A room that hasn't been given any space yet has an empty rectangle.
pub type Layout {
  pub readonly outline: Rect,
  pub readonly rects: List<Rect>,
  pub readonly has_upper_floor: Bool = false,
}
  claim every rect in @rects { rect.level == :lower or @has_upper_floor }

  // On each floor, each cell of the outline is in exactly one room, and no room has a cell outside
  // it.
  claim every level: Level, x: Int, y: Int {
    @rects.count(rect => rect.level == level and covers(rect, x, y))
      == if covers(@outline, x, y) and (level == :lower or @has_upper_floor) { 1 } else { 0 }
  }

const no_space = Rect { left: 0, top: 0, right: 0, bottom: 0 }

pub fn Layout.new(outline: Rect, room_count: Size, first_room: Size) -> Layout {
  require first_room < room_count
  claim result.outline == outline and result.rects.size == room_count

  var rects = List.filled(room_count, no_space)
  rects[first_room] = outline.on(:lower)
  Layout { outline, rects }
}

pub fn Layout.add_upper_floor(edit self, first_room: Size) {
  require not @has_upper_floor, first_room < @rects.size, @rects[first_room].is_empty()
  claim @outline == old @outline and @rects.size == (old @rects).size

  @has_upper_floor = true
  @rects[first_room] = @outline.on(:upper)
}

// Runs a wall across `room`, `offset` from its west or north side, and gives `newcomer` the part
// that's beyond the wall, on the same floor.
pub fn Layout.slice(edit self, room: Size, newcomer: Size, axis: Axis, offset: Size) {
  require room < @rects.size, newcomer < @rects.size, room != newcomer
  require @rects[newcomer].is_empty(), offset <= @span(room, axis)
  claim @outline == old @outline and @rects.size == (old @rects).size

  whole = @rects[room]
  match axis {
    :vertical => {
      @rects[room] = Rect { ..whole, right: whole.left + offset }
      @rects[newcomer] = Rect { ..whole, left: whole.left + offset }
    }
    :horizontal => {
      @rects[room] = Rect { ..whole, bottom: whole.top + offset }
      @rects[newcomer] = Rect { ..whole, top: whole.top + offset }
    }
  }
}

// The distance across a room that a wall with this axis would divide.
pub fn Layout.span(self, room: Size, axis: Axis) -> Size {
  require room < @rects.size

  match axis {
    :vertical => @rects[room].width()
    :horizontal => @rects[room].height()
  }
}
