// What the buyers and the builder said at their meeting, and the walls that each wish needs.
import ./geometry { Level, Rect, Side, adjoin, common_part, door_width, lies_along, shared_wall }
import ./layout { Layout }

// This is far beyond any home, and keeps the arithmetic on areas and proportions in range.
pub type Amount = Int where 1 <= it <= 9999

pub data Room {
  name: Text,
  square_meters: Amount,
  is_private: Bool = false,
  is_outdoor: Bool = false,
  level: Level = :lower,
}

// What a wish asks of its room. Rooms are known by their positions in the brief.
pub type Want =
  | adjoins(Size)
  | backs_onto(Size)
  | avoids(Size)
  | overlies(Size)
  | faces_water
  | faces_dock

// One room overlies another if a square this wide fits within both, which is enough for plumbing.
pub const stack_width = 8

pub data Wish { room: Size, want: Want, is_essential: Bool = false }

// The outline's proportions, from west to east and from north to south.
pub data Shape { width: Amount, height: Amount }

// Any side that faces neither the dock nor open water faces a neighbor.
pub data Berth { dock: Side, water: List<Side> } where water.size > 0, not water.has(dock)

// The two rooms that the stairs join.
pub data Stairs { lower: Size, upper: Size }

// Only a home with two floors has `stairs`.
pub data Brief {
  title: Text,
  shape: Shape,
  berth: Berth,
  rooms: List<Room>,
  entrance: Size,
  wishes: List<Wish>,
  stairs: Stairs? = none,
} where entrance < rooms.size, are_solid_walls_undisputed(wishes)

// Whether each wish to back onto a room is the only one about that wall.
fn are_solid_walls_undisputed(wishes: [Wish]) -> Bool {
  wishes.all(wish => {
    :backs_onto(other) = wish.want else return true
    wishes.all(rival => rival == wish or not rival.is_about_wall(wish.room, other))
  })
}

// Whether a layout would meet a wish, given the right doors. It's in bare coordinates, so that it
// shares nothing with the code that judges it.
pub spec fn walls_allow(layout: Layout, berth: Berth, wish: Wish) -> Bool {
  room = layout.rects.get(wish.room) else return false
  match wish.want {
    :adjoins(other) | :backs_onto(other) =>
      layout.rects.get(other) is some(rect) and common_wall(room, rect) >= door_width
    :avoids(other) => layout.rects.get(other) is some(rect)
      and if room.level == rect.level {
        common_wall(room, rect) <= 0
      } else {
        common_square(room, rect) <= 0
      }
    :overlies(other) => layout.rects.get(other) is some(rect)
      and room.level == :upper
      and rect.level == :lower
      and common_square(room, rect) >= stack_width
    :faces_water => any side in berth.water { frontage(room, layout.outline, side) >= door_width }
    :faces_dock => frontage(room, layout.outline, berth.dock) >= door_width
  }
}

// The length of wall between two rooms, which is 0 or less if there's none.
pub spec fn common_wall(a: Rect, b: Rect) -> Int {
  if a.level != b.level { return 0 }
  if a.left == a.right or a.top == a.bottom or b.left == b.right or b.top == b.bottom { return 0 }
  if a.right == b.left or b.right == a.left { return min(a.bottom, b.bottom) - max(a.top, b.top) }
  if a.bottom == b.top or b.bottom == a.top { return min(a.right, b.right) - max(a.left, b.left) }
  0
}

// The width of the largest square within both rooms, seen from above, or 0 or less if there's none.
spec fn common_square(a: Rect, b: Rect) -> Int {
  min(min(a.right, b.right) - max(a.left, b.left), min(a.bottom, b.bottom) - max(a.top, b.top))
}

// The length of a room's wall on one side of the outline.
spec fn frontage(room: Rect, outline: Rect, side: Side) -> Int {
  match side {
    :north if room.top == outline.top => room.right - room.left
    :south if room.bottom == outline.bottom => room.right - room.left
    :west if room.left == outline.left => room.bottom - room.top
    :east if room.right == outline.right => room.bottom - room.top
    else => 0
  }
}

pub inline fn Wish.has_its_walls(self, berth: Berth, layout: Layout) -> Bool {
  claim result == walls_allow(layout, berth, self)

  room = layout.rects[@room]
  match @want {
    :adjoins(other) | :backs_onto(other) => adjoin(room, layout.rects[other])
    :avoids(other) => avoid(room, layout.rects[other])
    :overlies(other) => overlies(room, layout.rects[other])
    :faces_water => berth.has_water_view(room, layout.outline)
    :faces_dock => lies_along(room, layout.outline, berth.dock)
  }
}

fn avoid(a: Rect, b: Rect) -> Bool {
  if a.level == b.level { shared_wall(a, b) is none } else { common_part(a, b) is none }
}

fn overlies(above: Rect, below: Rect) -> Bool {
  part = common_part(above, below) else return false
  above.level == :upper
    and below.level == :lower
    and min(part.width(), part.height()) >= stack_width
}

pub fn Berth.has_water_view(self, room: Rect, outline: Rect) -> Bool {
  @water.any(side => lies_along(room, outline, side))
}

// The total of one floor's rough sizes.
pub fn Brief.square_meters_on(self, level: Level) -> Int {
  @rooms.sum(room => if room.level == level { Int(room.square_meters) } else { 0 })
}

pub fn Brief.has_stairs_in(self, room: Size) -> Bool {
  @stairs is some(stairs) and (room == stairs.lower or room == stairs.upper)
}

// Alike rooms have the same size, marks and floor, and a room with the stairs is alike to no other.
// Their names and wishes don't matter.
pub fn Brief.are_alike(self, a: Size, b: Size) -> Bool {
  require a < @rooms.size, b < @rooms.size
  claim never panics

  @rooms[a].square_meters == @rooms[b].square_meters
    and @rooms[a].is_private == @rooms[b].is_private
    and @rooms[a].is_outdoor == @rooms[b].is_outdoor
    and @rooms[a].level == @rooms[b].level
    and (a == @entrance) == (b == @entrance)
    and (a == b or not (@has_stairs_in(a) or @has_stairs_in(b)))
}

// Whether this wish has a say in whether there's a door between two rooms.
pub fn Wish.is_about_wall(self, a: Size, b: Size) -> Bool {
  // The search asks this for every door that it considers, and most wishes fail this one test.
  if @room != a and @room != b { return false }

  @want is :adjoins(other) | :backs_onto(other) and other == if @room == a { b } else { a }
}

// What the buyers want of the wall between two rooms, should they share one.
pub type WallWish = indifferent | door | solid_if_possible | solid

pub fn Brief.wall_wish(self, a: Size, b: Size) -> WallWish {
  claim (result == :solid) == @forbids_door(a, b)

  wish = @wishes.first_where(wish => wish.is_about_wall(a, b)) else return :indifferent
  if wish.want is :adjoins(_) { return :door }
  if wish.is_essential { :solid } else { :solid_if_possible }
}

pub spec fn Brief.forbids_door(self, a: Size, b: Size) -> Bool {
  any wish in @wishes {
    wish.is_essential
      and ((wish.room == a and wish.want == :backs_onto(b))
        or (wish.room == b and wish.want == :backs_onto(a)))
  }
}

// Whether two briefs are for the same home, and have the same essential wishes.
pub spec fn Brief.has_same_essentials(self, other: Brief) -> Bool {
  @berth == other.berth
    and @rooms == other.rooms
    and @entrance == other.entrance
    and @stairs == other.stairs
    and (every wish in @wishes { not wish.is_essential or other.wishes.has(wish) })
    and every wish in other.wishes { not wish.is_essential or @wishes.has(wish) }
}

pub fn Brief.describe(self, wish: Wish) -> Text {
  name = @rooms[wish.room].name
  match wish.want {
    :adjoins(other) => "{name} adjoins {@rooms[other].name}"
    :backs_onto(other) => "{name} backs onto {@rooms[other].name}"
    :avoids(other) => "{name} avoids {@rooms[other].name}"
    :overlies(other) => "{name} overlies {@rooms[other].name}"
    :faces_water => "{name} faces the water"
    :faces_dock => "{name} faces the dock"
  }
}
