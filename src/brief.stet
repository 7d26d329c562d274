// What the buyers and the builder said at their meeting, and what it takes to meet each wish.
import ./geometry { Rect, Side, adjoin, lies_along, shared_wall }
import ./layout { Layout }

// This is far beyond any home, and keeps the arithmetic on areas and proportions in range.
pub type Amount = Int where 1 <= it <= 9999

pub data Room {
  name: Text,
  square_meters: Amount,
  is_private: Bool = false,
  is_outdoor: Bool = false,
}

// What a wish asks of its room. Rooms are known by their positions in the brief.
pub type Want = adjoins(Size) | avoids(Size) | faces_water | faces_dock

pub data Wish { room: Size, want: Want, is_essential: Bool = false }

// The outline's proportions, from west to east and from north to south.
pub data Shape { width: Amount, height: Amount }

// Any side that faces neither the dock nor open water faces a neighbor.
pub data Berth { dock: Side, water: List<Side> } where water.size > 0, not water.has(dock)

pub data Brief {
  title: Text,
  shape: Shape,
  berth: Berth,
  rooms: List<Room>,
  entrance: Size,
  wishes: List<Wish>,
} where entrance < rooms.size

pub fn Wish.is_met(self, berth: Berth, layout: Layout) -> Bool {
  room = layout.rects[@room]
  match @want {
    :adjoins(other) => adjoin(room, layout.rects[other])
    :avoids(other) => shared_wall(room, layout.rects[other]) is none
    :faces_water => berth.has_water_view(room, layout.outline)
    :faces_dock => lies_along(room, layout.outline, berth.dock)
  }
}

pub fn Berth.has_water_view(self, room: Rect, outline: Rect) -> Bool {
  @water.any(side => lies_along(room, outline, side))
}

pub fn Brief.wishes_to_adjoin(self, a: Size, b: Size) -> Bool {
  @wishes.any(wish => {
    (wish.room == a and wish.want == :adjoins(b)) or (wish.room == b and wish.want == :adjoins(a))
  })
}

pub fn Brief.describe(self, wish: Wish) -> Text {
  name = @rooms[wish.room].name
  match wish.want {
    :adjoins(other) => "{name} adjoins {@rooms[other].name}"
    :avoids(other) => "{name} avoids {@rooms[other].name}"
    :faces_water => "{name} faces the water"
    :faces_dock => "{name} faces the dock"
  }
}
