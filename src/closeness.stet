// How close a layout is to meeting a wish, whether or not the buyers asked for it. Only its
// walls count here, and not its doors.
import ./brief { Berth, Wish, common_wall, walls_allow }
import ./geometry { door_width, shared_wall }
import ./layout { Layout }

// A wish is `allowed` if the right doors would meet it. Rooms that share a sliver of wall are
// `near` to adjoining.
pub type Closeness = allowed | near | far

// Whether it would take more than a nudge to a wall for a layout to meet a wish. No layout is
// far from backing onto, avoiding or overlying, so those never tell two sketches apart.
pub spec fn is_far_from(layout: Layout, berth: Berth, wish: Wish) -> Bool {
  match wish.want {
    :adjoins(other) => layout.rects.get(wish.room) is some(room)
      and layout.rects.get(other) is some(rect)
      and common_wall(room, rect) <= 0
    :backs_onto(_) | :avoids(_) | :overlies(_) => false
    :faces_water | :faces_dock => not walls_allow(layout, berth, wish)
  }
}

pub spec fn closeness_to(layout: Layout, berth: Berth, wish: Wish) -> Closeness {
  if walls_allow(layout, berth, wish) { return :allowed }
  if is_far_from(layout, berth, wish) { :far } else { :near }
}

pub fn measure(layout: Layout, berth: Berth, wish: Wish) -> Closeness {
  claim result == closeness_to(layout, berth, wish)

  match wish.want {
    :adjoins(other) => {
      wall = shared_wall(layout.rects[wish.room], layout.rects[other]) else return :far
      if wall.length() >= door_width { :allowed } else { :near }
    }
    :backs_onto(_) | :avoids(_) | :overlies(_) => if wish.has_its_walls(berth, layout) {
      :allowed
    } else {
      :near
    }
    :faces_water | :faces_dock => if wish.has_its_walls(berth, layout) { :allowed } else { :far }
  }
}

pub fn are_opposed(a: Closeness, b: Closeness) -> Bool {
  (a, b) is (:allowed, :far) | (:far, :allowed)
}

// How close a room is to facing the water and the dock, and to adjoining each room.
pub data Place { water: Closeness, dock: Closeness, walls: List<Closeness> }

// The places of all of a layout's rooms, for when they'll be looked up many times.
pub type Survey {
  pub readonly rooms: List<Place>,
  pub readonly berth: ProofOnly<Berth>,
  pub readonly layout: ProofOnly<Layout>,
}
  claim @rooms.size == @layout.rects.size
  claim every room, place in @rooms {
    place.water == closeness_to(@layout, @berth, Wish { room, want: :faces_water })
      and place.dock == closeness_to(@layout, @berth, Wish { room, want: :faces_dock })
      and place.walls.size == @rooms.size
      and every other, wall in place.walls {
        wall == closeness_to(@layout, @berth, Wish { room, want: :adjoins(other) })
      }
  }

pub fn Survey.new(berth: Berth, layout: Layout) -> Survey {
  claim result.berth == berth and result.layout == layout

  rooms = List.filled_by(layout.rects.size, room => Place {
    water: measure(layout, berth, Wish { room, want: :faces_water }),
    dock: measure(layout, berth, Wish { room, want: :faces_dock }),
    walls: List.filled_by(layout.rects.size, other => measure(layout, berth, Wish {
      room,
      want: :adjoins(other),
    })),
  })

  Survey { rooms, berth: proof_only(berth), layout: proof_only(layout) }
}
