// What makes two sketches distinct: some room adjoins another, or faces the water or the dock, in
// one of them, and doesn't even touch it in the other. So moving a wall by less than a door's width
// doesn't make a new sketch. They have to differ like that however alike rooms trade names.
//
// A trade is a list, in which each room takes the name of room `names[room]`.
import ./brief { Berth, Brief, Want, Wish, fulfills }
import ./geometry { adjoin }
import ./layout { Layout }
import ./verdict { are_opposed, is_far_from, judge }

pub spec fn differ(brief: Brief, a: Layout, b: Layout) -> Bool {
  every names: List<Size> { not is_repeat_by(names, brief, a, b) }
}

// Whether a trade of names turns `a` into a layout that no wish, asked for or not, tells from `b`.
pub spec fn is_repeat_by(names: [Size], brief: Brief, a: Layout, b: Layout) -> Bool {
  is_trade(brief, names) and every wish: Wish { not tells_apart(wish, names, brief.berth, a, b) }
}

// Each room takes the name of one that's alike, or keeps its own, and no name is taken twice.
pub spec fn is_trade(brief: Brief, names: [Size]) -> Bool {
  names.size == brief.rooms.size
    and names.all_distinct(name => name)
    and every room, name in names { name < names.size and brief.are_alike(room, name) }
}

// Whether one of the layouts meets a wish, and the other is far from it.
pub spec fn tells_apart(wish: Wish, names: [Size], berth: Berth, a: Layout, b: Layout) -> Bool {
  (fulfills(a, berth, wish) and is_far_from(b, berth, renamed(wish, names)))
    or (fulfills(b, berth, renamed(wish, names)) and is_far_from(a, berth, wish))
}

pub spec fn renamed(wish: Wish, names: [Size]) -> Wish {
  want: Want = match wish.want {
    :adjoins(other) => :adjoins(names.get(other) else other)
    :avoids(other) => :avoids(names.get(other) else other)
    :faces_water | :faces_dock => wish.want
  }

  Wish { room: names.get(wish.room) else wish.room, want }
}

pub fn are_distinct(brief: Brief, a: Layout, b: Layout) -> Bool {
  require a.rects.size == brief.rooms.size, b.rects.size == brief.rooms.size
  claim result == differ(brief, a, b)

  not Original(brief, a).is_repeated_by(brief, b)
}

// A layout that others are compared with. `order` is the order in which its rooms are renamed,
// which only affects how long a comparison takes.
pub type Original { pub readonly layout: Layout, order: List<Size> }

// Twenty cabins can trade names in 2 * 10^18 ways. So the rooms that have no choice of name go
// first, and then always the one with the most neighbors among those before it. Few names can fit
// such a room, and a wrong one is soon found out.
pub fn Original.new(brief: Brief, layout: Layout) -> Original {
  require layout.rects.size == brief.rooms.size
  claim result.layout == layout

  var order = List.filled_by(brief.rooms.size, room => Size(room))
  is_unique = order.map(room => order.count(other => brief.are_alike(room, other)) == 1)
  for at in 0..order.size {
    next = order[at..].find_max_by(room => {
      (is_unique[room], order[..at].count(other => adjoin(layout.rects[room], layout.rects[other])))
    })

    order.swap(at, at + (next else panic("a room is left")))
  }

  Original { layout, order }
}

pub fn Original.is_repeated_by(self, brief: Brief, other: Layout) -> Bool {
  require @layout.rects.size == brief.rooms.size, other.rects.size == brief.rooms.size
  claim result == not differ(brief, @layout, other)

  var names = List.filled(brief.rooms.size, Size(0))
  @finish_trade(brief, other, 0, edit names)
}

// The first `done` rooms in the order have their new names. This tries every way to name the rest,
// and returns whether one of them gives `other`.
fn Original.finish_trade(
  self,
  brief: Brief,
  other: Layout,
  done: Size,
  edit names: List<Size>,
) -> Bool {
  room = @order.get(done) else return true
  for name in 0..names.size {
    if not brief.are_alike(room, name) { continue }
    names[room] = name
    if @name_fits(brief.berth, other, done, names)
        and @finish_trade(brief, other, done + 1, edit names) {
      return true
    }
  }

  false
}

// Whether the room at `at` in the order has a name that no room before it took, and stands to those
// rooms, the water and the dock as its namesake does in `other`.
fn Original.name_fits(self, berth: Berth, other: Layout, at: Size, names: [Size]) -> Bool {
  room = @order[at]
  name = names[room]
  for earlier in reverse @order[..at] {
    if names[earlier] == name { return false }
    here = judge(@layout, berth, Wish { room, want: :adjoins(earlier) })
    there = judge(other, berth, Wish { room: name, want: :adjoins(names[earlier]) })
    if are_opposed(here, there) { return false }
  }

  [Want.faces_water, :faces_dock].all(want => {
    judge(@layout, berth, Wish { room, want }) == judge(other, berth, Wish { room: name, want })
  })
}
