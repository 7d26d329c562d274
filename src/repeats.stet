// What makes two sketches distinct: some room adjoins another, or faces the water or the dock, in
// one of them, and doesn't even touch it in the other. So moving a wall by less than a door's width
// doesn't make a new sketch. They have to differ like that however alike rooms trade names.
//
// A trade is a list, in which each room takes the name of room `names[room]`.
part proofs/repeats

import ./brief { Berth, Brief, Want, Wish, walls_allow }
import ./closeness { Place, Survey, are_opposed, is_far_from }
import ./layout { Layout }

pub spec fn differ(brief: Brief, a: Layout, b: Layout) -> Bool {
  every names: List<Size> { not is_repeat_by(names, brief, a, b) }
}

// Whether a trade of names turns `a` into a layout that no wish, asked for or not, tells from `b`.
pub spec fn is_repeat_by(names: [Size], brief: Brief, a: Layout, b: Layout) -> Bool {
  is_trade(brief, names) and every wish: Wish { not tells_apart(wish, names, brief.berth, a, b) }
}

// Each room takes the name of one that's alike, or keeps its own, and no name is taken twice.
pub spec fn is_trade(brief: Brief, names: [Size]) -> Bool {
  names.size == brief.rooms.size
    and names.all_distinct(name => name)
    and every room, name in names { name < names.size and brief.are_alike(room, name) }
}

// Whether one of the layouts meets a wish, and the other is far from it.
spec fn tells_apart(wish: Wish, names: [Size], berth: Berth, a: Layout, b: Layout) -> Bool {
  (walls_allow(a, berth, wish) and is_far_from(b, berth, renamed(wish, names)))
    or (walls_allow(b, berth, renamed(wish, names)) and is_far_from(a, berth, wish))
}

pub spec fn renamed(wish: Wish, names: [Size]) -> Wish {
  want: Want = match wish.want {
    :adjoins(other) => :adjoins(names.get(other) else other)
    :backs_onto(other) => :backs_onto(names.get(other) else other)
    :avoids(other) => :avoids(names.get(other) else other)
    :overlies(other) => :overlies(names.get(other) else other)
    :faces_water | :faces_dock => wish.want
  }

  Wish { room: names.get(wish.room) else wish.room, want }
}

pub fn are_distinct(brief: Brief, a: Layout, b: Layout) -> Bool {
  require a.rects.size == brief.rooms.size, b.rects.size == brief.rooms.size
  claim result == differ(brief, a, b)

  not Original(brief, a).is_repeated_by(brief, Survey(brief.berth, b))
}

// A layout that others are compared with. `order` is the order in which its rooms are renamed,
// which only affects how long a comparison takes.
pub type Original { pub readonly survey: Survey, order: List<Size> }
  claim lists_each_room(@order, @survey.rooms.size)

spec fn lists_each_room(order: [Size], room_count: Int) -> Bool {
  order.size == room_count
    and order.all_distinct(room => room)
    and every room in order { room < room_count }
}

// Twenty cabins can trade names in 2 * 10^18 ways. So the rooms that have no choice of name go
// first, and then always the one with the most neighbors among those before it. Few names can fit
// such a room, and a wrong one is soon found out. A tie goes to the room with the latest neighbor,
// since `fits` looks at the latest rooms first.
pub fn Original.new(brief: Brief, layout: Layout) -> Original {
  require layout.rects.size == brief.rooms.size
  claim result.survey.layout == layout and result.survey.berth == brief.berth

  survey = Survey(brief.berth, layout)
  var order = List.filled_by(brief.rooms.size, room => Size(room))
  is_unique = order.map(room => order.count(other => brief.are_alike(room, other)) == 1)
  for at in 0..order.size {
    next = order[at..].find_max_by(room => {
      adjoins = order[..at].map(earlier => survey.rooms[room].walls[earlier] == :allowed)
      (is_unique[room], adjoins.count(does_adjoin => does_adjoin), adjoins.reversed())
    })

    order.swap(at, at + (next else panic("a room is left")))
  }

  Original { survey, order }
}

pub fn Original.is_repeated_by(self, brief: Brief, other: Survey) -> Bool {
  proved require is_survey_for(brief, @survey), is_survey_for(brief, other)
  claim result == not differ(brief, @survey.layout, other.layout)

  var names = List.filled(brief.rooms.size, Size(0))
  is_found = @finish_trade(brief, other, 0, edit names)
  prove if is_found { is_repeat_by(names, brief, @survey.layout, other.layout) } by {
    match_is_repeat(brief, @survey, other, @order, names)
  }

  is_found
}

pub spec fn is_survey_for(brief: Brief, survey: Survey) -> Bool {
  survey.berth == brief.berth and survey.layout.rects.size == brief.rooms.size
}

// The first `done` rooms in the order have their new names. This tries every way to name the rest,
// and returns whether one of them gives `other`.
fn Original.finish_trade(
  self,
  brief: Brief,
  other: Survey,
  done: Size,
  edit names: List<Size>,
) -> Bool {
  proved require is_survey_for(brief, @survey), is_survey_for(brief, other), done <= @order.size
  proved require match_up(brief, @survey, other, @order[..done], names)
  claim names.size == (old names).size and agree_on(@order[..done], names, old names)
  claim if result { match_up(brief, @survey, other, @order, names) }

  // No trade is overlooked.
  claim every trade: List<Size> {
    if match_up(brief, @survey, other, @order, trade)
        and agree_on(@order[..done], trade, old names) {
      result
    }
  }

  room = @order.get(done) else return true
  for name, namesake in other.rooms {
    invariant names.size == (old names).size and agree_on(@order[..done], names, old names)
    invariant every trade: List<Size> {
      if match_up(brief, @survey, other, @order, trade)
          and agree_on(@order[..done], trade, old names) {
        trade[room] >= name
      }
    }

    // Alike rooms are on one floor, which is the quickest thing to rule out.
    if brief.rooms[name].level == brief.rooms[room].level
        and fits(@survey.rooms[room], namesake, name, @order[..done], names)
        and brief.are_alike(room, name) {
      names[room] = name
      if @finish_trade(brief, other, done + 1, edit names) { return true }
    }
  }

  false
}

// Whether a name is free, and a room stands to the water, the dock and the rooms that are `named`
// as its namesake does.
fn fits(room: Place, namesake: Place, name: Size, named: [Size], names: [Size]) -> Bool {
  for earlier in reverse named {
    if are_opposed(room.walls[earlier], namesake.walls[names[earlier]]) or names[earlier] == name {
      return false
    }
  }

  room.water == namesake.water and room.dock == namesake.dock
}

spec fn agree_on(rooms: [Size], a: [Size], b: [Size]) -> Bool {
  every room in rooms { a.get(room) == b.get(room) }
}

// Whether each of these rooms has a name that fits, given the rooms before it.
spec fn match_up(brief: Brief, a: Survey, b: Survey, rooms: [Size], names: [Size]) -> Bool {
  names.size == brief.rooms.size
    and a.rooms.size == names.size
    and b.rooms.size == names.size
    and (every room in rooms {
      room < names.size
        and names[room] < names.size
        and brief.are_alike(room, names[room])
        and a.rooms[room].water == b.rooms[names[room]].water
        and a.rooms[room].dock == b.rooms[names[room]].dock
    })
    and every at, room in rooms {
      every before in 0..at {
        names[rooms[before]] != names[room]
          and not are_opposed(
            a.rooms[room].walls[rooms[before]],
            b.rooms[names[room]].walls[names[rooms[before]]],
          )
      }
    }
}
