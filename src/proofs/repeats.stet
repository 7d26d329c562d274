part of repeats

// The search looks at each pair of rooms just once, and only from the later one in the order.
proof fn match_is_repeat(brief: Brief, a: Survey, b: Survey, order: [Size], names: [Size]) {
  require is_survey_for(brief, a), is_survey_for(brief, b), lists_each_room(order, brief.rooms.size)
  require match_up(brief, a, b, order, names)
  claim is_repeat_by(names, brief, a.layout, b.layout)

  pigeonhole_in_range(order, room => room, 0, order.size)
  prove every room, name in names {
    name < names.size
      and brief.are_alike(room, name)
      and a.rooms[room].water == b.rooms[name].water
      and a.rooms[room].dock == b.rooms[name].dock
  }

  prove every room, name in names {
    every other in 0..names.size {
      (other == room or names[other] != name)
        and not are_opposed(a.rooms[room].walls[other], b.rooms[name].walls[names[other]])
    }
  } by {
    walls_are_mutual(a)
    walls_are_mutual(b)
  }
}

proof fn walls_are_mutual(survey: Survey) {
  claim every room, place in survey.rooms {
    place.walls[room] == :far
      and every other, wall in place.walls { wall == survey.rooms[other].walls[room] }
  }
}

// If one layout repeats another, the names can be traded back.
pub proof fn differ_is_mutual(brief: Brief, a: Layout, b: Layout) {
  require a.rects.size == brief.rooms.size, b.rects.size == brief.rooms.size
  claim if differ(brief, a, b) { differ(brief, b, a) }

  prove every names: List<Size> {
    if is_repeat_by(names, brief, b, a) { not differ(brief, a, b) }
  } by {
    trade_back(names, brief, b, a)
  }
}

spec fn inverse(names: [Size]) -> List<Size> {
  range_list(0, names.size)
    .map(name => Size.of(names.find_where(taken => taken == name) else 0) else 0)
}

proof fn trade_back(names: List<Size>, brief: Brief, a: Layout, b: Layout) {
  require a.rects.size == brief.rooms.size, b.rects.size == brief.rooms.size
  require is_repeat_by(names, brief, a, b)
  claim not differ(brief, b, a)

  spec back = inverse(names)
  pigeonhole_in_range(names, name => name, 0, names.size)
  prove back.size == names.size
  prove every name, room in back { room < names.size and names[room] == name }
  prove every wish: Wish { not tells_apart(wish, back, brief.berth, b, a) }
}
