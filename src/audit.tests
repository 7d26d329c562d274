// Goes from a generated meeting's text to its SVG pages, and checks the spec's rules on what's
// drawn. It judges only by the pictures, and uses none of the program's geometry.
import random
import ./meetings { Meeting, random_meeting, sides }
import ./page
import ./parse { parse }
import ./search { Plan, find_sketches }
import ./sketch { Rejection }

data Box { left: Int, top: Int, right: Int, bottom: Int }

// The first `count` whole numbers in a line of SVG.
fn numbers(line: Str, count: Size) -> List<Int> {
  line.split_in(ascii_set("' ML")).filter_map(word => word.to_int()).first_items(count).map(n => n)
}

fn drawn_rooms(svg: Str) -> List<Box> {
  svg.lines().filter(line => line.contains("<rect class='room'")).map(line => {
    [x, y, width, height] = numbers(line.cut_text("class='room'").1 else "", 4) else panic("no box")
    Box { left: x, top: y, right: x + width, bottom: y + height }
  })
}

// Each is a box with no thickness. The front door comes first.
fn drawn_doors(svg: Str) -> List<Box> {
  svg.lines().filter(line => line.contains("<path class='door'")).map(line => {
    [x1, y1, x2, y2] = numbers(line.cut_text("class='door'").1 else "", 4) else panic("no line")
    Box { left: min(x1, x2), top: min(y1, y2), right: max(x1, x2), bottom: max(y1, y2) }
  })
}

fn Box.area(self) -> Int { (@right - @left) * (@bottom - @top) }

fn Box.holds(self, other: Box) -> Bool {
  @left <= other.left and other.right <= @right and @top <= other.top and other.bottom <= @bottom
}

// The points that two boxes have in common, edges included.
fn common(a: Box, b: Box) -> Box? {
  (left, right) = (max(a.left, b.left), min(a.right, b.right))
  (top, bottom) = (max(a.top, b.top), min(a.bottom, b.bottom))
  if left <= right and top <= bottom { Box { left, top, right, bottom } } else { none }
}

fn contact(a: Box, b: Box) -> Int {
  both = common(a, b) else return 0
  both.right - both.left + both.bottom - both.top
}

fn Box.edge(self, side: Str) -> Box {
  match side {
    "north" => Box { ..self, bottom: @top }
    "south" => Box { ..self, top: @bottom }
    "west" => Box { ..self, right: @left }
    else => Box { ..self, left: @right }
  }
}

// Checks one page, and returns which of its rooms adjoin each other, the dock and the water.
fn audit(meeting: Meeting, svg: Str) -> List<Bool> {
  (rooms, doors) = (drawn_rooms(svg), drawn_doors(svg))
  right = rooms.map(room => room.right).max() else panic("no rooms")
  bottom = rooms.map(room => room.bottom).max() else panic("no rooms")
  outline = Box { left: 0, top: 0, right, bottom }
  (dock, water) = (outline.edge(meeting.dock), meeting.water.map(side => outline.edge(side)))

  expect rooms.size == meeting.rooms.size and rooms.sum(room => room.area()) == outline.area()
  for at, room in rooms {
    expect room.area() > 0 and outline.holds(room)
    expect rooms[..at].all(other => (common(room, other)?.area() else 0) == 0)
  }

  expect dock.holds(doors[0]) and rooms[meeting.entrance].holds(doors[0])
  var reached = Set.of([meeting.entrance])
  for _ in rooms {
    for from, a in rooms {
      for to, b in rooms {
        has_door = doors[1..].any(door => a.holds(door) and b.holds(door))
        if has_door and reached.has(from) and not meeting.rooms[from].is_private { reached.add(to) }
      }
    }
  }

  expect reached.size == rooms.size

  door = contact(doors[0], doors[0])
  rows = svg.lines().filter(line => line.contains("class='met'") or line.contains("class='missed'"))
  expect rows.size == meeting.requests.size
  for at, request in meeting.requests {
    room = rooms[request.room]
    is_met = match request.ask {
      :adjoins(other) => contact(room, rooms[other]) > door
      :avoids(other) => contact(room, rooms[other]) == 0
      :faces_water => water.any(edge => contact(room, edge) > door)
      :faces_dock => contact(room, dock) > door
    }

    expect rows[at].contains("class='met'") == is_met
    expect is_met or not request.is_essential
  }

  // The outline has the meeting's shape, apart from rounding that's well under a door's width.
  (across, down) = meeting.shape
  expect (right * down - bottom * across).abs() < max(across, down) * door / 4

  rooms.flat_map(room => (rooms + [dock]).map(other => contact(room, other) > door))
    + rooms.map(room => water.any(edge => contact(room, edge) > door))
}

// Checks each page that a short search finds, and returns how many there were.
fn audit_meeting(meeting: Meeting, seed: Int) -> Size {
  plan = Plan { count: 3, seed, runs: 1, steps_per_room: 20 }
  sketches = find_sketches(parse(meeting.text()), plan) catch Rejection(_) { return 0 }
  expect Set.of(sketches.map(sketch => audit(meeting, page.svg(sketch, 1)))).size == sketches.size
  sketches.size
}

test "every page keeps the spec's rules, and no two are alike" (seed: u32) {
  var rng = random.new(seed)
  _ = audit_meeting(random_meeting(edit rng), seed)
}

// The test above says nothing about a meeting that gets no sketch, and a quick run gives it only a
// few seeds. These meetings are checked on every run.
test "most generated meetings do get sketches, and those are of every kind" {
  set_time_limit(120s)
  var rng = random.new(1)
  meetings = List.filled_by(40, _ => random_meeting(edit rng))
  served = meetings.filter(meeting => audit_meeting(meeting, 1) > 0)
  expect served.size >= 30

  for side in sides { expect served.any(meeting => meeting.dock == side) }
  for count in 1..=3 { expect served.any(meeting => meeting.water.size == count) }
  expect served.any(meeting => meeting.shape.0 < meeting.shape.1)
  expect served.any(meeting => meeting.entrance > 0)
  expect served.any(meeting => meeting.rooms[meeting.entrance].is_outdoor)
  rooms = served.flat_map(meeting => meeting.rooms)
  expect Set.of(rooms.map(room => (room.is_private, room.is_outdoor))).size == 4
}
