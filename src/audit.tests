// Goes from a generated meeting's text to its SVG pages, and checks the spec's rules on what's
// drawn. It judges only by the pictures, and uses none of the program's geometry.
import random { Rng }
import ./page
import ./parse { parse }
import ./search { Plan, find_sketches }

data Box { left: Int, top: Int, right: Int, bottom: Int }

// `object` is "water", "dock" or a room's number.
data Request { is_essential: Bool, room: Int, verb: Text, object: Text }

// Room 0 is the entrance.
data Meeting {
  sizes: List<Int>,
  is_private: List<Bool>,
  dock: Text,
  water: Text,
  requests: List<Request>,
}

fn random_meeting(edit rng: Rng) -> Meeting {
  room_count = rng.between(1, 7)
  var sides: List<Text> = ["north", "east", "south", "west"], requests = List<Request>()
  rng.shuffle(edit sides)
  for room in 0..room_count {
    for object in ["water", "dock"] {
      if rng.chance(0.3) {
        requests.push(Request { is_essential: rng.chance(0.3), room, verb: "faces", object })
      }
    }

    for other in 0..room {
      verb = if rng.chance(0.7) { "adjoins" } else { "avoids" }
      if rng.chance(0.4) {
        requests.push(Request { is_essential: rng.chance(0.3), room, verb, object: "{other}" })
      }
    }
  }

  Meeting {
    sizes: List.filled_by(room_count, _ => rng.between(2, 30)),
    is_private: List.filled_by(room_count, room => room > 0 and rng.chance(0.5)),
    dock: sides[0],
    water: sides[1],
    requests,
  }
}

fn Meeting.text(self) -> Text {
  var text = "dock: {@dock}\nwater: {@water}\n"
  for room, size in @sizes {
    kind = if room == 0 { ", entrance" } else if @is_private[room] { ", private" } else { "" }
    text.add("room: {room}, {size}{kind}\n")
  }

  for request in @requests {
    key = if request.is_essential { "must" } else { "wish" }
    text.add("{key}: {request.room} {request.verb} {request.object}\n")
  }

  text
}

// The first `count` whole numbers in a line of SVG.
fn numbers(line: Str, count: Size) -> List<Int> {
  line.split_in(ascii_set("' ML")).filter_map(word => word.to_int()).first_items(count).map(n => n)
}

fn drawn_rooms(svg: Str) -> List<Box> {
  svg.lines().filter(line => line.contains("<rect class='room'")).map(line => {
    [x, y, width, height] = numbers(line.cut_text("class='room'").1 else "", 4) else panic("no box")
    Box { left: x, top: y, right: x + width, bottom: y + height }
  })
}

// Each is a box with no thickness. The front door comes first.
fn drawn_doors(svg: Str) -> List<Box> {
  svg.lines().filter(line => line.contains("<path class='door'")).map(line => {
    [x1, y1, x2, y2] = numbers(line.cut_text("class='door'").1 else "", 4) else panic("no line")
    Box { left: min(x1, x2), top: min(y1, y2), right: max(x1, x2), bottom: max(y1, y2) }
  })
}

fn Box.area(self) -> Int { (@right - @left) * (@bottom - @top) }

fn Box.holds(self, other: Box) -> Bool {
  @left <= other.left and other.right <= @right and @top <= other.top and other.bottom <= @bottom
}

// The points that two boxes have in common, edges included.
fn common(a: Box, b: Box) -> Box? {
  (left, right) = (max(a.left, b.left), min(a.right, b.right))
  (top, bottom) = (max(a.top, b.top), min(a.bottom, b.bottom))
  if left <= right and top <= bottom { Box { left, top, right, bottom } } else { none }
}

fn contact(a: Box, b: Box) -> Int {
  both = common(a, b) else return 0
  both.right - both.left + both.bottom - both.top
}

fn Box.edge(self, side: Str) -> Box {
  match side {
    "north" => Box { ..self, bottom: @top }
    "south" => Box { ..self, top: @bottom }
    "west" => Box { ..self, right: @left }
    else => Box { ..self, left: @right }
  }
}

// Checks one page, and returns which of its rooms adjoin each other, the dock and the water.
fn audit(meeting: Meeting, svg: Str) -> List<Bool> {
  (rooms, doors) = (drawn_rooms(svg), drawn_doors(svg))
  right = rooms.map(room => room.right).max() else panic("no rooms")
  bottom = rooms.map(room => room.bottom).max() else panic("no rooms")
  outline = Box { left: 0, top: 0, right, bottom }
  (dock, water) = (outline.edge(meeting.dock), outline.edge(meeting.water))

  expect rooms.size == meeting.sizes.size and rooms.sum(room => room.area()) == outline.area()
  for at, room in rooms {
    expect room.area() > 0 and outline.holds(room)
    expect rooms[..at].all(other => (common(room, other)?.area() else 0) == 0)
  }

  expect dock.holds(doors[0]) and rooms[0].holds(doors[0])
  var reached = Set.of([0])
  for _ in rooms {
    for from, a in rooms {
      for to, b in rooms {
        has_door = doors[1..].any(door => a.holds(door) and b.holds(door))
        if has_door and reached.has(from) and not meeting.is_private[from] { reached.add(to) }
      }
    }
  }

  expect reached.size == rooms.size

  door = contact(doors[0], doors[0])
  rows = svg.lines().filter(line => line.contains("class='met'") or line.contains("class='missed'"))
  expect rows.size == meeting.requests.size
  for at, request in meeting.requests {
    object = match request.object {
      "water" => water
      "dock" => dock
      else => rooms[request.object.to_int() else panic("no room")]
    }

    length = contact(rooms[request.room], object)
    is_met = if request.verb == "avoids" { length == 0 } else { length > door }
    expect rows[at].contains("class='met'") == is_met
    expect is_met or not request.is_essential
  }

  rooms.flat_map(room => (rooms + [dock, water]).map(other => contact(room, other) > door))
}

test "every page keeps the spec's rules, and no two are alike" (seed: u32) {
  var rng = random.new(seed)
  meeting = random_meeting(edit rng)
  brief = parse(meeting.text())
  sketches = find_sketches(brief, Plan { count: 3, seed, runs: 1, steps_per_room: 20 }) catch _ {
    return
  }

  expect Set.of(sketches.map(sketch => audit(meeting, page.svg(sketch, 1)))).size == sketches.size
}

// The test above says nothing about a meeting that gets no sketch.
test "most generated meetings do get sketches" {
  var rng = random.new(1), served = 0
  for _ in 0..40 {
    brief = parse(random_meeting(edit rng).text())
    _ = find_sketches(brief, Plan { count: 1, runs: 1, steps_per_room: 20 }) catch _ { continue }
    served += 1
  }

  expect served >= 30
}
