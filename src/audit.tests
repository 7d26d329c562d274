// Goes from a meeting's text to its SVG pages, and checks the spec's rules on what's drawn. It
// judges only by what a buyer can see, and uses none of the program's geometry.
import ./climbing { can_walk_to, has_usable_stairs }
import ./drawing { Drawing }
import ./meetings { Meeting, Request, sides }
import ./page
import ./parse { parse }
import ./picture { Box, Figure, common, contact, hidden_by_numbers, overlap }
import ./search { Settings, find_sketches }
import ./sketch { Rejection }

fn Drawing.check_outline(self) {
  for outline in @outlines {
    expect @figures[0].box().holds(outline)
    expect @rooms.filter(room => outline.holds(room)).sum(room => room.area()) == outline.area()
  }

  for at, room in @rooms {
    expect room.area() > 0 and not @rooms[..at].any(other => overlap(room, other))
  }

  // The outline has the meeting's shape, apart from rounding that's well under a door's width.
  (across, down) = @meeting.shape
  skew = @outlines[0].width() * down - @outlines[0].height() * across
  expect skew.abs() < max(across, down) * @door_width() / 4
}

// The floors are the same size and side by side, and each has its caption above it.
fn Drawing.check_captions(self) {
  captions = @words.filter(word => word.text.ends_with(" floor"))
  [lower, upper] = @outlines else {
    expect captions.is_empty()
    return
  }

  expect upper == lower.moved(upper.left - lower.left, 0) and upper.left > lower.right + 2 * 88
  expect captions.map(caption => caption.text) == ["Lower floor", "Upper floor"]
  for at, caption in captions {
    expect @beyond(@outlines[at], "north", 130).grown(88, 0).holds(caption.ink())
    expect @words.count(word => overlap(word.ink(), caption.ink())) == 1
  }
}

fn Drawing.check_flight(self) {
  expect @flights().size == @meeting.stairs.size
  [lower, upper] = @flights() else return
  (a, b) = (@rooms[@meeting.stairs[0]], @rooms[@meeting.stairs[1]])
  expect @has_flight_between(a, b) or @has_flight_between(b, a)
  expect @from_above(lower.box()) == @from_above(upper.box())
  expect has_usable_stairs(@figures) and @is_flight_clear()

  // A door's opening is drawn 70 cm wide.
  expect 7 * lower.box().length() == 24 * @door_width()
  expect 3 * lower.box().area() == lower.box().length().pow(2)
  for flight in [lower, upper] {
    expect @floors.all(
      floor => floor.layer < flight.layer or not overlap(floor.box(), flight.box())
    )
    treads = @figures[flight.layer + 1]
    expect treads.get("d").count("M") >= 8 and flight.box().holds(treads.box())
    expect 3 * treads.box().length() == flight.box().length()
  }
}

fn Drawing.is_flight_clear(self) -> Bool {
  @names_and_doors().all(thing => @flights().all(flight => not overlap(thing, flight.box())))
}

fn Drawing.check_floors(self) {
  expect Set.of(["shared", "private", "outdoor"].map(meaning => @key_color(meaning))).size == 3
  for at, room in @meeting.rooms {
    kind = if room.is_private { "private" } else if room.is_outdoor { "outdoor" } else { "shared" }
    expect @floors[at].get("fill") == @key_color(kind)

    // A private deck has the private color, so only its planks show that it's outdoors.
    planks = @figures.filter(figure => figure.layer > @floors[at].layer and are_planks(figure))
    west_wall = @rooms[at].edge("west")
    expect planks.any(figure => west_wall.holds(figure.box(end: 0))) == room.is_outdoor
  }
}

fn are_planks(figure: Figure) -> Bool { figure.get("d").contains("H") }

// Whether a freehand stroke runs the length of an edge, and doesn't stray from it.
fn traces(wall: Figure, edge: Box) -> Bool {
  stroke = wall.box(end: 2)
  if edge.height() == 0 {
    stroke.grown(0, 1).holds(edge) and edge.grown(6, 1).holds(stroke)
  } else {
    stroke.grown(1, 0).holds(edge) and edge.grown(1, 6).holds(stroke)
  }
}

fn Drawing.check_walls(self) {
  walls = @figures.filter(figure => figure.get("d").contains("Q"))
  for at, room in @rooms {
    for side in sides {
      widths = walls
        .filter(wall => traces(wall, room.edge(side)))
        .map(wall => { wall.number("stroke-width") })

      // An indoor room has a thick wall on each side, and an outdoor one a thin railing.
      expect widths.any(width => width >= 1.0 and (width < 2.0) == @meeting.rooms[at].is_outdoor)
    }
  }

  for wall in walls {
    expect @rooms.any(room => sides.any(side => traces(wall, room.edge(side))))

    // A wall shows against every floor, and each door paints out the walls that it stands in.
    expect wall.get("stroke") == @figures[0].get("fill")
    nearby = @outlines.first_where(outline => outline.grown(6, 6).holds(wall.box(end: 2)))
      else panic("a stray wall")
    expect @floors.all(floor => floor.layer < wall.layer or not nearby.holds(floor.box()))
    expect @doors.filter(door => nearby.holds(door.box())).all(door => {
      door.layer > wall.layer
        and door.number("stroke-width") > wall.number("stroke-width")
        and door.get("stroke") == @key_color("shared")
    })
  }
}

fn Drawing.check_doors(self) {
  front = @doors[0].box()
  expect @outlines[0].edge(@meeting.dock).holds(front) and @rooms[@meeting.entrance].holds(front)
  for door in @doors[1..] {
    expect door.box().length() == @door_width() and door.box().area() == 0
    expect @rooms.count(room => room.holds(door.box())) == 2
  }

  // Each door is drawn open, into a room that it serves.
  for door in @doors {
    leaf = @figures[door.layer + 1].box()
    expect leaf.length() == @door_width() and contact(leaf, door.box()) == 0
    expect @rooms.any(room => room.holds(door.box()) and room.holds(leaf))
  }

  var reached = Set.of([@meeting.entrance])
  for _ in @rooms {
    for from, a in @rooms {
      if not reached.has(from) or @meeting.rooms[from].is_private { continue }
      for to, b in @rooms {
        if @door_between(a, b) is not none or @has_flight_between(a, b) { reached.add(to) }
      }
    }
  }

  expect reached.size == @rooms.size
}

fn is_reddish(figure: Figure) -> Bool {
  color = figure.get("fill")[1..].parse_digits(16) else panic("a color is #rrggbb")
  Int(color >> 16) > Int((color >> 8) & 255) + 16
}

// A row has a disc and its number, then a tick or a cross, and then its words.
fn Drawing.check_wishes(self, number: Int) {
  rows = @discs(is_in_list: true)
  expect rows.size == @meeting.requests.size
  for at, request in @meeting.requests {
    (label, disc) = rows[at]
    is_met = @meets(request)
    expect is_met or not request.is_essential

    // Only the flight can keep a wished door out of a shared wall.
    if request.ask is :adjoins(other) and @adjoin(@rooms[request.room], @rooms[other]) {
      wall = common(@rooms[request.room], @rooms[other]) else panic("the rooms don't touch")
      expect is_met == can_walk_to(@figures, wall)
    }

    expect label == "{at + 1}" and (disc.get("class") == "met") == is_met
    expect is_reddish(disc) == not is_met

    // A cross takes two strokes, so the pen moves between them.
    expect @figures[disc.layer + 2].get("d").contains("m") == not is_met

    lines = @figures[disc.layer + 3..].split_where(figure => figure.tag != "text")[0]
    expect lines.map(line => line.text).join(" ") == @meeting.words_for(request)
    expect lines.all(line => (line.get("font-weight") == "bold") == request.is_essential)
    expect lines.all(
      line => is_reddish(line) == not is_met
        and @outlines.all(outline => line.box().left > outline.right)
    )
    expect rows[..at].all(((_, earlier)) => earlier.box().top + 20 <= disc.box().top)
  }

  headline = "Sketch {number} meets {@wishes_met()} of {rows.size} wish"
  expect @words.any(word => word.text.starts_with(headline))
  expect @words.all(word => @figures[0].box().holds(word.ink()))
  expect @words.any(word => word.text == @meeting.title)
}

// For each number that a met wish has to have, the places where it may be.
fn Drawing.places_for(self, request: Request) -> List<List<Box>> {
  room = @rooms[request.room]
  match request.ask {
    :adjoins(other) => [[@door_between(room, @rooms[other]) else panic("a wished door is missing")]]
    :backs_onto(other) => [[common(room, @rooms[other]) else panic("the rooms don't touch")]]
    :avoids(_) => []
    :overlies(other) => [[room.grown(-10, -10)], [@rooms[other].grown(-10, -10)]]
    :faces_dock => [[@beyond(room, @meeting.dock, 30)]]
    :faces_water => [
      @meeting.water.filter(side => @faces(room, side)).map(side => @beyond(room, side, 30)),
    ]
  }
}

fn Drawing.check_numbers(self) {
  numbers = @discs(is_in_list: false)
  var numbered = 0
  for at, request in @meeting.requests {
    if not @meets(request) { continue }
    for places in @places_for(request) {
      numbered += 1
      (_, disc) = numbers.first_where(((label, disc)) => {
        label == "{at + 1}" and places.any(place => place.holds(disc.box()))
      }) else panic("no number")

      expect @doors.all(
        door => door.layer < disc.layer
          or not @outline_of(door.box()).grown(30, 30).holds(disc.box())
      )
      if request.ask is :backs_onto(_) | :overlies(_) {
        expect numbers.count(
          ((_, other)) => overlap(other.box().grown(10, 10), disc.box().grown(10, 10))
        ) == 1
      }
    }
  }

  expect numbers.size == numbered
  expect hidden_by_numbers(@figures) == []
}

fn Drawing.check_surroundings(self) {
  for side in sides {
    caption = if side == @meeting.dock {
      "DOCK"
    } else if @meeting.water.has(side) {
      "OPEN WATER"
    } else {
      "NEIGHBOR"
    }

    for outline in @outlines {
      strip = @beyond(outline, side, 88)
      expect @words.filter(word => strip.holds(word.box())).map(word => word.text) == [caption]
    }
  }

  [arrow] = @figures.filter(figure => figure.tag == "polygon") else panic("no single arrow")
  expect @beyond(@doors[0].box(), @meeting.dock, 42).holds(arrow.box())

  // An indoor room has one window on each side where it faces the water, and there are no others.
  windows = @figures.filter(figure => figure.get("class") == "window").map(pane => pane.box(end: 2))
  var views = 0
  for at, room in @rooms {
    for side in @meeting.water {
      if @meeting.rooms[at].is_outdoor or not @faces(room, side) { continue }
      views += 1
      expect windows.any(window => room.edge(side).grown(4, 4).holds(window))
    }
  }

  expect windows.size == views
}

// Whether one of `rooms` adjoins another, the dock or the water here, and its twin doesn't touch it
// in `other`.
fn Drawing.has_more_than(self, rooms: [Box], other: Drawing, twins: [Box]) -> Bool {
  for at, room in rooms {
    twin = twins[at]
    if @faces(room, @meeting.dock) and not other.faces(twin, @meeting.dock) { return true }
    if @faces_water(room) and not other.faces_water(twin) { return true }
    for next, neighbor in rooms {
      if @adjoin(room, neighbor) and contact(twin, twins[next]) == 0 { return true }
    }
  }

  false
}

// Checks each page that a short search finds, and returns them. So short a search
// often finds its best sketch late, which puts their order to the test.
pub fn audit_meeting(meeting: Meeting, seed: Int) -> List<Drawing> {
  settings = Settings { count: 3, seed, runs: 1, steps_per_room: 20 }
  sketches = find_sketches(parse(meeting.text()), settings) catch Rejection(_) { return [] }
  drawings = List.filled_by(sketches.size, at => Drawing(meeting, page.svg(sketches[at], at + 1)))
  for at, drawing in drawings {
    drawing.check_outline()
    drawing.check_captions()
    drawing.check_flight()
    drawing.check_floors()
    drawing.check_walls()
    drawing.check_doors()
    drawing.check_wishes(at + 1)
    drawing.check_numbers()
    drawing.check_surroundings()
    for earlier in drawings[..at] {
      for trade in meeting.trades() {
        twins = trade.map(place => drawing.rooms[place])
        expect earlier.has_more_than(earlier.rooms, drawing, twins)
          or drawing.has_more_than(twins, earlier, earlier.rooms)
      }

      expect earlier.wishes_met() >= drawing.wishes_met()
    }
  }

  drawings
}
