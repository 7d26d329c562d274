// Goes from a generated meeting's text to its SVG pages, and checks the spec's rules on what's
// drawn. It judges only by what a buyer can see, and uses none of the program's geometry.
import random
import ./climbing { can_walk_to, has_usable_stairs }
import ./meetings {
  Ask, ListedRoom, Meeting, Request, random_crowded_meeting, random_meeting,
  random_solid_wall_meeting, random_two_floor_meeting, sides,
}
import ./page
import ./parse { parse }
import ./picture { Box, Figure, around, common, contact, hidden_by_numbers, overlap, read_figures }
import ./search { Settings, find_sketches }
import ./sketch { Rejection }

// `floors` has the floor that bears each of the meeting's names, and `rooms` has its extent. The
// front door is the first of `doors`. `words` leaves out the numbers that are printed on discs.
// `outlines` has the lower floor's, and then any upper floor's.
data Drawing {
  meeting: Meeting,
  figures: List<Figure>,
  words: List<Figure>,
  floors: List<Figure>,
  rooms: List<Box>,
  outlines: List<Box>,
  doors: List<Figure>,
}

// Finds each room by the name that's written in it.
fn Drawing.new(meeting: Meeting, svg: Str) -> Drawing {
  figures = read_figures(svg)
  words = figures.filter(word => word.tag == "text" and figures[word.layer - 1].tag != "circle")
  unnamed = figures.filter(figure => figure.tag == "rect" and figure.get("class") == "room")
  labels = unnamed.map(floor => label_on(floor, words))
  expect labels.sorted() == meeting.rooms.map(room => room.name).sorted()

  floors = meeting.rooms.map(room => unnamed[labels.find(room.name) else panic("no label")])
  rooms = floors.map(floor => floor.box())
  var outlines = List<Box>()
  for is_upstairs in [false, true] {
    var outline: Box? = none
    for at, room in rooms {
      if meeting.rooms[at].is_upstairs == is_upstairs { outline = around(room, outline else room) }
    }

    if outline is some(box) { outlines.push(box) }
  }

  doors = figures.filter(figure => figure.get("class") == "door")
  Drawing { meeting, figures, words, floors, rooms, outlines, doors }
}

fn Drawing.outline_of(self, part: Box) -> Box {
  @outlines.first_where(outline => outline.holds(part)) else panic("it's on neither floor")
}

// Where part of either floor is in the home, measured from the north-west corner.
fn Drawing.from_above(self, part: Box) -> Box {
  part.moved(-@outline_of(part).left, -@outline_of(part).top)
}

// Reads the lines on a floor from the top down, or from the left if they're turned. No line may be
// printed over another, or go through a wall.
fn label_on(floor: Figure, words: [Figure]) -> Text {
  lines = words.filter(word => word.layer > floor.layer and floor.box().holds(word.box()))
  for line in lines {
    expect floor.box().holds(line.ink())
    spacing = lines.map(other => Box.spanning(line.anchor(), other.anchor()).length())
    expect spacing.count(gap => F64(gap) < line.number("font-size")) == 1
  }

  lines.sorted_by(line => (line.box().top, line.box().left)).map(line => line.text).join(" ")
}

fn Drawing.door_width(self) -> Int { @doors[0].box().length() }
fn Drawing.adjoin(self, a: Box, b: Box) -> Bool { contact(a, b) > @door_width() }
fn Drawing.faces(self, room: Box, side: Str) -> Bool { @adjoin(room, @outline_of(room).edge(side)) }
fn Drawing.faces_water(self, room: Box) -> Bool { @meeting.water.any(side => @faces(room, side)) }

fn Drawing.door_between(self, a: Box, b: Box) -> Box? {
  @doors[1..].map(door => door.box()).first_where(door => a.holds(door) and b.holds(door))
}

fn Drawing.check_outline(self) {
  for outline in @outlines {
    expect @figures[0].box().holds(outline)
    expect @rooms.filter(room => outline.holds(room)).sum(room => room.area()) == outline.area()
  }

  for at, room in @rooms {
    expect room.area() > 0 and not @rooms[..at].any(other => overlap(room, other))
  }

  // The outline has the meeting's shape, apart from rounding that's well under a door's width.
  (across, down) = @meeting.shape
  skew = @outlines[0].width() * down - @outlines[0].height() * across
  expect skew.abs() < max(across, down) * @door_width() / 4
}

// The floors are the same size and side by side, and each has its caption above it.
fn Drawing.check_captions(self) {
  captions = @words.filter(word => word.text.ends_with(" floor"))
  [lower, upper] = @outlines else {
    expect captions.is_empty()
    return
  }

  expect upper == lower.moved(upper.left - lower.left, 0) and upper.left > lower.right + 2 * 88
  expect captions.map(caption => caption.text) == ["Lower floor", "Upper floor"]
  for at, caption in captions {
    expect @beyond(@outlines[at], "north", 130).grown(88, 0).holds(caption.ink())
    expect @words.count(word => overlap(word.ink(), caption.ink())) == 1
  }
}

fn Drawing.flights(self) -> List<Figure> {
  @figures.filter(figure => figure.get("class") == "stairs")
}

// Whether the stairs lead from one room to the other.
fn Drawing.has_flight_between(self, a: Box, b: Box) -> Bool {
  @flights() is [lower, upper] and a.holds(lower.box()) and b.holds(upper.box())
}

fn Drawing.check_flight(self) {
  expect @flights().size == @meeting.stairs.size
  [lower, upper] = @flights() else return
  (a, b) = (@rooms[@meeting.stairs[0]], @rooms[@meeting.stairs[1]])
  expect @has_flight_between(a, b) or @has_flight_between(b, a)
  expect @from_above(lower.box()) == @from_above(upper.box())
  expect has_usable_stairs(@figures) and @is_flight_clear()

  // A door's opening is drawn 70 cm wide.
  expect 7 * lower.box().length() == 24 * @door_width()
  expect 3 * lower.box().area() == lower.box().length().pow(2)
  for flight in [lower, upper] {
    expect @floors.all(
      floor => floor.layer < flight.layer or not overlap(floor.box(), flight.box())
    )
    treads = @figures[flight.layer + 1]
    expect treads.get("d").count("M") >= 8 and flight.box().holds(treads.box())
    expect 3 * treads.box().length() == flight.box().length()
  }
}

// The names, the doors' openings and the squares that the doors sweep.
fn Drawing.names_and_doors(self) -> List<Box> {
  names = @words.filter(word => @rooms.any(room => room.holds(word.box()))).map(word => word.ink())
  names + @doors.flat_map(door => {
    opening = if door.box().height() == 0 { door.box().grown(0, 1) } else { door.box().grown(1, 0) }
    [opening, around(door.box(), @figures[door.layer + 1].box())]
  })
}

fn Drawing.is_flight_clear(self) -> Bool {
  @names_and_doors().all(thing => @flights().all(flight => not overlap(thing, flight.box())))
}

// The color of the swatch that the page's key explains by this word.
fn Drawing.key_color(self, meaning: Str) -> Text {
  word = @words.first_where(word => word.text == meaning) else panic("the key has no {meaning}")
  @figures[word.layer - 1].get("fill")
}

fn Drawing.check_floors(self) {
  expect Set.of(["shared", "private", "outdoor"].map(meaning => @key_color(meaning))).size == 3
  for at, room in @meeting.rooms {
    kind = if room.is_private { "private" } else if room.is_outdoor { "outdoor" } else { "shared" }
    expect @floors[at].get("fill") == @key_color(kind)

    // A private deck has the private color, so only its planks show that it's outdoors.
    planks = @figures.filter(figure => figure.layer > @floors[at].layer and are_planks(figure))
    west_wall = @rooms[at].edge("west")
    expect planks.any(figure => west_wall.holds(figure.box(end: 0))) == room.is_outdoor
  }
}

fn are_planks(figure: Figure) -> Bool { figure.get("d").contains("H") }

// Whether a freehand stroke runs the length of an edge, and doesn't stray from it.
fn traces(wall: Figure, edge: Box) -> Bool {
  stroke = wall.box(end: 2)
  if edge.height() == 0 {
    stroke.grown(0, 1).holds(edge) and edge.grown(6, 1).holds(stroke)
  } else {
    stroke.grown(1, 0).holds(edge) and edge.grown(1, 6).holds(stroke)
  }
}

fn Drawing.check_walls(self) {
  walls = @figures.filter(figure => figure.get("d").contains("Q"))
  for at, room in @rooms {
    for side in sides {
      widths = walls
        .filter(wall => traces(wall, room.edge(side)))
        .map(wall => { wall.number("stroke-width") })

      // An indoor room has a thick wall on each side, and an outdoor one a thin railing.
      expect widths.any(width => width >= 1.0 and (width < 2.0) == @meeting.rooms[at].is_outdoor)
    }
  }

  for wall in walls {
    expect @rooms.any(room => sides.any(side => traces(wall, room.edge(side))))

    // A wall shows against every floor, and each door paints out the walls that it stands in.
    expect wall.get("stroke") == @figures[0].get("fill")
    nearby = @outlines.first_where(outline => outline.grown(6, 6).holds(wall.box(end: 2)))
      else panic("a stray wall")
    expect @floors.all(floor => floor.layer < wall.layer or not nearby.holds(floor.box()))
    expect @doors.filter(door => nearby.holds(door.box())).all(door => {
      door.layer > wall.layer
        and door.number("stroke-width") > wall.number("stroke-width")
        and door.get("stroke") == @key_color("shared")
    })
  }
}

fn Drawing.check_doors(self) {
  front = @doors[0].box()
  expect @outlines[0].edge(@meeting.dock).holds(front) and @rooms[@meeting.entrance].holds(front)
  for door in @doors[1..] {
    expect door.box().length() == @door_width() and door.box().area() == 0
    expect @rooms.count(room => room.holds(door.box())) == 2
  }

  // Each door is drawn open, into a room that it serves.
  for door in @doors {
    leaf = @figures[door.layer + 1].box()
    expect leaf.length() == @door_width() and contact(leaf, door.box()) == 0
    expect @rooms.any(room => room.holds(door.box()) and room.holds(leaf))
  }

  var reached = Set.of([@meeting.entrance])
  for _ in @rooms {
    for from, a in @rooms {
      if not reached.has(from) or @meeting.rooms[from].is_private { continue }
      for to, b in @rooms {
        if @door_between(a, b) is not none or @has_flight_between(a, b) { reached.add(to) }
      }
    }
  }

  expect reached.size == @rooms.size
}

fn Drawing.meets(self, request: Request) -> Bool {
  room = @rooms[request.room]
  match request.ask {
    :adjoins(other) =>
      @adjoin(room, @rooms[other]) and @door_between(room, @rooms[other]) is not none
    :backs_onto(other) =>
      @adjoin(room, @rooms[other]) and @door_between(room, @rooms[other]) is none
    :avoids(other) if @meeting.are_on_different_floors(request.room, other) =>
      not overlap(@from_above(room), @from_above(@rooms[other]))
    :avoids(other) => contact(room, @rooms[other]) == 0
    :overlies(other) => common(@from_above(room), @from_above(@rooms[other])) is some(both)
      and min(both.width(), both.height()) > @door_width()
    :faces_water => @faces_water(room)
    :faces_dock => @faces(room, @meeting.dock)
  }
}

fn Drawing.wishes_met(self) -> Int { @meeting.requests.count(request => @meets(request)) }

// Each disc that has a number on it, either beside the plan or in the list of wishes.
fn Drawing.discs(self, is_in_list: Bool) -> List<(Text, Figure)> {
  @figures
    .filter(disc => disc.tag == "circle" and disc.get("class").is_empty() != is_in_list)
    .map(disc => (@figures[disc.layer + 1].text, disc))
}

fn is_reddish(figure: Figure) -> Bool {
  color = figure.get("fill")[1..].parse_digits(16) else panic("a color is #rrggbb")
  Int(color >> 16) > Int((color >> 8) & 255) + 16
}

// A row has a disc and its number, then a tick or a cross, and then its words.
fn Drawing.check_wishes(self, number: Int) {
  rows = @discs(is_in_list: true)
  expect rows.size == @meeting.requests.size
  for at, request in @meeting.requests {
    (label, disc) = rows[at]
    is_met = @meets(request)
    expect is_met or not request.is_essential

    // Only the flight can keep a wished door out of a shared wall.
    if request.ask is :adjoins(other) and @adjoin(@rooms[request.room], @rooms[other]) {
      wall = common(@rooms[request.room], @rooms[other]) else panic("the rooms don't touch")
      expect is_met == can_walk_to(@figures, wall)
    }

    expect label == "{at + 1}" and (disc.get("class") == "met") == is_met
    expect is_reddish(disc) == not is_met

    // A cross takes two strokes, so the pen moves between them.
    expect @figures[disc.layer + 2].get("d").contains("m") == not is_met

    lines = @figures[disc.layer + 3..].split_where(figure => figure.tag != "text")[0]
    expect lines.map(line => line.text).join(" ") == @meeting.words_for(request)
    expect lines.all(line => (line.get("font-weight") == "bold") == request.is_essential)
    expect lines.all(
      line => is_reddish(line) == not is_met
        and @outlines.all(outline => line.box().left > outline.right)
    )
    expect rows[..at].all(((_, earlier)) => earlier.box().top + 20 <= disc.box().top)
  }

  headline = "Sketch {number} meets {@wishes_met()} of {rows.size} wish"
  expect @words.any(word => word.text.starts_with(headline))
  expect @words.all(word => @figures[0].box().holds(word.ink()))
  expect @words.any(word => word.text == @meeting.title)
}

// The strip beyond one side of the outline that's level with a room, or with a door.
fn Drawing.beyond(self, part: Box, side: Str, depth: Int) -> Box {
  outline = @outline_of(part)
  match side {
    "north" => Box { ..part, top: outline.top - depth, bottom: outline.top - 1 }
    "south" => Box { ..part, top: outline.bottom + 1, bottom: outline.bottom + depth }
    "west" => Box { ..part, left: outline.left - depth, right: outline.left - 1 }
    else => Box { ..part, left: outline.right + 1, right: outline.right + depth }
  }
}

// For each number that a met wish has to have, the places where it may be.
fn Drawing.places_for(self, request: Request) -> List<List<Box>> {
  room = @rooms[request.room]
  match request.ask {
    :adjoins(other) => [[@door_between(room, @rooms[other]) else panic("a wished door is missing")]]
    :backs_onto(other) => [[common(room, @rooms[other]) else panic("the rooms don't touch")]]
    :avoids(_) => []
    :overlies(other) => [[room.grown(-10, -10)], [@rooms[other].grown(-10, -10)]]
    :faces_dock => [[@beyond(room, @meeting.dock, 30)]]
    :faces_water => [
      @meeting.water.filter(side => @faces(room, side)).map(side => @beyond(room, side, 30)),
    ]
  }
}

fn Drawing.check_numbers(self) {
  numbers = @discs(is_in_list: false)
  var numbered = 0
  for at, request in @meeting.requests {
    if not @meets(request) { continue }
    for places in @places_for(request) {
      numbered += 1
      (_, disc) = numbers.first_where(((label, disc)) => {
        label == "{at + 1}" and places.any(place => place.holds(disc.box()))
      }) else panic("no number")

      expect @doors.all(
        door => door.layer < disc.layer
          or not @outline_of(door.box()).grown(30, 30).holds(disc.box())
      )
      if request.ask is :backs_onto(_) | :overlies(_) {
        expect numbers.count(
          ((_, other)) => overlap(other.box().grown(10, 10), disc.box().grown(10, 10))
        ) == 1
      }
    }
  }

  expect numbers.size == numbered
  expect hidden_by_numbers(@figures) == []
}

fn Drawing.check_surroundings(self) {
  for side in sides {
    caption = if side == @meeting.dock {
      "DOCK"
    } else if @meeting.water.has(side) {
      "OPEN WATER"
    } else {
      "NEIGHBOR"
    }

    for outline in @outlines {
      strip = @beyond(outline, side, 88)
      expect @words.filter(word => strip.holds(word.box())).map(word => word.text) == [caption]
    }
  }

  [arrow] = @figures.filter(figure => figure.tag == "polygon") else panic("no single arrow")
  expect @beyond(@doors[0].box(), @meeting.dock, 42).holds(arrow.box())

  // An indoor room has one window on each side where it faces the water, and there are no others.
  windows = @figures.filter(figure => figure.get("class") == "window").map(pane => pane.box(end: 2))
  var views = 0
  for at, room in @rooms {
    for side in @meeting.water {
      if @meeting.rooms[at].is_outdoor or not @faces(room, side) { continue }
      views += 1
      expect windows.any(window => room.edge(side).grown(4, 4).holds(window))
    }
  }

  expect windows.size == views
}

// Whether one of `rooms` adjoins another, the dock or the water here, and its twin doesn't touch it
// in `other`.
fn Drawing.has_more_than(self, rooms: [Box], other: Drawing, twins: [Box]) -> Bool {
  for at, room in rooms {
    twin = twins[at]
    if @faces(room, @meeting.dock) and not other.faces(twin, @meeting.dock) { return true }
    if @faces_water(room) and not other.faces_water(twin) { return true }
    for next, neighbor in rooms {
      if @adjoin(room, neighbor) and contact(twin, twins[next]) == 0 { return true }
    }
  }

  false
}

// Checks each page that a short search finds, and returns them. So short a search
// often finds its best sketch late, which puts their order to the test.
fn audit_meeting(meeting: Meeting, seed: Int) -> List<Drawing> {
  settings = Settings { count: 3, seed, runs: 1, steps_per_room: 20 }
  sketches = find_sketches(parse(meeting.text()), settings) catch Rejection(_) { return [] }
  drawings = List.filled_by(sketches.size, at => Drawing(meeting, page.svg(sketches[at], at + 1)))
  for at, drawing in drawings {
    drawing.check_outline()
    drawing.check_captions()
    drawing.check_flight()
    drawing.check_floors()
    drawing.check_walls()
    drawing.check_doors()
    drawing.check_wishes(at + 1)
    drawing.check_numbers()
    drawing.check_surroundings()
    for earlier in drawings[..at] {
      for trade in meeting.trades() {
        twins = trade.map(place => drawing.rooms[place])
        expect earlier.has_more_than(earlier.rooms, drawing, twins)
          or drawing.has_more_than(twins, earlier, earlier.rooms)
      }

      expect earlier.wishes_met() >= drawing.wishes_met()
    }
  }

  drawings
}

test "every page keeps the spec's rules, no two are alike, and the best is first" (seed: u32) {
  var rng = random.new(seed)
  _ = audit_meeting(random_meeting(edit rng), seed)
}

// The test above says nothing about a meeting that gets no sketch, and a quick run gives it only a
// few seeds. These meetings are checked on every run.
test "most generated meetings do get sketches, and those are of every kind" {
  set_time_limit(120s)
  var rng = random.new(1)
  meetings = List.filled_by(40, _ => random_meeting(edit rng))
  served = meetings.filter(meeting => audit_meeting(meeting, 1).size > 0)
  expect served.size >= 30

  for side in sides { expect served.any(meeting => meeting.dock == side) }
  for count in 1..=3 { expect served.any(meeting => meeting.water.size == count) }
  expect served.any(meeting => meeting.shape.0 < meeting.shape.1)
  expect served.any(meeting => meeting.entrance > 0)
  expect served.count(meeting => meeting.trades().size > 1) >= 5
  expect served.any(meeting => meeting.rooms[meeting.entrance].is_outdoor)
  rooms = served.flat_map(meeting => meeting.rooms)
  expect Set.of(rooms.map(room => (room.is_private, room.is_outdoor))).size == 4
}

test "every page with two floors keeps the rules too" (seed: u32) {
  var rng = random.new(seed)
  _ = audit_meeting(random_two_floor_meeting(edit rng), seed)
}

test "most generated meetings with two floors get sketches, and those are of every kind" {
  set_time_limit(120s)
  var rng = random.new(1)
  audits = List.filled_by(40, _ => audit_meeting(random_two_floor_meeting(edit rng), 1))
  served = audits.filter_map(drawings => drawings.first()?.meeting)
  expect served.size >= 28
  expect served.any(meeting => not meeting.stairs.has(meeting.entrance))
  expect served.any(meeting => meeting.trades().size > 1)

  pages = audits.flat_map(drawings => drawings)
  expect pages.any(
    page => page.meeting.requests.any(
      request => request.ask is :overlies(_) and page.meets(request)
    )
  )
  expect Set.of(
    pages.map(page => page.flights()[0].box()).map(box => box.width() < box.height())
  ).size == 2
}

test "every page with solid walls keeps the rules too" (seed: u32) {
  var rng = random.new(seed)
  _ = audit_meeting(random_solid_wall_meeting(edit rng), seed)
}

test "on both floors, generated pages have solid walls, opened ones, and rooms that are apart" {
  set_time_limit(120s)
  var rng = random.new(1), outcomes = Set<(Bool, Bool, Bool)>()
  for _ in 0..80 {
    for page in audit_meeting(random_solid_wall_meeting(edit rng), 1) {
      for request in page.meeting.requests {
        :backs_onto(other) = request.ask else continue
        has_wall = page.adjoin(page.rooms[request.room], page.rooms[other])
        outcomes.add((page.meeting.rooms[other].is_upstairs, has_wall, page.meets(request)))
      }
    }
  }

  expect outcomes.size == 6
}

test "every page with many numbers in tiny rooms keeps the rules too" (seed: u32) {
  var rng = random.new(seed)
  _ = audit_meeting(random_crowded_meeting(edit rng), seed)
}

test "generated pages have each kind of number at a tiny room" {
  set_time_limit(120s)
  var rng = random.new(1), asks = List<Ask>()
  for _ in 0..40 {
    for page in audit_meeting(random_crowded_meeting(edit rng), 1) {
      for request in page.meeting.requests {
        if page.meeting.rooms[request.room].size == 1 and page.meets(request) {
          asks.push(request.ask)
        }
      }
    }
  }

  expect asks.count(ask => ask is :adjoins(_)) >= 5
  expect asks.count(ask => ask is :backs_onto(_)) >= 5
  expect asks.count(ask => ask is :overlies(_)) >= 5
}

test "on either floor, a page leaves out just the wished door that the flight blocks" {
  is_upstairs = each(false, true)
  room = ListedRoom { name: "Hall", size: 4, is_private: false, is_outdoor: false, is_upstairs }
  meeting = Meeting {
    title: "Ark",
    shape: (1, 2),
    dock: "south",
    water: ["north"],
    rooms: [
      room,
      ListedRoom { ..room, name: "Living room", size: 12 },
      ListedRoom { ..room, name: "Kitchen", size: 14 },
      ListedRoom { ..room, name: "Studio", size: 30, is_upstairs: not is_upstairs },
    ],
    entrance: if is_upstairs { 3 } else { 0 },
    stairs: [0, 3],
    requests: [1, 2].map(other => Request { is_essential: false, room: 0, ask: :adjoins(other) }),
  }

  expect [1, 2, 3, 4, 5].flat_map(seed => audit_meeting(meeting, seed)).any(page => {
    page.wishes_met() == 1 and [1, 2].all(other => page.adjoin(page.rooms[0], page.rooms[other]))
  })
}

test "a long word stays inside a small room of a large home" {
  room = ListedRoom { name: "Hall", size: 90, is_private: false, is_outdoor: false }
  meeting = Meeting {
    title: "Ark",
    shape: (3, 2),
    dock: "south",
    water: ["north"],
    rooms: [
      room,
      ListedRoom { ..room, name: "Deck", size: 10 },
      ListedRoom { ..room, name: "Washer/dryer/water-heater/storage", size: 1 },
    ],
    entrance: 0,
    requests: [],
  }

  expect audit_meeting(meeting, 1).size > 0
}
