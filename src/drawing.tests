// Reads a meeting's page as a buyer would: its rooms, doors and stairs, and which wishes they meet.
// It uses none of the program's geometry.
import ./meetings { Meeting, Request }
import ./picture { Box, Figure, around, common, contact, overlap, read_figures }

// `floors` has the floor that bears each of the meeting's names, and `rooms` has its extent. The
// front door is the first of `doors`. `words` leaves out the numbers that are printed on discs.
// `outlines` has the lower floor's, and then any upper floor's.
pub data Drawing {
  meeting: Meeting,
  figures: List<Figure>,
  words: List<Figure>,
  floors: List<Figure>,
  rooms: List<Box>,
  outlines: List<Box>,
  doors: List<Figure>,
}

// Finds each room by the name that's written in it.
pub fn Drawing.new(meeting: Meeting, svg: Str) -> Drawing {
  figures = read_figures(svg)
  words = figures.filter(word => word.tag == "text" and figures[word.layer - 1].tag != "circle")
  unnamed = figures.filter(figure => figure.tag == "rect" and figure.get("class") == "room")
  labels = unnamed.map(floor => label_on(floor, words))
  expect labels.sorted() == meeting.rooms.map(room => room.name).sorted()

  floors = meeting.rooms.map(room => unnamed[labels.find(room.name) else panic("no label")])
  rooms = floors.map(floor => floor.box())
  var outlines = List<Box>()
  for is_upstairs in [false, true] {
    var outline: Box? = none
    for at, room in rooms {
      if meeting.rooms[at].is_upstairs == is_upstairs { outline = around(room, outline else room) }
    }

    if outline is some(box) { outlines.push(box) }
  }

  doors = figures.filter(figure => figure.get("class") == "door")
  Drawing { meeting, figures, words, floors, rooms, outlines, doors }
}

// Reads the lines on a floor from the top down, or from the left if they're turned. No line may be
// printed over another, or go through a wall.
fn label_on(floor: Figure, words: [Figure]) -> Text {
  lines = words.filter(word => word.layer > floor.layer and floor.box().holds(word.box()))
  for line in lines {
    expect floor.box().holds(line.ink())
    spacing = lines.map(other => Box.spanning(line.anchor(), other.anchor()).length())
    expect spacing.count(gap => F64(gap) < line.number("font-size")) == 1
  }

  lines.sorted_by(line => (line.box().top, line.box().left)).map(line => line.text).join(" ")
}

pub fn Drawing.outline_of(self, part: Box) -> Box {
  @outlines.first_where(outline => outline.holds(part)) else panic("it's on neither floor")
}

// Where part of either floor is in the home, measured from the north-west corner.
pub fn Drawing.from_above(self, part: Box) -> Box {
  part.moved(-@outline_of(part).left, -@outline_of(part).top)
}

// The strip beyond one side of the outline that's level with a room, or with a door.
pub fn Drawing.beyond(self, part: Box, side: Str, depth: Int) -> Box {
  outline = @outline_of(part)
  match side {
    "north" => Box { ..part, top: outline.top - depth, bottom: outline.top - 1 }
    "south" => Box { ..part, top: outline.bottom + 1, bottom: outline.bottom + depth }
    "west" => Box { ..part, left: outline.left - depth, right: outline.left - 1 }
    else => Box { ..part, left: outline.right + 1, right: outline.right + depth }
  }
}

pub fn Drawing.door_width(self) -> Int { @doors[0].box().length() }
pub fn Drawing.adjoin(self, a: Box, b: Box) -> Bool { contact(a, b) > @door_width() }

pub fn Drawing.faces(self, room: Box, side: Str) -> Bool {
  @adjoin(room, @outline_of(room).edge(side))
}

pub fn Drawing.faces_water(self, room: Box) -> Bool {
  @meeting.water.any(side => @faces(room, side))
}

pub fn Drawing.door_between(self, a: Box, b: Box) -> Box? {
  @doors[1..].map(door => door.box()).first_where(door => a.holds(door) and b.holds(door))
}

pub fn Drawing.flights(self) -> List<Figure> {
  @figures.filter(figure => figure.get("class") == "stairs")
}

// Whether the stairs lead from one room to the other.
pub fn Drawing.has_flight_between(self, a: Box, b: Box) -> Bool {
  @flights() is [lower, upper] and a.holds(lower.box()) and b.holds(upper.box())
}

// The names, the doors' openings and the squares that the doors sweep.
pub fn Drawing.names_and_doors(self) -> List<Box> {
  names = @words.filter(word => @rooms.any(room => room.holds(word.box()))).map(word => word.ink())
  names + @doors.flat_map(door => {
    opening = if door.box().height() == 0 { door.box().grown(0, 1) } else { door.box().grown(1, 0) }
    [opening, around(door.box(), @figures[door.layer + 1].box())]
  })
}

// The color of the swatch that the page's key explains by this word.
pub fn Drawing.key_color(self, meaning: Str) -> Text {
  word = @words.first_where(word => word.text == meaning) else panic("the key has no {meaning}")
  @figures[word.layer - 1].get("fill")
}

pub fn Drawing.meets(self, request: Request) -> Bool {
  room = @rooms[request.room]
  match request.ask {
    :adjoins(other) =>
      @adjoin(room, @rooms[other]) and @door_between(room, @rooms[other]) is not none
    :backs_onto(other) =>
      @adjoin(room, @rooms[other]) and @door_between(room, @rooms[other]) is none
    :avoids(other) if @meeting.are_on_different_floors(request.room, other) =>
      not overlap(@from_above(room), @from_above(@rooms[other]))
    :avoids(other) => contact(room, @rooms[other]) == 0
    :overlies(other) => common(@from_above(room), @from_above(@rooms[other])) is some(both)
      and min(both.width(), both.height()) > @door_width()
    :faces_water => @faces_water(room)
    :faces_dock => @faces(room, @meeting.dock)
  }
}

pub fn Drawing.wishes_met(self) -> Int { @meeting.requests.count(request => @meets(request)) }

// Each disc that has a number on it, either beside the plan or in the list of wishes.
pub fn Drawing.discs(self, is_in_list: Bool) -> List<(Text, Figure)> {
  @figures
    .filter(disc => disc.tag == "circle" and disc.get("class").is_empty() != is_in_list)
    .map(disc => (@figures[disc.layer + 1].text, disc))
}
