// Draws each floor of the home itself, with its north-west corner at the origin.
import markup
import random { Rng }
import ./brief { Brief, Room, Stairs }
import ./doorways { Doorway, Doorways }
import ./flight { Flight, runs_along_wall }
import ./geometry { Level, Rect, Side, Wall, common_area, lies_along, opposite }
import ./lettering { Label, fit_label, fit_label_beside }
import ./sketch { Sketch }

pub const ink = "#33302b"

// Each kind of room has its own color, which the page's key explains.
pub table RoomKind | color: Str | meaning: Str {
  shared           | "#fffdf6"  | "shared"
  private          | "#e9dff0"  | "private"
  outdoor          | "#f0dcb4"  | "outdoor"
}

fn kind_of(room: Room) -> RoomKind {
  if room.is_private { :private } else if room.is_outdoor { :outdoor } else { :shared }
}

// Where everything goes, in pixels. `rects` and `labels` are in the order of the brief's rooms.
// There's one `flight`, for both floors, and it alone is in grid steps.
pub data FloorPlan {
  scale: Scale,
  outline: Rect,
  rects: List<Rect>,
  labels: List<Label>,
  doorways: Doorways,
  flight: Flight? = none,
}

// The number of pixels for each grid step.
pub type Scale = Size where it >= 6

pub fn next_scale(scale: Scale) -> Scale { scale + scale / 4 }

pub fn FloorPlan.new(sketch: Sketch, least_scale: Scale = 6) -> FloorPlan {
  claim result.scale > 0
    and result.rects == sketch.layout.rects.map(rect => rect.scaled(result.scale))
  claim if sketch.brief.stairs is not none {
    result.flight is some(flight) and sketch.suits(flight)
  }

  outline = sketch.layout.outline

  // A large home gets a large picture, and a small one is magnified. So is one with a name that
  // doesn't fit in its room, or beside the flight.
  var scale: Scale = max(least_scale, 600 / max(outline.width(), outline.height()))
  loop {
    rects = sketch.layout.rects.map(rect => rect.scaled(scale))
    if fit_labels(sketch.brief.rooms, rects) is some(labels) {
      placed = doorways.place(sketch, scale, labels.map(label => label.bounds()))
      plan = FloorPlan { scale, outline: outline.scaled(scale), rects, labels, doorways: placed }
      stairs = sketch.brief.stairs else return plan
      if plan.with_flight(sketch, stairs) is some(whole) { return whole }
    }

    scale = next_scale(scale)
  }
}

fn fit_labels(rooms: [Room], rects: [Rect]) -> List<Label>? {
  var labels = List<Label>()
  for at, room in rooms { labels.push(try fit_label(room.name, rects[at])) }
  labels
}

// Tries the flight in each of its places, with the names and doors moved out of its way, and keeps
// the plan that's least awkward. Returns none if it would always cover a name.
fn FloorPlan.with_flight(self, sketch: Sketch, stairs: Stairs) -> FloorPlan? {
  claim if result is some(plan) {
    plan.flight is some(flight)
      and sketch.suits(flight)
      and plan.rects == @rects
      and plan.scale == @scale
  }

  var best: FloorPlan? = none, least = Int.max_value()
  for flight in sketch.flights().sorted_by(flight => @off_wall_cost(stairs, flight)) {
    // A large room has many places, and none of the rest could do better.
    if least <= @off_wall_cost(stairs, flight) { break }

    plan = @cleared_for(sketch, stairs, flight) else continue
    cost = plan.awkwardness(sketch, stairs, flight, @labels)
    if cost < least {
      best = plan
      least = cost
    }
  }

  best
}

fn FloorPlan.cleared_for(self, sketch: Sketch, stairs: Stairs, flight: Flight) -> FloorPlan? {
  claim if result is some(plan) {
    plan.flight == flight and plan.rects == @rects and plan.scale == @scale
  }

  var labels = copy @labels
  bounds = flight.bounds.scaled(@scale)
  for room in [stairs.lower, stairs.upper] {
    if common_area(labels[room].padded_bounds(), bounds.on(@rects[room].level)) > 0 {
      labels[room] = try fit_label_beside(sketch.brief.rooms[room].name, @rects[room], bounds)
    }
  }

  placed = doorways.place(sketch, @scale, labels.map(label => label.bounds()), flight)
  FloorPlan { ..self, labels, doorways: placed, flight }
}

// Awkwardness is in square pixels of overlap, and these are worth as much.
const shrunk_name_cost = 60

fn FloorPlan.off_wall_cost(self, stairs: Stairs, flight: Flight) -> Int {
  bounds = flight.bounds.scaled(@scale)
  8 * @scale * @scale
    * [stairs.lower, stairs.upper].count(room => not runs_along_wall(bounds, @rects[room]))
}

// `centered` has the labels as they'd be with no flight.
fn FloorPlan.awkwardness(
  self,
  sketch: Sketch,
  stairs: Stairs,
  flight: Flight,
  centered: [Label],
) -> Int {
  doors = @doorways.all()
  var cost = @off_wall_cost(stairs, flight)
  for room in [stairs.lower, stairs.upper] {
    name = @labels[room].bounds()
    square = flight.ways_in(sketch.layout.rects[room]).square().scaled(@scale)
    cost += doors.sum(door => common_area(name, door.swing) + common_area(square, door.swing))
    cost += shrunk_name_cost * (centered[room].font_size - @labels[room].font_size).pow(2)
  }

  cost
}

pub fn FloorPlan.draw(self, brief: Brief, level: Level) -> Html {
  var fills = List<Html>(), walls = List<Html>(), names = List<Html>(), hand = random.new(1)
  for at, room in brief.rooms {
    rect = @rects[at]
    if rect.level != level { continue }
    fills.push(draw_room(room, rect))
    names.push(@labels[at].draw())
    for side in Side.all {
      walls.push(draw_wall(rect.wall(side), room.is_outdoor, edit hand))
    }
  }

  if @flight is some(flight) {
    bounds = flight.bounds.scaled(@scale)
    fills.push("{draw_flight(bounds)}{draw_arrow(bounds, flight.head)}")
  }

  doors = @doorways.all().filter(doorway => doorway.swing.level == level).map(draw_door)
  """
    {fills}<g fill='none' stroke='{ink}' stroke-linecap='round'>
    {walls}{@draw_windows(brief, level)}{doors}</g>
    {names}
    """
}

// Each indoor room has a window in the middle half of any wall that faces the water.
fn FloorPlan.draw_windows(self, brief: Brief, level: Level) -> List<Html> {
  var windows = List<Html>()
  for at, rect in @rects {
    if rect.level != level { continue }
    for side in brief.berth.water {
      if brief.rooms[at].is_outdoor or not lies_along(rect, @outline, side) { continue }
      wall = rect.wall(side)
      (from, to) = (wall.from + wall.length() / 4, wall.to - wall.length() / 4)
      pane = "M{point(wall, from, -4)}L{point(wall, to, -4)} {point(wall, to, 4)} {point(wall, from, 4)}Z"
      windows.push("<path class='window' d='{pane}' fill='#eaf7fc'/>\n")
    }
  }

  windows
}

fn draw_room(room: Room, rect: Rect) -> Html {
  fill: Html = """
    <rect class='room' x='{rect.left}' y='{rect.top}' width='{rect.width()}' height='{rect.height()}' fill='{kind_of(room).color}'><title>{room.name}</title></rect>

    """
  if not room.is_outdoor { return fill }

  var planks = ""
  for y in rect.top + 12..rect.bottom by 12 { planks.add("M{rect.left} {y}H{rect.right}") }
  "{fill}<path d='{planks}' stroke='#c9a76a' opacity='0.45'/>\n"
}

const tread_count = 12

fn draw_flight(flight: Rect) -> Html {
  side = flight.wall(if flight.width() < flight.height() { :west } else { :north })
  breadth = min(flight.width(), flight.height())
  var treads = ""
  for tread in 1..tread_count {
    along = side.from + side.length() * tread / tread_count
    treads.add("M{point(side, along, 0)}L{point(side, along, breadth)}")
  }

  """
    <rect class='stairs' x='{flight.left}' y='{flight.top}' width='{flight.width()}' height='{flight.height()}' fill='#f1ede2' stroke='{ink}' stroke-width='1.2'/>
    <path class='treads' d='{treads}' stroke='{ink}' stroke-width='0.8' opacity='0.6'/>

    """
}

// Points up the middle of the flight, from its first tread to its last.
fn draw_arrow(flight: Rect, head: Side) -> Html {
  (top_edge, foot_edge) = (flight.wall(head), flight.wall(opposite(head)))
  (middle, unit) = (top_edge.middle(), top_edge.length() / 8)
  inward = (foot_edge.at - top_edge.at).sign() * unit
  (tail, tip) = (point(foot_edge, middle, -inward), point(top_edge, middle, inward))
  barbs = [middle - 2 * unit, middle + 2 * unit].map(along => point(top_edge, along, 4 * inward))
  """
    <path class='arrow' d='M{tail}L{tip}' stroke='{ink}' stroke-width='1.8'/>
    <path class='arrowhead' d='M{barbs[0]}L{tip} {barbs[1]}' fill='none' stroke='{ink}' stroke-width='1.8'/>

    """
}

// Draws a line that bows and overshoots a little, so that nobody takes it for a measured plan.
fn draw_wall(wall: Wall, is_railing: Bool, edit hand: Rng) -> Html {
  start = point(wall, wall.from - hand.between(1, 6), hand.between(-1, 1))
  middle = point(wall, wall.middle(), hand.between(-2, 2))
  end = point(wall, wall.to + hand.between(1, 6), hand.between(-1, 1))
  width = if is_railing { 1.2 } else { 2.8 }
  "<path d='M{start}Q{middle} {end}' stroke-width='{width}'/>\n"
}

// Paints out the wall, and then draws the open door and the arc that it sweeps.
fn draw_door(doorway: Doorway) -> Html {
  (opening, reach) = (doorway.opening, doorway.reach())
  latch = opening.from + opening.to - doorway.hinge
  (hinge, shut) = (point(opening, doorway.hinge, 0), point(opening, latch, 0))
  open = point(opening, doorway.hinge, reach)
  is_clockwise = ((latch > doorway.hinge) == (reach > 0)) == (opening.axis == :horizontal)
  arc = "M{shut}A{opening.length()} {opening.length()} 0 0 {Int(is_clockwise)} {open}"
  """
    <path class='door' d='M{hinge}L{shut}' stroke='{RoomKind.shared.color}' stroke-width='7' stroke-linecap='butt'/>
    <path d='M{hinge}L{open}' stroke-width='1.6'/><path d='{arc}' stroke-width='0.8' stroke-dasharray='2 3'/>

    """
}

// A point beside a wall, as it's written in a path.
fn point(wall: Wall, along: Int, aside: Int) -> Text {
  (x, y) = wall.point(along, aside)
  "{x} {y}"
}
