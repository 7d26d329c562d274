// Draws what lies around the home: the dock, the open water and the neighbors. The origin is the
// home's north-west corner, and all of this is in pixels.
import markup
import ./brief { Berth }
import ./geometry { Rect, Side, Wall }

// How far the picture extends on each side of the home.
pub const depth = 88

// The water between the home and the dock or a neighbor.
const gap = 42

// An upper floor has no `front_door`, and so no gangway.
pub fn draw(berth: Berth, home: Rect, front_door: Wall?) -> Html {
  var sides = List<Html>()
  for side in Side.all {
    if side == berth.dock { continue }
    sides.push(
      if berth.water.has(side) { draw_water(home, side) } else { draw_neighbor(home, side) }
    )
  }

  """
    <rect x='{-depth}' y='{-depth}' width='{home.width() + 2 * depth}' height='{home.height() + 2 * depth}' rx='6' fill='#d6eaf2'/>
    {sides}{draw_dock(home, berth.dock, front_door)}
    """
}

// The point that's `out` from one side of the home, and level with `along`.
pub fn outside(home: Rect, side: Side, along: Int, out: Int) -> (Int, Int) {
  match side {
    :north => (along, home.top - out)
    :south => (along, home.bottom + out)
    :west => (home.left - out, along)
    :east => (home.right + out, along)
  }
}

// The path of a rectangle beside the home. Each corner is an `along` and an `out`.
fn box_path(home: Rect, side: Side, corner: (Int, Int), far_corner: (Int, Int)) -> Text {
  (left, top) = outside(home, side, corner.0, corner.1)
  (right, bottom) = outside(home, side, far_corner.0, far_corner.1)
  "M{left} {top}H{right}V{bottom}H{left}Z"
}

fn draw_caption(home: Rect, side: Side, caption: Str, color: Str) -> Html {
  (x, y) = outside(home, side, home.wall(side).length() / 2, (gap + depth) / 2)
  angle = match side {
    :north | :south => 0
    :west => -90
    :east => 90
  }

  "<text class='{side.name}' transform='translate({x} {y}) rotate({angle})' y='5' font-size='15' letter-spacing='3' text-anchor='middle' fill='{color}'>{caption}</text>\n"
}

// Half the length of the stretch that's left clear for a caption.
const caption_room = 90

fn draw_water(home: Rect, side: Side) -> Html {
  length = home.wall(side).length()
  var waves = ""
  for along in 0..length by 36 {
    out = if along % 72 == 0 { 46 } else { 68 }
    if (along - length / 2).abs() < caption_room { continue }
    (x, y) = outside(home, side, along, out)
    waves.add("M{x - 14} {y}q3.5 -5 7 0t7 0t7 0t7 0")
  }

  "<path d='{waves}' fill='none' stroke='#5b9fc0' stroke-width='1.4' stroke-linecap='round'/>{draw_caption(home, side, "OPEN WATER", "#23678a")}"
}

fn draw_neighbor(home: Rect, side: Side) -> Html {
  hull = box_path(home, side, (0, gap), (home.wall(side).length(), depth))
  "<path d='{hull}' fill='#dedcd6' stroke='#c2bfb7'/>{draw_caption(home, side, "NEIGHBOR", "#77716a")}"
}

fn draw_dock(home: Rect, side: Side, front_door: Wall?) -> Html {
  length = home.wall(side).length()
  var planks = box_path(home, side, (length / 2 - 42, gap), (length / 2 + 42, depth))
  for out in 42..length / 2 + depth by 14 {
    end = min(out + 14, length / 2 + depth)
    planks.add(box_path(home, side, (length / 2 + out, gap), (length / 2 + end, depth)))
    planks.add(box_path(home, side, (length / 2 - out, gap), (length / 2 - end, depth)))
  }

  var arrow: Html = ""
  if front_door is some(door) {
    planks.add(box_path(home, side, (door.from, 0), (door.to, gap)))
    arrow = draw_arrow(home, side, door)
  }

  """
    <path d='{planks}' fill='#cfae80' stroke='#a9865a'/>
    {arrow}{draw_caption(home, side, "DOCK", "#4a3215")}
    """
}

fn draw_arrow(home: Rect, side: Side, front_door: Wall) -> Html {
  var points = ""
  for (aside, out) in [(-8, 28), (0, 14), (8, 28)] {
    (x, y) = outside(home, side, front_door.middle() + aside, out)
    points.add("{x},{y} ")
  }

  "<polygon points='{points}' fill='#5a3f1e'/>"
}
