// Draws a sketch as an SVG page, with each floor's plan on the left and the list of wishes on the
// right.
import markup
import ./floor_plan { RoomKind, ink }
import ./geometry { Level }
import ./lettering { font, text_width, wrap }
import ./numbering { NumberedPlan, disc_radius }
import ./sketch { Sketch }
import ./surroundings

const margin = 28
const header_height = 96
const caption_height = 30
const footer_height = 64
const wrap_width = 274
const text_left = 56

const met_color = "#2c7a4b"
const missed_color = "#b5432e"
const faint = "#77716a"

pub fn tally(sketch: Sketch) -> Text {
  "meets {sketch.wishes_met()} of {sketch.verdicts.size.with_noun("wish", "wishes")}"
}

pub fn svg(sketch: Sketch, number: Int) -> Text {
  numbered = NumberedPlan(sketch)
  plan = numbered.plan
  border = surroundings.depth
  (list, list_width, list_height) = draw_wishes(sketch)
  title = sketch.brief.title
  levels: List<Level> = if sketch.layout.has_upper_floor { [:lower, :upper] } else { [:lower] }
  plans_top = header_height + if levels.size > 1 { caption_height } else { 0 }
  var plans = List<Html>(), list_left = margin
  for level in levels {
    if levels.size > 1 { plans.push(draw_caption(level, list_left, plans_top - 10)) }
    plans.push(draw_plan(sketch, numbered, level, list_left + border, plans_top + border))
    list_left += 2 * border + plan.outline.width() + margin
  }

  width = max(list_left + list_width, margin + text_width(title, 26)) + margin
  footer_top = plans_top + max(2 * border + plan.outline.height(), list_height)
  height = footer_top + footer_height
  page: Html = """
    <svg xmlns='http://www.w3.org/2000/svg' width='{width}' height='{height}' viewBox='0 0 {width} {height}' font-family='{font}' fill='{ink}'>
    <title>{title}, sketch {number}</title>
    <rect width='{width}' height='{height}' fill='#fbf8f1'/>
    <text x='{margin}' y='48' font-size='26' font-weight='bold'>{title}</text>
    <text x='{margin}' y='74' font-size='16' fill='{faint}'>Sketch {number} {tally(sketch)}. Not to scale.</text>
    {plans}<g transform='translate({list_left} {plans_top})' font-size='15'>
    {list}</g>
    <g transform='translate({margin} {footer_top + 36})' font-size='13'>
    {draw_key()}</g>
    </svg>

    """
  page.xml()
}

fn draw_caption(level: Level, x: Int, y: Int) -> Html {
  caption = if level == :lower { "Lower floor" } else { "Upper floor" }
  "<text x='{x}' y='{y}' font-size='18' font-weight='bold'>{caption}</text>\n"
}

// Draws one floor and what lies around it, with its north-west corner at (x, y).
fn draw_plan(sketch: Sketch, numbered: NumberedPlan, level: Level, x: Int, y: Int) -> Html {
  plan = numbered.plan
  front_door = if level == :lower { plan.doorways.front.opening } else { none }
  var numbers = List<Html>()
  for number in numbered.numbers.filter(number => number.level == level) {
    numbers.push("{draw_number(number.wish + 1, true, number.x, number.y)}\n")
  }

  """
    <g transform='translate({x} {y})'>
    {surroundings.draw(sketch.brief.berth, plan.outline, front_door)}
    {plan.draw(sketch.brief, level)}{numbers}</g>

    """
}

// Returns the list, its width and its height. A word that's too long to wrap makes it wider.
fn draw_wishes(sketch: Sketch) -> (List<Html>, Int, Int) {
  var rows = List<Html>(), widest = wrap_width, y = 16
  for at, wish in sketch.brief.wishes {
    var lines = List<Html>()
    top = y
    for line in wrap(sketch.brief.describe(wish), wrap_width, 15) {
      lines.push("<text x='{text_left}' y='{y + 5}'>{line}</text>")
      widest = max(widest, text_width(line, 15))
      y += 19
    }

    is_met = sketch.verdicts[at]
    (class, color) = if is_met { ("met", ink) } else { ("missed", missed_color) }
    weight = if wish.is_essential { "bold" } else { "normal" }
    badge: Html = "{draw_number(at + 1, is_met, 12, top)}{draw_verdict(is_met, 32, top)}"
    rows.push("<g class='{class}' fill='{color}' font-weight='{weight}'>{badge}{lines}</g>\n")
    y += 12
  }

  (rows, text_left + widest, y)
}

fn draw_number(number: Int, is_met: Bool, x: Int, y: Int) -> Html {
  (disc, digits) = if is_met { (met_color, "#fff") } else { ("#f3ddd6", missed_color) }
  "<circle cx='{x}' cy='{y}' r='{disc_radius}' fill='{disc}'/><text x='{x}' y='{y + 4}' font-size='12' font-weight='bold' text-anchor='middle' fill='{digits}'>{number}</text>"
}

// A tick or a cross, so that the verdict survives a black-and-white printer.
fn draw_verdict(is_met: Bool, x: Int, y: Int) -> Html {
  (strokes, color) = if is_met {
    ("M{x} {y}l5 6l9 -12", met_color)
  } else {
    ("M{x + 1} {y - 5}l11 11m0 -11l-11 11", missed_color)
  }

  "<path d='{strokes}' fill='none' stroke='{color}' stroke-width='2.5' stroke-linecap='round' stroke-linejoin='round'/>"
}

fn draw_key() -> List<Html> {
  var items = List<Html>(), x = 0
  for kind in RoomKind.all {
    items.push(
      "<rect x='{x}' y='-12' width='22' height='15' fill='{kind.color}' stroke='{faint}'/><text x='{x + 29}'>{kind.meaning}</text>\n"
    )
    x += 96
  }

  items.push("<text x='{x}' font-weight='bold'>Essential wishes are in bold.</text>\n")
  items
}
