// Reads an SVG page, and gives what's painted and where. It knows nothing of the program.
import html
import unicode

// A rectangle on the page, in pixels. With no thickness it's a line, or a point.
pub data Box { left: Int, top: Int, right: Int, bottom: Int }

pub fn Box.spanning(a: (Int, Int), b: (Int, Int)) -> Box {
  Box { left: min(a.0, b.0), top: min(a.1, b.1), right: max(a.0, b.0), bottom: max(a.1, b.1) }
}

pub fn Box.width(self) -> Int { @right - @left }
pub fn Box.height(self) -> Int { @bottom - @top }
pub fn Box.area(self) -> Int { @width() * @height() }
pub fn Box.length(self) -> Int { max(@width(), @height()) }

pub fn Box.holds(self, other: Box) -> Bool {
  @left <= other.left and other.right <= @right and @top <= other.top and other.bottom <= @bottom
}

pub fn Box.grown(self, across: Int, down: Int) -> Box {
  Box { left: @left - across, top: @top - down, right: @right + across, bottom: @bottom + down }
}

pub fn Box.moved(self, across: Int, down: Int) -> Box {
  Box { left: @left + across, top: @top + down, right: @right + across, bottom: @bottom + down }
}

pub fn Box.edge(self, side: Str) -> Box {
  match side {
    "north" => Box { ..self, bottom: @top }
    "south" => Box { ..self, top: @bottom }
    "west" => Box { ..self, right: @left }
    else => Box { ..self, left: @right }
  }
}

// The points that two boxes have in common, edges included.
pub fn common(a: Box, b: Box) -> Box? {
  (left, right) = (max(a.left, b.left), min(a.right, b.right))
  (top, bottom) = (max(a.top, b.top), min(a.bottom, b.bottom))
  if left <= right and top <= bottom { Box { left, top, right, bottom } } else { none }
}

pub fn around(a: Box, b: Box) -> Box {
  Box.spanning(
    (min(a.left, b.left), min(a.top, b.top)),
    (max(a.right, b.right), max(a.bottom, b.bottom)),
  )
}

pub fn overlap(a: Box, b: Box) -> Bool { common(a, b) is some(both) and both.area() > 0 }

// The length of the line along which two boxes touch.
pub fn contact(a: Box, b: Box) -> Int { common(a, b)?.length() else 0 }

// One element, with the attributes and the transform that it inherits. Later layers are painted
// over earlier ones.
pub data Figure {
  tag: Text = "",
  layer: Size = 0,
  attributes: Map<Text, Text> = Map(),
  origin: (Int, Int) = (0, 0),
  angle: Int = 0,
  text: Text = "",
}

// Lists a page's elements in the order that they're painted, and checks that its tags nest.
pub fn read_figures(svg: Str) -> List<Figure> {
  var figures = List<Figure>(), open = List<Size>()
  for token in html.tokens(svg) {
    match token {
      :start(tag) => {
        parent = if open.last() is some(at) { figures[at] } else { Figure {} }
        var figure = Figure { ..parent, tag: tag.name, layer: figures.size, text: "" }
        for (name, value) in tag.attributes { figure.set(name, value) }
        if not tag.is_self_closing { open.push(figures.size) }
        figures.push(figure)
      }
      :text(text) => if open.last() is some(at) { figures[at].text.add(text) }
      :end(name) => {
        closed = open.pop()
        expect closed is some(at) and figures[at].tag == name
      }
      :comment(_) => {}
    }
  }

  expect open.is_empty()
  figures
}

fn Figure.set(edit self, name: Str, value: Str) {
  @attributes[name] = value
  if name != "transform" { return }

  [x, y, ..] = numbers(value) else panic("a transform begins with a translation")
  @origin = @on_page(x, y)
  @angle += numbers(value).get(2) else 0
}

fn numbers(text: Str) -> List<Int> {
  text.split_in(ascii_set(" ,()MLQHZ")).filter_map(word => word.to_int())
}

fn Figure.on_page(self, x: Int, y: Int) -> (Int, Int) {
  match @angle {
    0 => (@origin.0 + x, @origin.1 + y)
    90 => (@origin.0 - y, @origin.1 + x)
    -90 => (@origin.0 + y, @origin.1 - x)
    else => panic("figures are only turned by a right angle")
  }
}

// As in SVG, a missing attribute is empty, or 0.
pub fn Figure.get(self, name: Str) -> Text { @attributes.get(name) else "" }
pub fn Figure.number(self, name: Str) -> F64 { @get(name).to_float() else 0.0 }
fn Figure.pixels(self, name: Str) -> Int { @get(name).to_int() else 0 }

pub fn Figure.anchor(self) -> (Int, Int) { @on_page(@pixels("x"), @pixels("y")) }

// The points of a path that's made of straight lines.
pub fn Figure.points(self) -> List<(Int, Int)> {
  numbers(@get("d")).chunks(2).map(pair => @on_page(pair[0], pair[1]))
}

// The extent of a rectangle, the center of a circle, the anchor of a text, or the box from a path's
// first point to the one that's `end` points later.
pub fn Figure.box(self, end: Size = 1) -> Box {
  (x, y) = (@pixels("x"), @pixels("y"))
  center = @on_page(@pixels("cx"), @pixels("cy"))
  match @tag {
    "svg" | "rect" =>
      Box.spanning(@on_page(x, y), @on_page(x + @pixels("width"), y + @pixels("height")))
    "circle" => Box.spanning(center, center)
    "text" => Box.spanning(@anchor(), @anchor())
    else => {
      path = numbers(@get("d") + @get("points"))
      Box.spanning(@on_page(path[0], path[1]), @on_page(path[2 * end], path[2 * end + 1]))
    }
  }
}

// Helvetica's widths from the space to the tilde, in thousandths of the font's size. Arial has the
// same ones.
const regular_widths: List<Int> = [
  278, 278, 355, 556, 556, 889, 667, 191, 333, 333, 389, 584, 278, 333, 278, 278, 556, 556, 556,
  556, 556, 556, 556, 556, 556, 556, 278, 278, 584, 584, 584, 556, 1015, 667, 667, 722, 722, 667,
  611, 778, 722, 278, 500, 667, 556, 833, 722, 778, 667, 778, 722, 667, 611, 722, 667, 944, 667,
  667, 611, 278, 278, 278, 469, 556, 333, 556, 556, 500, 556, 556, 278, 556, 556, 222, 222, 500,
  222, 833, 556, 556, 556, 556, 333, 500, 278, 556, 500, 722, 500, 500, 500, 334, 260, 334, 584,
]

const bold_widths: List<Int> = [
  278, 333, 474, 556, 556, 889, 722, 238, 333, 333, 389, 584, 278, 333, 278, 278, 556, 556, 556,
  556, 556, 556, 556, 556, 556, 556, 333, 333, 584, 584, 584, 611, 975, 722, 722, 722, 722, 667,
  611, 778, 722, 278, 556, 722, 611, 833, 722, 778, 667, 778, 722, 667, 611, 722, 667, 944, 667,
  667, 611, 333, 278, 333, 584, 556, 333, 556, 611, 556, 611, 556, 333, 611, 611, 278, 278, 556,
  278, 889, 611, 611, 611, 611, 389, 556, 333, 611, 556, 778, 556, 556, 500, 389, 280, 389, 584,
]

// The part of the page that a line of text covers. An accent takes up no width.
pub fn Figure.ink(self) -> Box {
  widths = if @get("font-weight") == "bold" { bold_widths } else { regular_widths }
  letters = unicode.nfd(@text).char_list().filter(c => unicode.char_width(c) > 0)
  size = @pixels("font-size")
  length = (letters.sum(c => widths[Int(c) - 32]) * size).ceil_div(1000)
    + letters.size * @pixels("letter-spacing")
  left = @pixels("x") - if @get("text-anchor") == "middle" { length / 2 } else { 0 }
  baseline = @pixels("y")
  Box.spanning(
    @on_page(left, baseline - size * 3 / 4),
    @on_page(left + length, baseline + size / 4),
  )
}

// The words and the other numbers that a wish's number is in the way of. Each number is a disc, and
// then the digits on it.
pub fn hidden_by_numbers(figures: [Figure]) -> List<Text> {
  var words = List<(Text, Box)>(), numbers = List<Size>()
  for word in figures.filter(figure => figure.tag == "text") {
    disc = figures[word.layer - 1]
    if disc.tag == "circle" {
      numbers.push(words.size)
      words.push(
        (word.text, around(word.ink(), disc.box().grown(disc.pixels("r"), disc.pixels("r"))))
      )
    } else {
      words.push((word.text, word.ink()))
    }
  }

  var hidden = List<Text>()
  for at, (text, box) in words {
    if numbers.any(number => number != at and overlap(words[number].1, box)) { hidden.push(text) }
  }

  hidden
}
