// Fits text into a picture. An SVG file can't measure its own text, so widths are estimates.
import markup
import unicode
import unicode/wrapping
import ./geometry { Rect }

pub const font = "Helvetica, Arial, sans-serif"

// Errs on the wide side, so that it serves for bold text too.
pub fn text_width(text: Str, font_size: Int) -> Int {
  (unicode.nfd(text).char_list().sum(c => letter_width(c)) * font_size).ceil_div(100)
}

// In hundredths of the font's size. An accent takes no columns, and a Chinese character takes two.
fn letter_width(c: Char) -> Int {
  letter = "{c}"
  if " ',./Iijl".contains(letter) { return 28 }
  if "!()-:;frt".contains(letter) { return 39 }
  if "%&MmwΜΦΨΩπφψωМФЪжмфшщъыю".contains(letter) { return 89 }
  if "@W—…ÆŒæœЖШЩЫЮЉЊљњ".contains(letter) { return 105 }
  if unicode.is_upper(c) { 79 } else { 62 * unicode.char_width(c) }
}

pub fn wrap(text: Str, width: Int, font_size: Int) -> List<Text> {
  wrapping.at_spaces(text, F64(width), word => F64(text_width(word, font_size)))
}

// A name in the middle of a room, or of a part of one. One that's turned reads from the bottom up.
pub type Label { lines: List<Text>, pub readonly font_size: Int, is_turned: Bool, room: Rect }
  claim @font_size >= smallest_font_size and fits(extent(@lines, @font_size, @is_turned), @room)

const largest_font_size = 17
const smallest_font_size = 5
const padding = 7

// Uses the largest letters that fit, and turns them only if that makes them clearly larger. Returns
// none if even the smallest don't fit.
pub fn fit_label(name: Str, room: Rect) -> Label? {
  turned = largest_label(name, room, is_turned: true)
  level = largest_label(name, room, is_turned: false) else return turned
  if turned is some(label) and label.font_size > level.font_size + 3 { label } else { level }
}

// Fits a name into whichever part of the room, to one side of an obstacle, takes the largest
// letters.
pub fn fit_label_beside(name: Str, room: Rect, obstacle: Rect) -> Label? {
  parts = [
    Rect { ..room, right: obstacle.left },
    Rect { ..room, left: obstacle.right },
    Rect { ..room, bottom: obstacle.top },
    Rect { ..room, top: obstacle.bottom },
  ]
  parts
    .filter_map(part => fit_label(name, part))
    .max_by(label => (label.font_size, not label.is_turned, label.room.area()))
}

fn largest_label(name: Str, room: Rect, is_turned: Bool) -> Label? {
  length = if is_turned { room.height() } else { room.width() }
  for font_size in reverse smallest_font_size..=largest_font_size {
    lines = wrap(name, length - 2 * padding, font_size)
    if fits(extent(lines, font_size, is_turned), room) {
      return Label { lines, font_size, is_turned, room }
    }
  }

  none
}

fn fits(size: (Int, Int), room: Rect) -> Bool {
  size.0 <= room.width() - 2 * padding and size.1 <= room.height() - 2 * padding
}

fn line_height(font_size: Int) -> Int { font_size * 6 / 5 }

// The width and height of a label on the page.
fn extent(lines: [Text], font_size: Int, is_turned: Bool) -> (Int, Int) {
  length = lines.map(line => text_width(line, font_size)).max() else 0
  depth = lines.size * line_height(font_size)
  if is_turned { (depth, length) } else { (length, depth) }
}

// The part of the room that the label covers.
pub fn Label.bounds(self) -> Rect {
  (x, y) = @room.center()
  (width, height) = extent(@lines, @font_size, @is_turned)
  Rect {
    ..@room,
    left: x - width / 2,
    top: y - height / 2,
    right: x + width / 2,
    bottom: y + height / 2,
  }
}

// The same, with the space that the label likes to have around it.
pub fn Label.padded_bounds(self) -> Rect { @bounds().grown(padding, padding) }

pub fn Label.draw(self) -> Html {
  (x, y) = @room.center()
  first_baseline = @font_size / 3 - (@lines.size - 1) * line_height(@font_size) / 2
  var lines = List<Html>()
  for at, line in @lines {
    lines.push("<text y='{first_baseline + at * line_height(@font_size)}'>{line}</text>")
  }

  angle = if @is_turned { -90 } else { 0 }
  "<g transform='translate({x} {y}) rotate({angle})' font-size='{@font_size}' text-anchor='middle'>{lines}</g>\n"
}
