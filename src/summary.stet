// Tells the builder what was saved, and which wishes each sketch missed.
import ./brief { Brief }
import ./folder { FileNumber }
import ./page
import ./sketch { Sketch }

// `count` is how many sketches were asked for.
pub fn paragraphs(brief: Brief, sketches: [Sketch], count: Int) -> List<Text> {
  var said = List.filled_by(sketches.size, at => describe(sketches[at], at + 1))
  if sketches.size < count {
    said.push("Found only {sketches.size.with_noun("distinct sketch", "distinct sketches")}.")
  }

  if enlargement(brief) is some(line) { said.push(line) }

  said
}

fn describe(sketch: Sketch, number: FileNumber) -> Text {
  var text = "{folder.file_name(number)} {page.tally(sketch)}"
  for at, wish in sketch.brief.wishes {
    if not sketch.verdicts[at] { text.add("\n  missed: {sketch.brief.describe(wish)}") }
  }

  text
}

// Says so if one floor totals less than three quarters of the other.
fn enlargement(brief: Brief) -> Text? {
  if brief.stairs is none { return none }

  (lower, upper) = (brief.square_meters_on(:lower), brief.square_meters_on(:upper))
  (name, from, to) = if upper < lower { ("upper", upper, lower) } else { ("lower", lower, upper) }
  if 4 * from >= 3 * to { return none }
  "The {name} floor's rooms are enlarged from {from} to {to} square meters."
}
