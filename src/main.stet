// Reads the wishes, searches for sketches, and saves them.
import cli
import io
import system
import ./brief { Brief, Wish }
import ./folder
import ./page
import ./parse { parse }
import ./search { Count, Runs, Settings, find_sketches, max_runs }
import ./sketch { Flaw, Sketch }

// Turns wishes about which rooms should touch into SVG sketches of a floating home.
data Options {
  wishes: cli.File,
  out: cli.File,     // the folder for sketch-1.svg, sketch-2.svg and so on
  count: Count = 4,  // how many sketches to look for
  seed: Int = 1,     // another seed gives other sketches
  runs: Runs = 16,   // searches for each sketch; more are slower, and miss less
  replace: Bool,     // discard the sketches that are already in the folder
}

Options is cli.Cli {
  wishes as "WISHES", out as "-o --out FOLDER", count as "-n --count"
}

// Each holds the message for the user.
type Failure = no_sketch(Text) | bad_input(Text) | not_saved(Text)

fn main() -> u8 {
  options = cli.read<Options>("sketches") catch e { return report_usage(e) }
  run(options) catch failure {
    return match failure {
      :no_sketch(message) => report_error(1, message)
      :bad_input(message) => report_error(2, message)
      :not_saved(message) => report_error(3, message)
    }
  }

  0
}

// A number that's too long for an Int would only be called "out of range", with no limit given.
fn report_usage(e: cli.Error) -> u8 {
  if e.reason is :invalid and "{e.name}" == "--runs" {
    return cli.report(cli.invalid("sketches", "--runs must be 1 to {max_runs}"))
  }

  cli.report(e)
}

fn report_error(exit_code: u8, message: Str) -> u8 {
  io.report(exit_code, "sketches: {system.unquoted_line(message)}")
}

fn run(options: Options) {
  brief = read_brief(options.wishes)
  settings = Settings { count: options.count, seed: options.seed, runs: options.runs }
  sketches = find_sketches(brief, settings) catch rejection {
    fail Failure.no_sketch(no_sketch_message(brief, rejection.flaws, options.runs))
  }

  save(options, sketches)
  for at, sketch in sketches { Console.print(summary(sketch, at + 1)) }
  if sketches.size < options.count {
    Console.print("Found only {sketches.size.with_noun("distinct sketch", "distinct sketches")}.")
  }

  if enlargement(brief) is some(line) { Console.print(line) }
}

fn read_brief(file: cli.File) -> Brief {
  text = io.read_text(file.path()) catch e { fail Failure.bad_input("{e}") }
  parse(text) catch mistake {
    place = if mistake.line is some(line) { "{file.text()}:{line}" } else { "{file.text()}" }
    fail Failure.bad_input("{place}: {mistake.message}")
  }
}

fn save(options: Options, sketches: [Sketch]) {
  folder.save(options.out.path(), sketches, options.replace) catch e {
    fail Failure.not_saved(match e {
      folder.HasSketches(_) =>
        "{options.out.text()} already has sketches. Pass --replace to discard them"
      folder.LostSketches(loss) => "{loss.cause}. {if loss.are_all_gone { "The" } else { "Some of the" }} earlier sketches are gone"
      io.Error(reason) => "{reason}"
    })
  }
}

fn summary(sketch: Sketch, number: Int) -> Text {
  var text = "{folder.file_name(number)} {page.tally(sketch)}"
  for at, wish in sketch.brief.wishes {
    if not sketch.verdicts[at] { text.add("\n  missed: {sketch.brief.describe(wish)}") }
  }

  text
}

// Says so if one floor totals less than three quarters of the other.
fn enlargement(brief: Brief) -> Text? {
  if brief.stairs is none { return none }

  (lower, upper) = (brief.square_meters_on(:lower), brief.square_meters_on(:upper))
  (name, from, to) = if upper < lower { ("upper", upper, lower) } else { ("lower", lower, upper) }
  if 4 * from >= 3 * to { return none }
  "The {name} floor's rooms are enlarged from {from} to {to} square meters."
}

fn no_sketch_message(brief: Brief, flaws: [Flaw], runs: Runs) -> Text {
  reasons = flaws.map(flaw => describe_flaw(brief, flaw)).join("; ")
  finding = "found no sketch, so saved nothing. A near miss failed because {reasons}"
  var advice = List<Text>()
  suspects = brief.wishes.filter(wish => limits_doors_by_stairs(brief, wish))
  if flaws.has(:no_place_for_stairs) and not suspects.is_empty() {
    list = suspects.map(wish => "\"{brief.describe(wish)}\"").join(", ")
    advice.push("These essential wishes limit the doors by the stairs: {list}.")
  }

  if runs < max_runs {
    advice.push("The search can miss a layout, so try more --runs.")
  }

  if advice.is_empty() { finding } else { "{finding}. {advice.join(" ")}" }
}

fn limits_doors_by_stairs(brief: Brief, wish: Wish) -> Bool {
  :adjoins(other) | :backs_onto(other) = wish.want else return false
  wish.is_essential and (brief.has_stairs_in(wish.room) or brief.has_stairs_in(other))
}

fn describe_flaw(brief: Brief, flaw: Flaw) -> Text {
  match flaw {
    :missed(wish) => "it missed \"{brief.describe(brief.wishes[wish])}\""
    :walled_off(wish) => "\"{brief.describe(brief.wishes[wish])}\" ruled out a way in"
    :entrance_off_dock => "{brief.rooms[brief.entrance].name} wasn't on the dock"
    :no_place_for_stairs => "the stairs didn't fit"
    :too_narrow(room) => "{brief.rooms[room].name} was narrower than a door"
    :unreachable(room) => "{brief.rooms[room].name} couldn't be reached through shared rooms"
  }
}
