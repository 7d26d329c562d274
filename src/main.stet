// Reads the wishes, searches for sketches, and saves them.
import cli
import io
import system
import ./brief { Brief }
import ./folder
import ./near_miss
import ./parse { parse }
import ./search { Count, Runs, Settings, find_sketches, max_runs }
import ./sketch { Sketch }
import ./summary

// Turns wishes about which rooms should touch into SVG sketches of a floating home.
data Options {
  wishes: cli.File,
  out: cli.File,     // the folder for sketch-1.svg, sketch-2.svg and so on
  count: Count = 4,  // how many sketches to look for
  seed: Int = 1,     // another seed gives other sketches
  runs: Runs = 16,   // searches for each sketch; more are slower, and miss less
  replace: Bool,     // discard the sketches that are already in the folder
}

Options is cli.Cli {
  wishes as "WISHES", out as "-o --out FOLDER", count as "-n --count"
}

// Each holds the message for the user.
type Failure = no_sketch(Text) | bad_input(Text) | not_saved(Text)

fn main() -> u8 {
  options = cli.read<Options>("sketches") catch e { return report_usage(e) }
  run(options) catch failure {
    return match failure {
      :no_sketch(message) => report_error(1, message)
      :bad_input(message) => report_error(2, message)
      :not_saved(message) => report_error(3, message)
    }
  }

  0
}

// A number that's too long for an Int would only be called "out of range", with no limit given.
fn report_usage(e: cli.Error) -> u8 {
  if e.reason is :invalid and "{e.name}" == "--runs" {
    return cli.report(cli.invalid("sketches", "--runs must be 1 to {max_runs}"))
  }

  cli.report(e)
}

fn report_error(exit_code: u8, message: Str) -> u8 {
  io.report(exit_code, "sketches: {system.unquoted_line(message)}")
}

fn run(options: Options) {
  brief = read_brief(options.wishes)
  settings = Settings { count: options.count, seed: options.seed, runs: options.runs }
  sketches = find_sketches(brief, settings) catch rejection {
    fail Failure.no_sketch(near_miss.message(brief, rejection.flaws, options.runs))
  }

  save(options, sketches)
  for paragraph in summary.paragraphs(brief, sketches, options.count) { Console.print(paragraph) }
}

fn read_brief(file: cli.File) -> Brief {
  text = io.read_text(file.path()) catch e { fail Failure.bad_input("{e}") }
  parse(text) catch mistake {
    place = if mistake.line is some(line) { "{file.text()}:{line}" } else { "{file.text()}" }
    fail Failure.bad_input("{place}: {mistake.message}")
  }
}

fn save(options: Options, sketches: [Sketch]) {
  folder.save(options.out.path(), sketches, options.replace) catch e {
    fail Failure.not_saved(match e {
      folder.HasSketches(_) =>
        "{options.out.text()} already has sketches. Pass --replace to discard them"
      folder.LostSketches(loss) => "{loss.cause}. {if loss.are_all_gone { "The" } else { "Some of the" }} earlier sketches are gone"
      io.Error(reason) => "{reason}"
    })
  }
}
