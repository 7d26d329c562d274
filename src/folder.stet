// Saves one run's sketches. A folder never mixes two runs, since an earlier run's sketch may miss a
// wish that has since become essential.
import io
import ./page
import ./sketch { Sketch }

pub type HasSketches {}

// Saving failed after some of the earlier sketches had been discarded.
pub data LostSketches { cause: io.Error, are_all_gone: Bool }

pub fn file_name(number: Int) -> Text { "sketch-{number}.svg" }

fn is_sketch_name(name: Str) -> Bool {
  digits = name.trim_prefix("sketch-").trim_suffix(".svg")
  digits.to_int() is some(number) and number >= 1 and name == file_name(number)
}

// A new sketch is a hidden draft until all of them have been written. Only one run at a time has
// the folder, so any draft that it finds there was left by one that was cut off.
fn draft_name(number: Int) -> Text { ".room-adjacency-draft-{number}.tmp" }

fn is_draft_name(name: Str) -> Bool {
  digits = name.trim_prefix(".room-adjacency-draft-").trim_suffix(".tmp")
  digits.to_int() is some(number) and number >= 1 and name == draft_name(number)
}

pub fn save(folder: Path, sketches: [Sketch], may_replace: Bool) {
  claim before discard(_, names, _) { may_replace or names.is_empty() }
  claim before discard(_, _, _) { write_drafts(sketches: sketches) returned _ }
  claim before io.rename_new(_, _, _) { discard returned _ }

  // Nothing else here can remove, replace or change a file.
  claim never uses files except [
    files.read,
    io.make_folders,
    io.lock,
    io.rename_new,
    io.sync,
    write_drafts,
    discard,
    clean_up,
  ]

  io.make_folders(folder)
  _lock = io.lock("{folder}/")
  earlier = io.list_names(folder).filter(name => is_sketch_name(name))
  if not may_replace and not earlier.is_empty() { fail HasSketches {} }

  check_for_obstacles(folder, earlier, sketches.size)
  clean_up(folder, 0)

  var gone: Size = 0, named: Size = 0
  {
    write_drafts(folder, sketches)
    discard(folder, earlier, edit gone)
    for number in 1..=sketches.size {
      io.rename_new("{folder}/{draft_name(number)}", "{folder}/{file_name(number)}", durable: false)
      named = number
    }

    io.sync(folder)
  } catch cause {
    // Once earlier sketches are gone, some new ones are better than none. If this fails too, it's
    // still the first failure that the builder has to hear of.
    clean_up(folder, if gone == 0 { named } else { 0 }) catch _ {}
    if gone > 0 {
      fail LostSketches { cause, are_all_gone: gone == earlier.size }
    }

    fail cause
  }
}

// Fails now for what would stop the run once earlier sketches were gone: a folder with a sketch's
// name that has files in it, or a name that's taken in other capitals on a disk that ignores case.
fn check_for_obstacles(folder: Path, earlier: [Text], count: Size) {
  for name in earlier {
    path: Path = "{folder}/{name}"
    if io.stat_no_follow(path)?.kind == :folder and not io.list_names(path).is_empty() {
      fail io.error(path, :not_empty)
    }
  }

  for number in 1..=count {
    path: Path = "{folder}/{file_name(number)}"
    if not earlier.has(file_name(number)) and io.stat_no_follow(path) is not none {
      fail io.error(path, :exists)
    }
  }
}

fn write_drafts(folder: Path, sketches: [Sketch]) {
  claim if succeeds {
    io.File.add.calls.size == sketches.size
      and io.File.sync.calls.size == sketches.size
      and io.File.add never failed _
      and io.File.sync never failed _
  }

  claim never uses files except [io.create_new, io.File.add, io.File.sync, io.sync]

  for at, sketch in sketches {
    {
      file = io.create_new("{folder}/{draft_name(at + 1)}", replacing: none)
      file.add(page.svg(sketch, at + 1))
      file.sync()
    } catch e {
      // The builder knows nothing of drafts, so the failure names the sketch.
      fail io.error("{folder}/{file_name(at + 1)}", e.reason)
    }
  }

  io.sync(folder)
}

// `gone` counts the files that were removed, even if this then fails.
fn discard(folder: Path, names: [Text], edit gone: Size) {
  claim if names.is_empty() { io.remove never called }

  for name in names {
    io.remove("{folder}/{name}", durable: false)
    gone += 1
  }

  // Otherwise a power cut could bring them back among the new ones.
  io.sync(folder)
}

// Removes the drafts, and the first `named` sketches, which have to be this run's own.
fn clean_up(folder: Path, named: Size) {
  for number in 1..=named { io.remove("{folder}/{file_name(number)}", durable: false) }
  for name in io.list_names(folder) {
    if is_draft_name(name) { io.remove("{folder}/{name}", durable: false) }
  }
}

expect is_sketch_name("sketch-12.svg")
expect not is_sketch_name(each("sketch-01.svg", "sketch-0.svg", "sketch-2 copy.svg", "2.svg", "2"))
expect is_draft_name(draft_name(12)) and not is_sketch_name(draft_name(12))
expect not is_draft_name(each("1.tmp", ".room-adjacency-draft-1", ".room-adjacency-draft-01.tmp"))
