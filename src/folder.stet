// Saves one run's sketches. A folder never mixes two runs, since an earlier run's sketch may miss a
// wish that has since become essential.
import io
import ./page
import ./sketch { Sketch }

pub type HasSketches {}

// Saving failed after some of the earlier sketches had been discarded.
pub data LostSketches { cause: io.Error, are_all_gone: Bool }

pub type FileNumber = Int where it >= 1

// The files that a run makes. A new sketch is a hidden draft until all of them have been written.
table Kind | prefix: Str              | suffix: Str {
  sketch   | "sketch-"                | ".svg"
  draft    | ".room-adjacency-draft-" | ".tmp"
}

fn Kind.file_name(self, number: FileNumber) -> Text { "{@prefix}{number}{@suffix}" }

// Returns none unless a run could have given a file of this kind just that name.
fn Kind.number_in(self, name: Str) -> FileNumber? {
  digits = name.trim_prefix(@prefix).trim_suffix(@suffix)
  number = try FileNumber.of(try digits.to_int())
  if name == @file_name(number) { number } else { none }
}

// The numbers of this kind's files that are in a folder.
fn Kind.list(self, folder: Path) -> List<FileNumber> {
  io.list_names(folder).filter_map(name => @number_in(name))
}

fn Kind.path(self, folder: Path, number: FileNumber) -> Path { path_in(folder, @file_name(number)) }

fn path_in(folder: Path, name: Str) -> Path { "{folder}/{name}" }

pub fn file_name(number: FileNumber) -> Text { Kind.sketch.file_name(number) }

// These spell out the names again, so that a slip in the table would break the claims.
spec fn is_sketch(path: Path, folder: Path) -> Bool {
  any number: Int {
    number >= 1 and path == path_in(folder, "sketch-{number}.svg")
  }
}

spec fn is_draft(path: Path, folder: Path) -> Bool {
  any number: Int {
    number >= 1 and path == path_in(folder, ".room-adjacency-draft-{number}.tmp")
  }
}

pub fn save(folder: Path, sketches: [Sketch], may_replace: Bool) {
  // It removes only drafts, the sketches that it has just named, and those that it may replace,
  // once their replacements are written.
  claim before io.remove(path, _) {
    is_draft(path, folder)
      or io.rename_new(to: path) returned _
      or (may_replace and is_sketch(path, folder) and write_drafts(sketches: sketches) returned _)
  }

  // It only renames drafts, and does that once they're all written and the earlier sketches gone.
  claim before io.rename_new(from, _, _) { is_draft(from, folder) and discard returned _ }
  claim before discard(_, _) { write_drafts(sketches: sketches) returned _ }
  claim before discard(_, numbers) { may_replace or numbers.is_empty() }

  // Nothing else here can remove, replace or change a file.
  claim never uses files except [
    files.read,
    io.make_folders,
    io.lock,
    io.rename_new,
    io.remove,
    io.sync,
    write_drafts,
  ]

  io.make_folders(folder)
  _lock = io.lock("{folder}/")
  earlier = Kind.sketch.list(folder)
  if not may_replace and not earlier.is_empty() { fail HasSketches {} }

  check_for_obstacles(folder, earlier, sketches.size)

  // Only one run at a time has the folder, so any drafts were left by one that was cut off.
  remove_drafts(folder)

  // If tidying up fails too, it's still the first failure that the builder has to hear of.
  {
    write_drafts(folder, sketches)
    discard(folder, earlier)
  } catch failure {
    remove_drafts(folder) catch _ {}
    fail failure
  }

  var named = List<Path>()
  name_drafts(folder, sketches.size, edit named) catch cause {
    // Once earlier sketches are gone, some new ones are better than none.
    if not earlier.is_empty() {
      remove_drafts(folder) catch _ {}
      fail LostSketches { cause, are_all_gone: true }
    }

    {
      take_back(named)
      remove_drafts(folder)
    } catch _ {}

    fail cause
  }
}

// Fails now for what would stop the run once earlier sketches were gone: a folder with a sketch's
// name that has files in it, or a name that's taken in other capitals on a disk that ignores case.
fn check_for_obstacles(folder: Path, earlier: [FileNumber], count: Size) {
  for number in earlier {
    path = Kind.sketch.path(folder, number)
    if io.stat_no_follow(path)?.kind == :folder and not io.list_names(path).is_empty() {
      fail io.error(path, :not_empty)
    }
  }

  for number in 1..=count {
    path = Kind.sketch.path(folder, number)
    if not earlier.has(number) and io.stat_no_follow(path) is not none {
      fail io.error(path, :exists)
    }
  }
}

fn write_drafts(folder: Path, sketches: [Sketch]) {
  claim if succeeds {
    io.File.add.calls.size == sketches.size
      and io.File.sync.calls.size == sketches.size
      and io.File.add never failed _
      and io.File.sync never failed _
  }

  claim never uses files except [io.create_new, io.File.add, io.File.sync, io.sync]

  for at, sketch in sketches {
    {
      file = io.create_new(Kind.draft.path(folder, at + 1), replacing: none)
      file.add(page.svg(sketch, at + 1))
      file.sync()
    } catch e {
      // The builder knows nothing of drafts, so the failure names the sketch.
      fail io.error(Kind.sketch.path(folder, at + 1), e.reason)
    }
  }

  io.sync(folder)
}

fn discard(folder: Path, numbers: [FileNumber]) {
  claim if numbers.is_empty() { io.remove never called }

  var gone: Size = 0
  {
    for number in numbers {
      io.remove(Kind.sketch.path(folder, number), durable: false)
      gone += 1
    }

    // Otherwise a power cut could bring them back among the new ones.
    io.sync(folder)
  } catch cause {
    if gone == 0 { fail cause }
    fail LostSketches { cause, are_all_gone: gone == numbers.size }
  }
}

// `named` gets each sketch's path, even if this then fails.
fn name_drafts(folder: Path, count: Size, edit named: List<Path>) {
  proved require named.is_empty()

  for number in 1..=count {
    invariant every path in named { io.rename_new(to: path) returned _ }

    path = Kind.sketch.path(folder, number)
    io.rename_new(Kind.draft.path(folder, number), path, durable: false)
    named.push(path)
  }

  io.sync(folder)
}

fn take_back(named: [Path]) {
  for path in named { io.remove(path, durable: false) }
}

fn remove_drafts(folder: Path) {
  for number in Kind.draft.list(folder) {
    io.remove(Kind.draft.path(folder, number), durable: false)
  }
}
