import sim
import system { FakeDisk }
import ./brief { Brief }
import ./samples { four_rooms, quarters }

with Fs, Disk, FileInfo, FileControl = FakeDisk.new()

fn run_titled(title: Str, count: Size) -> List<Sketch> {
  List.filled(count, Sketch(Brief { ..four_rooms(), title }, quarters()))
}

// Whether the folder has nothing but whole pages of this run.
fn holds_only(run: [Sketch]) -> Bool {
  [1, 2, 3].all(number => {
    saved = Fs.files.get("out/sketch-{number}.svg") else return true
    run.get(number - 1) is some(sketch) and saved == page.svg(sketch, number).bytes
  })
}

test "whatever fails while sketches are replaced, the folder never mixes two runs" {
  (earlier, later) = (run_titled("Earlier", 3), run_titled("Later", 2))
  save("out", earlier, may_replace: false)
  var is_saved = true
  simulate(() => save("out", later, may_replace: true) catch _ { is_saved = false })
  expect holds_only(earlier) or holds_only(later)
  if is_saved { expect holds_only(later) and io.list_names("out").size == 2 }
}

test "a power cut while sketches are replaced never mixes two runs" {
  (earlier, later) = (run_titled("Earlier", 3), run_titled("Later", 2))
  save("out", earlier, may_replace: false)
  Disk.power_loss_after = each(0..20)
  save("out", later, may_replace: true) catch _ {}
  Disk.restart(each(0..10))
  expect holds_only(earlier) or holds_only(later)
}

// A Mac's disk takes Sketch-1.svg and sketch-1.svg for the same file.
test "a sketch that was renamed with a capital letter isn't overwritten" {
  Fs.ignores_case = true
  io.make_folders("out")
  io.save("out/Sketch-1.svg", "the buyers' favorite")
  var is_refused = false
  save("out", run_titled("Later", 1), may_replace: each(false, true)) catch _ { is_refused = true }
  expect io.read_text("out/Sketch-1.svg") == "the buyers' favorite"
  expect is_refused
}

test "drafts that were left behind don't stop a run that may replace nothing, and are removed" {
  for number in [1, 7] { Fs.write_file("out/{Kind.draft.file_name(number)}", "<svg") }
  save("out", run_titled("Later", 1), may_replace: false)
  expect io.list_names("out") == ["sketch-1.svg"] and holds_only(run_titled("Later", 1))
}

test "a name is a sketch's or a draft's only if a run could have written it" {
  expect Kind.sketch.number_in("sketch-12.svg") == 12
  expect Kind.draft.number_in(".room-adjacency-draft-12.tmp") == 12
  expect Kind.sketch.number_in(Kind.draft.file_name(12)) is none
  for name in ["sketch-01.svg", "sketch-0.svg", "sketch-2 copy.svg", "2.svg", "2"] {
    expect Kind.sketch.number_in(name) is none
  }

  for name in ["1.tmp", ".room-adjacency-draft-1", ".room-adjacency-draft-01.tmp"] {
    expect Kind.draft.number_in(name) is none
  }
}
