// The first of these tests call `save` on a fake disk, and the rest run the whole command.
import server/scenarios {
  CommandResult, check_concurrent, main_host, read_file, run_command, write_file,
}
import sim
import system { FakeDisk }
import ./brief { Brief }
import ./main { cabin, found_only, saved_sketches, with_tool }
import ./samples { four_rooms, quarters }

test "a name is a sketch's or a draft's only if a run could have written it" {
  expect Kind.sketch.number_in("sketch-12.svg") == 12
  expect Kind.draft.number_in(".room-adjacency-draft-12.tmp") == 12
  expect Kind.sketch.number_in(Kind.draft.file_name(12)) is none
  for name in ["sketch-01.svg", "sketch-0.svg", "sketch-2 copy.svg", "2.svg", "2"] {
    expect Kind.sketch.number_in(name) is none
  }

  for name in ["1.tmp", ".room-adjacency-draft-1", ".room-adjacency-draft-01.tmp"] {
    expect Kind.draft.number_in(name) is none
  }
}

fn run_titled(title: Str, count: Size) -> List<Sketch> {
  List.filled(count, Sketch(Brief { ..four_rooms(), title }, quarters()))
}

// Whether the folder has nothing but whole pages of this run.
fn holds_only(run: [Sketch]) -> Bool {
  [1, 2, 3].all(number => {
    saved = io.read("out/sketch-{number}.svg") catch io.Error { reason: :missing, .. } {
      return true
    }

    run.get(number - 1) is some(sketch) and saved == page.svg(sketch, number).bytes
  })
}

test "whatever fails while sketches are replaced, the folder never mixes two runs"
    with Fs, Disk, FileInfo, FileControl = FakeDisk.new() {
  (earlier, later) = (run_titled("Earlier", 3), run_titled("Later", 2))
  save("out", earlier, may_replace: false)
  var is_saved = true
  simulate(() => save("out", later, may_replace: true) catch _ { is_saved = false })
  expect holds_only(earlier) or holds_only(later)
  if is_saved { expect holds_only(later) and io.list_names("out").size == 2 }
}

test "a power cut while sketches are replaced never mixes two runs"
    with Fs, Disk, FileInfo, FileControl = FakeDisk.new() {
  (earlier, later) = (run_titled("Earlier", 3), run_titled("Later", 2))
  save("out", earlier, may_replace: false)
  Disk.power_loss_after = each(0..20)
  save("out", later, may_replace: true) catch _ {}
  Disk.restart(each(0..10))
  expect holds_only(earlier) or holds_only(later)
}

// A Mac's disk takes Sketch-1.svg and sketch-1.svg for the same file.
test "a sketch that was renamed with a capital letter isn't overwritten"
    with Fs, Disk, FileInfo, FileControl = FakeDisk.new() {
  Fs.ignores_case = true
  io.make_folders("out")
  io.save("out/Sketch-1.svg", "the buyers' favorite")
  var is_refused = false
  save("out", run_titled("Later", 1), may_replace: each(false, true)) catch _ { is_refused = true }
  expect io.read_text("out/Sketch-1.svg") == "the buyers' favorite"
  expect is_refused
}

test "drafts that were left behind don't stop a run that may replace nothing, and are removed"
    with Fs, Disk, FileInfo, FileControl = FakeDisk.new() {
  for number in [1, 7] { Fs.write_file("out/{Kind.draft.file_name(number)}", "<svg") }
  save("out", run_titled("Later", 1), may_replace: false)
  expect io.list_names("out") == ["sketch-1.svg"] and holds_only(run_titled("Later", 1))
}

// Every file in the folder, hidden or not, with what it holds.
fn folder_contents() -> Map<Text, List<u8>> {
  var contents = Map<Text, List<u8>>()
  main_host().edit_disk(
    disk => for path, bytes in disk.files {
      if path.strip_prefix("out/") is some(name) { contents[name] = bytes }
    }
  )

  contents
}

const studio = "room: Studio, huge, entrance\nmust: Studio faces water\n"

test "earlier sketches are kept unless they're to be replaced, and then none is left"
    with scenarios {
  with_tool(() => {
    expect run_command("cabin -o out --runs 1").exit_code == 0
    others = ["notes.txt", "sketch-2 copy.svg", "sketch-1.png", "sketch-final.svg"]
    for name in others { write_file("out/{name}", "mine") }
    earlier = read_file("out/sketch-1.svg")

    write_file("firm", cabin.replace("wish:", "title: Firm\nmust:"))
    expect run_command("firm -o out --runs 1") == CommandResult {
      exit_code: 3,
      stderr: "sketches: out already has sketches. Pass --replace to discard them\n",
    }

    expect read_file("out/sketch-1.svg") == earlier

    expect run_command("firm -o out --runs 1 --replace").exit_code == 0
    expect read_file("out/sketch-1.svg") is some(svg) and svg.contains("Firm")
    expect read_file("out/sketch-2.svg") is none
    for name in others { expect read_file("out/{name}") == "mine" }
  })
}

test "an earlier sketch of any number needs --replace, which then removes it" with scenarios {
  with_tool(() => {
    write_file("studio", studio)
    write_file("out/sketch-3.svg", "earlier\n")
    write_file("out/notes.txt", "mine\n")
    before = folder_contents()
    outcome = run_command("studio -o out")
    expect outcome.exit_code == 3 and outcome.stdout == "" and outcome.stderr.contains("--replace")
    expect folder_contents() == before

    expect run_command("studio -o out --replace") == found_only(1, "1 of 1 wish")
    expect folder_contents().keys().sorted() == ["notes.txt", "sketch-1.svg"]
    expect read_file("out/notes.txt") == "mine\n"
  })
}

test "a leftover draft is removed, and my files that are named nearly like sketches aren't"
    with scenarios {
  with_tool(() => {
    write_file("studio", studio)
    write_file("out/.room-adjacency-draft-1.tmp", "<svg")
    mine: List<Text> = ["sketch-01.svg", "sketch-1 copy.svg"]
    for name in mine { write_file("out/{name}", "mine\n") }
    expect run_command("studio -o out") == found_only(1, "1 of 1 wish")
    expect folder_contents().keys().sorted() == mine + ["sketch-1.svg"]
    for name in mine { expect read_file("out/{name}") == "mine\n" }
  })
}

test "finding no sketch leaves the earlier ones, even with --replace" with scenarios {
  with_tool(() => {
    expect run_command("cabin -o out --runs 1").exit_code == 0
    earlier = saved_sketches()
    write_file("apart", cabin + "must: Den avoids Hall")
    expect run_command("apart -o out --runs 1 --replace").exit_code == 1
    expect earlier.size == 2 and saved_sketches() == earlier
  })
}

test "two runs into one folder act as if one came after the other" with scenarios {
  second = each("studio -o out --runs 1 -n 1", "studio -o out --runs 1 -n 1 --replace")
  with_tool(() => {
    write_file("studio", "room: Studio, huge, entrance")
    check_concurrent("cabin -o out --runs 1 -n 2", second)
  })
}

const replacing = "cabin -o out --runs 1 --replace"

// Fills the folder with other files and `count` sketches. Returns what it holds, and what it would
// once they'd been replaced.
fn before_and_after(count: Size) -> (Map<Text, List<u8>>, Map<Text, List<u8>>) {
  for name in ["notes.txt", ".sketch-1.svg", "sketch-1.svg.tmp", "sketch-1.svg.new"] {
    write_file("out/{name}", "mine")
  }

  expect run_command(replacing).exit_code == 0
  after = folder_contents()
  main_host()
    .edit_disk(disk => disk.files.retain((path, _) => not is_like_sketch(path.trim_prefix("out/"))))
  for number in 1..=count { write_file("out/sketch-{number}.svg", "earlier") }
  (folder_contents(), after)
}

fn is_like_sketch(name: Str) -> Bool { name.starts_with("sketch-") and name.ends_with(".svg") }

// A Mac's disk takes Sketch-2.svg for sketch-2.svg.
test "something of mine that's in a sketch's way stops the run before any sketch is gone"
    with scenarios {
  obstacle = each("Sketch-2.svg", "sketch-2.svg/notes.txt", "sketch-9.svg/notes.txt")
  with_tool(() => {
    main_host().edit_disk(disk => disk.ignores_case = true)
    write_file("out/sketch-1.svg", "earlier")
    write_file("out/{obstacle}", "mine")
    before = folder_contents()
    expect run_command(replacing).exit_code == 3 and folder_contents() == before
  })
}

test "a full disk leaves the earlier sketches, even with --replace" with scenarios {
  with_tool(() => {
    expect run_command("cabin -o out --runs 1").exit_code == 0
    earlier = saved_sketches()
    main_host().edit_disk(disk => disk.max_file_size = 2048)
    expect run_command("cabin -o out --runs 1 --replace")
      == CommandResult { exit_code: 3, stderr: "sketches: \"out/sketch-1.svg\": it's too large\n" }

    expect earlier.size == 2 and saved_sketches() == earlier
  })
}

test "however little space there is, I get all of the new sketches or keep the folder as it was"
    with scenarios {
  with_tool(() => {
    (before, after) = before_and_after(each(0, 3))
    (space, needed) = (each(0..=8), after.values().sum(bytes => bytes.size))
    main_host().edit_disk(disk => disk.free_bytes = needed * space / 7)
    exit_code = run_command(replacing).exit_code
    expect (exit_code, folder_contents() == before, folder_contents() == after)
      == if space >= 7 { (0, false, true) } else { (3, true, false) }
  })
}

test "whichever change to the disk fails, the folder is as it was unless I'm told what's gone"
    with scenarios {
  set_time_limit(120s)
  with_tool(() => {
    (before, after) = before_and_after(each(0, 1, 3))
    failing = each(0..30)
    main_host().edit_disk(disk => disk.failing_changes = [failing])
    outcome = run_command(replacing)
    now = folder_contents()
    if outcome.exit_code == 0 {
      expect now == after
      return
    }

    is_any_gone = before.any((name, bytes) => now.get(name) != bytes)
    expect outcome.exit_code == 3 and failing < 29
    expect outcome.stderr.contains("earlier sketches are gone") == is_any_gone
    expect is_any_gone or now == before
    expect outcome.stderr.contains("Some of")
      == (is_any_gone and now.values().has(copy "earlier".bytes))
  })
}

test "a run that's cut off leaves one run's whole sketches and my files, and the next one works"
    with scenarios {
  set_time_limit(120s)
  with_tool(() => {
    (before, after) = before_and_after(3)
    outcome = simulate(() => run_command(replacing))
    now = folder_contents()
    expect [before, after].any(run => {
      now.all((name, bytes) => not is_like_sketch(name) or run.get(name) == bytes)
    })

    expect before.all((name, bytes) => is_like_sketch(name) or now.get(name) == bytes)

    // Unless I'm told otherwise, one run's sketches are all on the disk, under whatever names.
    expect outcome.stderr.contains("earlier sketches are gone")
      or before.all((name, bytes) => now.get(name) == bytes)
      or after.values().all(bytes => now.values().has(bytes))

    expect run_command(replacing).exit_code == 0 and folder_contents() == after
  })
}
