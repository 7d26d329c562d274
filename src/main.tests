// Runs the real main on a simulated machine. The tests here are of its options, and of mistakes in
// its input. Those of folder, homes, near_miss and summary share these helpers.
import server/scenarios { CommandResult, read_file, run_command, write_file }

pub const cabin = """
  room: Hall, small, entrance
  room: Den, medium
  wish: Den faces dock

  """

pub const large_hall = "room: Hall, large, entrance\n"

pub const nursery_home = large_hall + "room: Bedroom, 16, private\nroom: Nursery, 9, private\n"

pub fn hall_and_loft(shape: Str, size: Int) -> Text {
  "shape: {shape}\nroom: Hall, {size}, entrance\nroom: Loft, {size}, upstairs\nstairs: Hall, Loft"
}

// In this home's only layout, the flight runs along all of the wall between the hall and kitchen.
pub const home_with_small_hall = """
  shape: 1 by 2
  room: Hall, 4, entrance
  room: Living room, 12
  room: Kitchen, 14
  room: Loft, 30, upstairs
  stairs: Hall, Loft
  must: Living room faces dock

  """

pub fn with_tool(scene: fn()) {
  scenarios.run(main, autostart: false, files: [("cabin", cabin)], scene)
}

pub fn run_on(wishes: Str, options: Str = "") -> CommandResult {
  write_file("wishes", wishes)
  run_command("wishes -o out --replace {options}")
}

pub fn saved_sketches() -> List<Text> {
  [1, 2, 3, 4].filter_map(n => read_file("out/sketch-{n}.svg"))
}

pub fn sketch_lines(count: Size, tally: Str) -> Text {
  List.filled_by(count, at => "sketch-{at + 1}.svg meets {tally}\n").join("")
}

// What's printed when all four sketches are found, and each of them meets `tally`.
pub fn found_four(tally: Str) -> CommandResult { CommandResult { stdout: sketch_lines(4, tally) } }

// The same when there are only `count` sketches.
pub fn found_only(count: Size, tally: Str) -> CommandResult {
  noun = if count == 1 { "sketch" } else { "sketches" }
  CommandResult { stdout: sketch_lines(count, tally) + "Found only {count} distinct {noun}.\n" }
}

pub const more_runs = ". The search can miss a layout, so try more --runs.\n"
pub const no_stairs = "the stairs didn't fit"

pub fn found_none(reasons: Str, ending: Str = more_runs) -> CommandResult {
  CommandResult {
    exit_code: 1,
    stderr: "sketches: found no sketch, so saved nothing. A near miss failed because {reasons}{ending}",
  }
}

// So small a home has few best layouts, so two seeds may well find the same one.
test "--seed decides the sketches" with scenarios {
  with_tool(() => {
    write_file("loft", cabin + "room: Loft, 9")
    var pages = List<Text>()
    for seed in [1, 1, 2, 3, 4, 5] {
      expect run_command("loft -o out --runs 1 -n 1 --seed {seed} --replace").exit_code == 0
      pages.append(saved_sketches())
    }

    expect pages.size == 6 and pages[0] == pages[1] and Set.of(pages).size > 1
  })
}

// The numbers of 19 digits and more go past what an Int can hold.
test "--runs that's out of range is told the limit, and no file is touched" with scenarios {
  with_tool(() => {
    write_file("out/sketch-1.svg", "earlier")
    too_many = List.filled_by(40, extra => "99999" + "9".repeat(extra))
    for runs in ["0", "-1", "10001", "1000000000", "{Int.max_value()}"] + too_many {
      expect run_command("cabin -o out --replace --runs {runs}") == CommandResult {
        exit_code: 2,
        stderr: "sketches: --runs must be 1 to 10000 (see --help)\n",
      }

      expect saved_sketches() == ["earlier"]
    }
  })
}

test "bad input exits with 2, and a failed save with 3" with scenarios {
  with_tool(() => {
    write_file("typo", cabin + "must: Dem faces water")
    expect run_command("typo -o out")
      == CommandResult { exit_code: 2, stderr: "sketches: typo:4: no room is called \"Dem\"\n" }
    expect run_command("x -o out")
      == CommandResult { exit_code: 2, stderr: "sketches: \"x\": no such file or folder\n" }
    write_file("empty", "")
    expect run_command("empty -o out").stderr.starts_with("sketches: empty: one room has to be")
    expect run_command("cabin -o out -n 0").exit_code == 2
    expect run_command("cabin -o typo --runs 1").exit_code == 3
  })
}

test "the dock can't be on the water's side" with scenarios {
  with_tool(() => {
    outcome = run_on(large_hall + "dock: east\nwater: north, east\n")
    expect outcome.exit_code == 2 and outcome.stdout == "" and outcome.stderr.contains("wishes:3:")
  })
}

test "either kind of apostrophe names a room, which is shown as it was listed" with scenarios {
  with_tool(() => {
    wishes = """
      room: Hall, medium, entrance
      room: Kids’ room, medium, private
      must: Kids' room faces water
      must: Hall faces water
      wish: Kids‘ room avoids Hall
      """
    expect run_on(wishes) == found_only(1, "2 of 3 wishes\n  missed: Kids’ room avoids Hall")

    // The name is in the room's label and tooltip, and in two wishes.
    expect saved_sketches() is [svg] and svg.count("Kids’") == 4 and svg.count("Kids") == 4
    expect run_on(large_hall + "room: Ann's study, medium\nroom: Ann’s study, small")
      == CommandResult {
        exit_code: 2,
        stderr: "sketches: wishes:3: Ann’s study was already listed on line 2\n",
      }
  })
}

test "floors can't adjoin, and need stairs between them" with scenarios {
  with_tool(() => {
    expect run_on(
      large_hall
        + "room: Landing, large, upstairs\nstairs: Hall, Landing\nwish: Hall adjoins Landing"
    )
      == CommandResult {
        exit_code: 2,
        stderr: "sketches: wishes:4: rooms on different floors can't adjoin\n",
      }

    expect run_on(large_hall + "room: Loft, large, upstairs") == CommandResult {
      exit_code: 2,
      stderr: "sketches: wishes:2: Loft is upstairs, so a stairs: line has to name a room on each floor\n",
    }
  })
}

test "a solid wall can't be between floors, be asked for twice, or have a door" with scenarios {
  with_tool(() => {
    wished = nursery_home + "wish: Nursery backs onto Bedroom\n"
    for (wishes, message) in [
      (
        large_hall
          + "room: Landing, large, upstairs\nstairs: Hall, Landing\nwish: Landing backs onto Hall",
        "4: rooms on different floors can't back onto each other",
      ),
      (wished + "must: Bedroom backs onto Nursery", "5: this was already asked for on line 4"),
      (
        wished + "wish: Bedroom adjoins Nursery",
        "5: these rooms can't both adjoin and back onto each other (see line 4)",
      ),
    ] {
      expect run_on(wishes)
        == CommandResult { exit_code: 2, stderr: "sketches: wishes:{message}\n" }
    }
  })
}
