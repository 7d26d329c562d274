// These tests run the real main on a simulated machine.
import server/scenarios { CommandResult, read_file, run_command, write_file }
import ./picture { hidden_by_numbers, read_figures }

pub const cabin = """
  room: Hall, small, entrance
  room: Den, medium
  wish: Den faces dock

  """

pub const large_hall = "room: Hall, large, entrance\n"

const nursery_home = large_hall + "room: Bedroom, 16, private\nroom: Nursery, 9, private\n"

pub fn hall_and_loft(shape: Str, size: Int) -> Text {
  "shape: {shape}\nroom: Hall, {size}, entrance\nroom: Loft, {size}, upstairs\nstairs: Hall, Loft"
}

// In this home's only layout, the flight runs along all of the wall between the hall and kitchen.
pub const home_with_small_hall = """
  shape: 1 by 2
  room: Hall, 4, entrance
  room: Living room, 12
  room: Kitchen, 14
  room: Loft, 30, upstairs
  stairs: Hall, Loft
  must: Living room faces dock

  """

pub fn with_tool(scene: fn()) {
  scenarios.run(main, autostart: false, files: [("cabin", cabin)], scene)
}

pub fn run_on(wishes: Str, options: Str = "") -> CommandResult {
  write_file("wishes", wishes)
  run_command("wishes -o out --replace {options}")
}

pub fn saved_sketches() -> List<Text> {
  [1, 2, 3, 4].filter_map(n => read_file("out/sketch-{n}.svg"))
}

pub fn sketch_lines(count: Size, tally: Str) -> Text {
  List.filled_by(count, at => "sketch-{at + 1}.svg meets {tally}\n").join("")
}

// What's printed when all four sketches are found, and each of them meets `tally`.
fn found_four(tally: Str) -> CommandResult { CommandResult { stdout: sketch_lines(4, tally) } }

// The same when there are only `count` sketches.
pub fn found_only(count: Size, tally: Str) -> CommandResult {
  noun = if count == 1 { "sketch" } else { "sketches" }
  CommandResult { stdout: sketch_lines(count, tally) + "Found only {count} distinct {noun}.\n" }
}

pub const more_runs = ". The search can miss a layout, so try more --runs.\n"
pub const no_stairs = "the stairs didn't fit"

pub fn found_none(reasons: Str, ending: Str = more_runs) -> CommandResult {
  CommandResult {
    exit_code: 1,
    stderr: "sketches: found no sketch, so saved nothing. A near miss failed because {reasons}{ending}",
  }
}

// So small a home has few best layouts, so two seeds may well find the same one.
test "--seed decides the sketches" with scenarios {
  with_tool(() => {
    write_file("loft", cabin + "room: Loft, 9")
    var pages = List<Text>()
    for seed in [1, 1, 2, 3, 4, 5] {
      expect run_command("loft -o out --runs 1 -n 1 --seed {seed} --replace").exit_code == 0
      pages.append(saved_sketches())
    }

    expect pages.size == 6 and pages[0] == pages[1] and Set.of(pages).size > 1
  })
}

test "bad input exits with 2, and a failed save with 3" with scenarios {
  with_tool(() => {
    write_file("typo", cabin + "must: Dem faces water")
    expect run_command("typo -o out")
      == CommandResult { exit_code: 2, stderr: "sketches: typo:4: no room is called \"Dem\"\n" }
    expect run_command("x -o out")
      == CommandResult { exit_code: 2, stderr: "sketches: \"x\": no such file or folder\n" }
    write_file("empty", "")
    expect run_command("empty -o out").stderr.starts_with("sketches: empty: one room has to be")
    expect run_command("cabin -o out -n 0").exit_code == 2
    expect run_command("cabin -o typo --runs 1").exit_code == 3
  })
}

test "alike rooms make no new sketch by trading names, whatever is wished for them" with scenarios {
  set_time_limit(120s)
  with_tool(() => {
    bedrooms = "room: Bedroom 1, medium, private\nroom: Bedroom 2, 12, private\n"
    expect run_on(large_hall + bedrooms, "-n 20") == found_only(5, "0 of 0 wishes")

    study = "room: Bedroom, medium, private\nroom: Study, medium, private\n"
    expect run_on(large_hall + study + "must: Bedroom faces water", "-n 20")
      == found_only(5, "1 of 1 wish")

    cabins = [1, 2, 3].map(n => "room: Cabin {n}, medium, private\nmust: Cabin {n} faces water\n")
    expect run_on(large_hall + cabins.join("")) == found_only(3, "3 of 3 wishes")
  })
}

test "rooms with other marks still make a new sketch by changing places" with scenarios {
  set_time_limit(120s)
  with_tool(() => {
    rooms = "room: Bedroom, medium, private\nroom: Sun deck, medium, private, outdoor\n"
    expect run_on(large_hall + rooms, "-n 20") == found_only(8, "0 of 0 wishes")
  })
}

test "either kind of apostrophe names a room, which is shown as it was listed" with scenarios {
  with_tool(() => {
    wishes = """
      room: Hall, medium, entrance
      room: Kids’ room, medium, private
      must: Kids' room faces water
      must: Hall faces water
      wish: Kids‘ room avoids Hall
      """
    expect run_on(wishes) == found_only(1, "2 of 3 wishes\n  missed: Kids’ room avoids Hall")

    // The name is in the room's label and tooltip, and in two wishes.
    expect saved_sketches() is [svg] and svg.count("Kids’") == 4 and svg.count("Kids") == 4
    expect run_on(large_hall + "room: Ann's study, medium\nroom: Ann’s study, small")
      == CommandResult {
        exit_code: 2,
        stderr: "sketches: wishes:3: Ann’s study was already listed on line 2\n",
      }
  })
}

// The numbers of 19 digits and more go past what an Int can hold.
test "--runs that's out of range is told the limit, and no file is touched" with scenarios {
  with_tool(() => {
    write_file("out/sketch-1.svg", "earlier")
    too_many = List.filled_by(40, extra => "99999" + "9".repeat(extra))
    for runs in ["0", "-1", "10001", "1000000000", "{Int.max_value()}"] + too_many {
      expect run_command("cabin -o out --replace --runs {runs}") == CommandResult {
        exit_code: 2,
        stderr: "sketches: --runs must be 1 to 10000 (see --help)\n",
      }

      expect saved_sketches() == ["earlier"]
    }
  })
}

test "a home with two floors meets its essential wishes within and across them" with scenarios {
  set_time_limit(120s)
  with_tool(() => {
    wishes = """
      title: Slip 9
      shape: 2 by 3
      dock: south
      water: north, west
      room: Hall, 9, entrance
      room: Living room, 26
      room: Kitchen, 13
      room: Deck, 12, outdoor
      room: Utility, 4, private
      room: Landing, 9, upstairs
      room: Main bedroom, 16, private, upstairs
      room: Kids room, 11, private, upstairs
      room: Bathroom, 6, private, upstairs
      room: Roof deck, 16, outdoor, upstairs
      stairs: Hall, Landing
      must: Kitchen adjoins Deck
      must: Living room faces water
      must: Main bedroom faces water
      must: Bathroom overlies Kitchen
      must: Main bedroom avoids Utility
      """
    expect run_on(wishes) == found_four("5 of 5 wishes")
  })
}

// The upper floor totals exactly three quarters of the lower, so the summary doesn't mention it.
test "a room with the stairs is alike to no other" with scenarios {
  with_tool(() => {
    wishes = """
      room: Hall, 32, entrance
      room: Landing, 12, upstairs
      room: Study, medium, upstairs
      stairs: Landing, Hall
      wish: Study avoids Hall
      wish: Study overlies Hall
      """
    expect run_on(wishes) == found_only(3, "1 of 2 wishes\n  missed: Study avoids Hall")
  })
}

test "walls that only line up let rooms on different floors avoid each other" with scenarios {
  with_tool(() => {
    wishes = """
      room: Hall, large, entrance
      room: Kitchen, 16
      room: Landing, large, upstairs
      room: Bedroom, 16, private, upstairs
      stairs: Hall, Landing
      must: Bedroom overlies Kitchen
      must: Bedroom avoids Hall
      """
    expect run_on(wishes) == found_only(2, "2 of 2 wishes")
  })
}

// The outlines are 400, 380, 240 and 230 cm long.
test "the flight and its two squares may fill the outline's length, but need all of that"
    with scenarios {
  with_tool(() => {
    expect run_on(hall_and_loft("4 by 1", 4)) == found_only(1, "0 of 0 wishes")
    expect run_on(hall_and_loft("19 by 5", 4)) == found_none(no_stairs)
    expect run_on(hall_and_loft("3 by 1", 2)) == found_none(no_stairs)
    expect run_on(hall_and_loft("14 by 5", 2)) == found_none(no_stairs)
  })
}

// The hall has a door at each end, and is 160 cm wide and then 150.
test "a way of exactly 80 cm leads past the flight, and a narrower one doesn't" with scenarios {
  with_tool(() => {
    rooms = """
      dock: west
      room: Hall, 8, entrance
      room: Store, 2, private
      room: Loft, 10, upstairs
      stairs: Hall, Loft
      """
    expect run_on("shape: 15 by 4\n" + rooms) == found_only(1, "0 of 0 wishes")
    expect run_on("shape: 13 by 3\n" + rooms) == found_none(no_stairs)
  })
}

test "a small landing has to run the length of the home, on one side or the other" with scenarios {
  with_tool(() => {
    wishes = """
      shape: 2 by 1
      room: Hall, 18, entrance
      room: Landing, 6, upstairs
      room: Bedroom, 12, private, upstairs
      stairs: Hall, Landing
      """
    expect run_on(wishes) == found_only(2, "0 of 0 wishes")
  })
}

const two_floor_example: Str = embed "../examples/two-floors.txt"

test "the example has space for its stairs even if every wish is essential" with scenarios {
  set_time_limit(120s)
  with_tool(() => {
    expect run_on(two_floor_example.replace("wish:", "must:")) == found_four("8 of 8 wishes")
  })
}

test "floors can't adjoin, and need stairs between them" with scenarios {
  with_tool(() => {
    expect run_on(
      large_hall
        + "room: Landing, large, upstairs\nstairs: Hall, Landing\nwish: Hall adjoins Landing"
    )
      == CommandResult {
        exit_code: 2,
        stderr: "sketches: wishes:4: rooms on different floors can't adjoin\n",
      }

    expect run_on(large_hall + "room: Loft, large, upstairs") == CommandResult {
      exit_code: 2,
      stderr: "sketches: wishes:2: Loft is upstairs, so a stairs: line has to name a room on each floor\n",
    }
  })
}

test "a bathroom backs onto the kitchen, and a nursery onto the bedroom" with scenarios {
  set_time_limit(120s)
  with_tool(() => {
    wishes = """
      title: Slip 4
      shape: 2 by 3
      water: north, west
      room: Hall, 12, entrance
      room: Living room, 26
      room: Kitchen, 13
      room: Deck, 12, outdoor
      room: Main bedroom, 15, private
      room: Nursery, 8, private
      room: Bathroom, 6, private
      must: Kitchen adjoins Hall
      must: Bathroom adjoins Hall
      must: Deck faces water
      must: Bathroom backs onto Kitchen
      must: Nursery backs onto Main bedroom
      """
    expect run_on(wishes) == found_four("5 of 5 wishes")
  })
}

test "each arrangement with an essential solid wall is found, on either floor" with scenarios {
  set_time_limit(120s)
  with_tool(() => {
    below = """
      room: Kitchen, 16
      room: Bathroom, 9, private
      must: Kitchen adjoins Hall
      must: Bathroom adjoins Hall
      must: Bathroom backs onto Kitchen
      """
    expect run_on(large_hall + below, "-n 20") == found_only(7, "3 of 3 wishes")

    above = """
      room: Hall, 44, entrance
      room: Landing, large, upstairs
      room: Bedroom, 15, private, upstairs
      room: Nursery, 9, private, upstairs
      stairs: Hall, Landing
      must: Nursery backs onto Bedroom
      """
    expect run_on(above, "-n 20") == found_only(12, "1 of 1 wish")
  })
}

test "rooms that must both back onto and avoid each other get no sketch" with scenarios {
  with_tool(() => {
    wishes = "must: Nursery backs onto Bedroom\nmust: Nursery avoids Bedroom"
    outcome = run_on(nursery_home + wishes)
    expect outcome.exit_code == 1 and outcome.stdout == ""
    expect outcome.stderr.contains("found no sketch")
  })
}

test "a solid wall can't be between floors, be asked for twice, or have a door" with scenarios {
  with_tool(() => {
    wished = nursery_home + "wish: Nursery backs onto Bedroom\n"
    for (wishes, message) in [
      (
        large_hall
          + "room: Landing, large, upstairs\nstairs: Hall, Landing\nwish: Landing backs onto Hall",
        "4: rooms on different floors can't back onto each other",
      ),
      (wished + "must: Bedroom backs onto Nursery", "5: this was already asked for on line 4"),
      (
        wished + "wish: Bedroom adjoins Nursery",
        "5: these rooms can't both adjoin and back onto each other (see line 4)",
      ),
    ] {
      expect run_on(wishes)
        == CommandResult { exit_code: 2, stderr: "sketches: wishes:{message}\n" }
    }
  })
}

test "an ordinary wish for a solid wall doesn't cost the buyers their sketches" with scenarios {
  (rooms, wish) = each(
    (large_hall + "room: Den, 12", "Den backs onto Hall"),
    ("room: Hall, 14, entrance\nroom: Workshop, 10", "Workshop backs onto Hall"),
  )
  with_tool(() => {
    expect run_on("{rooms}\nwish: {wish}") == found_only(2, "0 of 1 wish\n  missed: {wish}")
  })
}

test "an ordinary wish whose door the flight would block is missed, and the sketch is kept"
    with scenarios {
  (wishes, tally) = each(
    ("wish: Hall adjoins Kitchen", "1 of 2 wishes\n  missed: Hall adjoins Kitchen"),
    (
      "wish: Hall adjoins Kitchen\nwish: Hall adjoins Living room",
      "2 of 3 wishes\n  missed: Hall adjoins Kitchen",
    ),
    (
      "wish: Kitchen adjoins Hall\nwish: Kitchen backs onto Living room",
      "1 of 3 wishes\n  missed: Kitchen adjoins Hall\n  missed: Kitchen backs onto Living room",
    ),
  )
  set_time_limit(120s)
  with_tool(() => {
    expect run_on(home_with_small_hall + wishes) == found_only(1, tally)
    expect saved_sketches() is [svg] and svg.count("class='missed'") == tally.count("missed")
  })
}

test "a wished door is kept where a way of exactly 80 cm leads to it" with scenarios {
  with_tool(() => {
    wishes = """
      shape: 15 by 4
      dock: west
      room: Hall, 8, entrance
      room: Store, 2, private
      room: Loft, 10, upstairs
      stairs: Hall, Loft
      wish: Hall adjoins Store
      """
    expect run_on(wishes) == found_only(1, "1 of 1 wish")
  })
}

test "a tiny room's two numbers leave its name clear" with scenarios {
  set_time_limit(120s)
  with_tool(() => {
    wishes = """
      shape: 2 by 3
      room: Hall, 10, entrance
      room: Living room, 20
      room: Kitchen, 12
      room: Utility, 4, private
      room: Landing, 10, upstairs
      room: Bedroom, 18, private, upstairs
      room: Study, 10, private, upstairs
      room: Bathroom, 5, private, upstairs
      room: Mechanical room, 1, private, upstairs
      stairs: Hall, Landing
      must: Mechanical room overlies Kitchen
      must: Mechanical room overlies Utility
      """
    expect run_on(wishes) == found_four("2 of 2 wishes")
    expect saved_sketches().map(svg => hidden_by_numbers(read_figures(svg))) == [[], [], [], []]
  })
}

test "the dock can't be on the water's side" with scenarios {
  with_tool(() => {
    outcome = run_on(large_hall + "dock: east\nwater: north, east\n")
    expect outcome.exit_code == 2 and outcome.stdout == "" and outcome.stderr.contains("wishes:3:")
  })
}
