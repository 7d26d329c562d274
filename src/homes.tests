// These tests run the whole command on homes whose sketches are known.
import server/scenarios
import ./main {
  found_four, found_none, found_only, hall_and_loft, home_with_small_hall, large_hall, no_stairs,
  nursery_home, run_on, saved_sketches, with_tool,
}
import ./picture { hidden_by_numbers, read_figures }
import ./samples { two_floor_example }

// Which rooms are alike

test "alike rooms make no new sketch by trading names, whatever is wished for them" with scenarios {
  set_time_limit(120s)
  with_tool(() => {
    bedrooms = "room: Bedroom 1, medium, private\nroom: Bedroom 2, 12, private\n"
    expect run_on(large_hall + bedrooms, "-n 20") == found_only(5, "0 of 0 wishes")

    study = "room: Bedroom, medium, private\nroom: Study, medium, private\n"
    expect run_on(large_hall + study + "must: Bedroom faces water", "-n 20")
      == found_only(5, "1 of 1 wish")

    cabins = [1, 2, 3].map(n => "room: Cabin {n}, medium, private\nmust: Cabin {n} faces water\n")
    expect run_on(large_hall + cabins.join("")) == found_only(3, "3 of 3 wishes")
  })
}

test "rooms with other marks still make a new sketch by changing places" with scenarios {
  set_time_limit(120s)
  with_tool(() => {
    rooms = "room: Bedroom, medium, private\nroom: Sun deck, medium, private, outdoor\n"
    expect run_on(large_hall + rooms, "-n 20") == found_only(8, "0 of 0 wishes")
  })
}

// The upper floor totals exactly three quarters of the lower, so the summary doesn't mention it.
test "a room with the stairs is alike to no other" with scenarios {
  with_tool(() => {
    wishes = """
      room: Hall, 32, entrance
      room: Landing, 12, upstairs
      room: Study, medium, upstairs
      stairs: Landing, Hall
      wish: Study avoids Hall
      wish: Study overlies Hall
      """
    expect run_on(wishes) == found_only(3, "1 of 2 wishes\n  missed: Study avoids Hall")
  })
}

// Two floors

test "a home with two floors meets its essential wishes within and across them" with scenarios {
  set_time_limit(120s)
  with_tool(() => {
    wishes = """
      title: Slip 9
      shape: 2 by 3
      dock: south
      water: north, west
      room: Hall, 9, entrance
      room: Living room, 26
      room: Kitchen, 13
      room: Deck, 12, outdoor
      room: Utility, 4, private
      room: Landing, 9, upstairs
      room: Main bedroom, 16, private, upstairs
      room: Kids room, 11, private, upstairs
      room: Bathroom, 6, private, upstairs
      room: Roof deck, 16, outdoor, upstairs
      stairs: Hall, Landing
      must: Kitchen adjoins Deck
      must: Living room faces water
      must: Main bedroom faces water
      must: Bathroom overlies Kitchen
      must: Main bedroom avoids Utility
      """
    expect run_on(wishes) == found_four("5 of 5 wishes")
  })
}

test "walls that only line up let rooms on different floors avoid each other" with scenarios {
  with_tool(() => {
    wishes = """
      room: Hall, large, entrance
      room: Kitchen, 16
      room: Landing, large, upstairs
      room: Bedroom, 16, private, upstairs
      stairs: Hall, Landing
      must: Bedroom overlies Kitchen
      must: Bedroom avoids Hall
      """
    expect run_on(wishes) == found_only(2, "2 of 2 wishes")
  })
}

test "a tiny room's two numbers leave its name clear" with scenarios {
  set_time_limit(120s)
  with_tool(() => {
    wishes = """
      shape: 2 by 3
      room: Hall, 10, entrance
      room: Living room, 20
      room: Kitchen, 12
      room: Utility, 4, private
      room: Landing, 10, upstairs
      room: Bedroom, 18, private, upstairs
      room: Study, 10, private, upstairs
      room: Bathroom, 5, private, upstairs
      room: Mechanical room, 1, private, upstairs
      stairs: Hall, Landing
      must: Mechanical room overlies Kitchen
      must: Mechanical room overlies Utility
      """
    expect run_on(wishes) == found_four("2 of 2 wishes")
    expect saved_sketches().map(svg => hidden_by_numbers(read_figures(svg))) == [[], [], [], []]
  })
}

// Space for the stairs

// The outlines are 400, 380, 240 and 230 cm long.
test "the flight and its two squares may fill the outline's length, but need all of that"
    with scenarios {
  with_tool(() => {
    expect run_on(hall_and_loft("4 by 1", 4)) == found_only(1, "0 of 0 wishes")
    expect run_on(hall_and_loft("19 by 5", 4)) == found_none(no_stairs)
    expect run_on(hall_and_loft("3 by 1", 2)) == found_none(no_stairs)
    expect run_on(hall_and_loft("14 by 5", 2)) == found_none(no_stairs)
  })
}

// The hall has a door at each end, and is 160 cm wide and then 150.
test "a way of exactly 80 cm leads past the flight, and a narrower one doesn't" with scenarios {
  with_tool(() => {
    rooms = """
      dock: west
      room: Hall, 8, entrance
      room: Store, 2, private
      room: Loft, 10, upstairs
      stairs: Hall, Loft
      """
    expect run_on("shape: 15 by 4\n" + rooms) == found_only(1, "0 of 0 wishes")
    expect run_on("shape: 13 by 3\n" + rooms) == found_none(no_stairs)
  })
}

test "a small landing has to run the length of the home, on one side or the other" with scenarios {
  with_tool(() => {
    wishes = """
      shape: 2 by 1
      room: Hall, 18, entrance
      room: Landing, 6, upstairs
      room: Bedroom, 12, private, upstairs
      stairs: Hall, Landing
      """
    expect run_on(wishes) == found_only(2, "0 of 0 wishes")
  })
}

test "the example has space for its stairs even if every wish is essential" with scenarios {
  set_time_limit(120s)
  with_tool(() => {
    expect run_on(two_floor_example.replace("wish:", "must:")) == found_four("8 of 8 wishes")
  })
}

test "an ordinary wish whose door the flight would block is missed, and the sketch is kept"
    with scenarios {
  (wishes, tally) = each(
    ("wish: Hall adjoins Kitchen", "1 of 2 wishes\n  missed: Hall adjoins Kitchen"),
    (
      "wish: Hall adjoins Kitchen\nwish: Hall adjoins Living room",
      "2 of 3 wishes\n  missed: Hall adjoins Kitchen",
    ),
    (
      "wish: Kitchen adjoins Hall\nwish: Kitchen backs onto Living room",
      "1 of 3 wishes\n  missed: Kitchen adjoins Hall\n  missed: Kitchen backs onto Living room",
    ),
  )
  set_time_limit(120s)
  with_tool(() => {
    expect run_on(home_with_small_hall + wishes) == found_only(1, tally)
    expect saved_sketches() is [svg] and svg.count("class='missed'") == tally.count("missed")
  })
}

test "a wished door is kept where a way of exactly 80 cm leads to it" with scenarios {
  with_tool(() => {
    wishes = """
      shape: 15 by 4
      dock: west
      room: Hall, 8, entrance
      room: Store, 2, private
      room: Loft, 10, upstairs
      stairs: Hall, Loft
      wish: Hall adjoins Store
      """
    expect run_on(wishes) == found_only(1, "1 of 1 wish")
  })
}

// Solid walls

test "a bathroom backs onto the kitchen, and a nursery onto the bedroom" with scenarios {
  set_time_limit(120s)
  with_tool(() => {
    wishes = """
      title: Slip 4
      shape: 2 by 3
      water: north, west
      room: Hall, 12, entrance
      room: Living room, 26
      room: Kitchen, 13
      room: Deck, 12, outdoor
      room: Main bedroom, 15, private
      room: Nursery, 8, private
      room: Bathroom, 6, private
      must: Kitchen adjoins Hall
      must: Bathroom adjoins Hall
      must: Deck faces water
      must: Bathroom backs onto Kitchen
      must: Nursery backs onto Main bedroom
      """
    expect run_on(wishes) == found_four("5 of 5 wishes")
  })
}

test "each arrangement with an essential solid wall is found, on either floor" with scenarios {
  set_time_limit(120s)
  with_tool(() => {
    below = """
      room: Kitchen, 16
      room: Bathroom, 9, private
      must: Kitchen adjoins Hall
      must: Bathroom adjoins Hall
      must: Bathroom backs onto Kitchen
      """
    expect run_on(large_hall + below, "-n 20") == found_only(7, "3 of 3 wishes")

    above = """
      room: Hall, 44, entrance
      room: Landing, large, upstairs
      room: Bedroom, 15, private, upstairs
      room: Nursery, 9, private, upstairs
      stairs: Hall, Landing
      must: Nursery backs onto Bedroom
      """
    expect run_on(above, "-n 20") == found_only(12, "1 of 1 wish")
  })
}

test "rooms that must both back onto and avoid each other get no sketch" with scenarios {
  with_tool(() => {
    wishes = "must: Nursery backs onto Bedroom\nmust: Nursery avoids Bedroom"
    outcome = run_on(nursery_home + wishes)
    expect outcome.exit_code == 1 and outcome.stdout == ""
    expect outcome.stderr.contains("found no sketch")
  })
}

test "an ordinary wish for a solid wall doesn't cost the buyers their sketches" with scenarios {
  (rooms, wish) = each(
    (large_hall + "room: Den, 12", "Den backs onto Hall"),
    ("room: Hall, 14, entrance\nroom: Workshop, 10", "Workshop backs onto Hall"),
  )
  with_tool(() => {
    expect run_on("{rooms}\nwish: {wish}") == found_only(2, "0 of 1 wish\n  missed: {wish}")
  })
}
