// These tests run the whole command on wishes that get no sketch, and read what it says.
import random
import server/scenarios { read_file, run_command, write_file }
import ./main {
  cabin, found_none, found_only, hall_and_loft, home_with_small_hall, large_hall, more_runs,
  no_stairs, run_on, with_tool,
}
import ./meetings { Meeting, random_solid_wall_meeting }

test "nothing is saved if an essential wish can't be met" with scenarios {
  with_tool(() => {
    write_file("apart", cabin + "must: Den avoids Hall")
    expect run_command("apart -o out --runs 1") == found_none("it missed \"Den avoids Hall\"")

    expect read_file("out/sketch-1.svg") is none
  })
}

test "a near miss names each rule that it broke" with scenarios {
  with_tool(() => {
    write_file("thin", "shape: 1 by 9999\nroom: Den, 1\nroom: Hall, 1, entrance")
    expect run_command("thin -o out --runs 1") == found_none(
      "Hall wasn't on the dock; Den was narrower than a door; Den couldn't be reached through shared rooms; Hall was narrower than a door"
    )
  })
}

test "a near miss names the solid wall that cut a room off" with scenarios {
  (rooms, room, wish) = each(
    (large_hall + "room: Den, 12", "Den", "Den backs onto Hall"),
    (large_hall + "room: Den, 12", "Den", "Hall backs onto Den"),
    ("room: Hall, 14, entrance\nroom: Workshop, 10", "Workshop", "Workshop backs onto Hall"),
  )
  with_tool(() => {
    expect run_on("{rooms}\nmust: {wish}") == found_none(
      "{room} couldn't be reached through shared rooms; \"{wish}\" ruled out a way in"
    )
  })
}

test "a near miss names the essential wish that leaves the stairs no place" with scenarios {
  set_time_limit(120s)
  with_tool(() => {
    wishes = """
      shape: 1 by 2
      room: Hall, 4, entrance
      room: Kitchen, 20
      room: Living room, 6
      room: Loft, 30, upstairs
      stairs: Hall, Loft

      """
    expect run_on(wishes) == found_only(2, "0 of 0 wishes")
    for (home, wish) in [
      (wishes, "Hall backs onto Kitchen"),
      (home_with_small_hall, "Hall adjoins Kitchen"),
    ] {
      expect run_on(home + "must: {wish}") == found_none(
        "{no_stairs}. These essential wishes limit the doors by the stairs: \"{wish}\""
      )
    }
  })
}

// Generated meetings that get no sketch, each with its message. Their rooms are small, and their
// wishes often essential, so that they fail in every way.
fn refusals() -> List<(Meeting, Text)> {
  var rng = random.new(1), refused = List<(Meeting, Text)>()
  while refused.size < 40 {
    var meeting = random_solid_wall_meeting(edit rng)
    for edit room in meeting.rooms { room.size = rng.between(1, 5) }
    for edit request in meeting.requests { request.is_essential = rng.chance(0.5) }
    outcome = run_on(meeting.text(), "--runs 1 -n 1")
    if outcome.exit_code == 1 { refused.push((meeting, outcome.stderr)) }
  }

  refused
}

test "just when the stairs didn't fit, every essential wish for their rooms' walls is listed"
    with scenarios {
  set_time_limit(120s)
  with_tool(() => {
    var kinds = Set<(Bool, Int)>()
    for (meeting, message) in refusals() {
      suspects = meeting.requests.filter_map(request => {
        :adjoins(other) | :backs_onto(other) = request.ask else return none
        is_by_stairs = meeting.stairs.has(request.room) or meeting.stairs.has(other)
        if request.is_essential and is_by_stairs {
          "\"{meeting.words_for(request)}\""
        } else {
          none
        }
      })

      are_stairs_blamed = message.contains(no_stairs)
      kinds.add((are_stairs_blamed, min(suspects.size, 2)))
      rest = message.cut_text(". These essential wishes limit the doors by the stairs: ").1
      expect (rest is not none) == (are_stairs_blamed and not suspects.is_empty())
      if rest is some(list) { expect list == suspects.join(", ") + more_runs }
    }

    expect kinds.size == 6
  })
}

test "whatever a near miss's flaws, the message ends by suggesting more runs" with scenarios {
  set_time_limit(120s)
  with_tool(() => for (_, message) in refusals() { expect message.ends_with(more_runs) })
}

test "more runs are suggested just when there can be more" with scenarios {
  set_time_limit(120s)
  with_tool(() => {
    for (runs, ending) in [(1, more_runs), (9999, more_runs), (10000, "\n")] {
      expect run_on(hall_and_loft("3 by 1", 2), "--runs {runs}") == found_none(no_stairs, ending)
    }
  })
}
