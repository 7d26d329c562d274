// These tests run the whole command, and read what it says about the sketches that it saved.
import server/scenarios { CommandResult, read_file, run_command }
import ./main { found_only, large_hall, run_on, sketch_lines, with_tool }

test "the sketches are saved and summed up, best first" with scenarios {
  with_tool(() => {
    expect run_command("cabin -o out --runs 1") == CommandResult {
      stdout: """
        sketch-1.svg meets 1 of 1 wish
        sketch-2.svg meets 0 of 1 wish
          missed: Den faces the dock
        Found only 2 distinct sketches.

        """,
    }

    expect read_file("out/sketch-1.svg") is some(svg) and svg.contains("Sketch 1 meets 1 of 1")
    expect read_file("out/sketch-2.svg") is some(svg) and svg.contains("Sketch 2 meets 0 of 1")
    expect read_file("out/sketch-3.svg") is none
  })
}

test "pasted wishes may come before their rooms, and are summed up in the usual words"
    with scenarios {
  with_tool(() => {
    wishes = """
      # Pasted from an email
      wish: hall faces open water
      wish: Bedroom faces the dock

      dock: west
      room: Hall, medium, entrance
      room: Bedroom, 12, private

      """
    expect run_on(wishes.replace("\n", "\r\n")) == CommandResult {
      stdout: """
        sketch-1.svg meets 2 of 2 wishes
        sketch-2.svg meets 0 of 2 wishes
          missed: Hall faces the water
          missed: Bedroom faces the dock
        Found only 2 distinct sketches.

        """,
    }
  })
}

test "the summary words a missed wish to back onto a room" with scenarios {
  set_time_limit(120s)
  with_tool(() => {
    wishes = """
      room: Back bedroom, 16, private
      room: Nursery, 9, private
      wish: nursery  BACKS  Onto back bedroom
      """
    met = sketch_lines(7, "1 of 1 wish")
    rest = """
      sketch-8.svg meets 0 of 1 wish
        missed: Nursery backs onto Back bedroom
      Found only 8 distinct sketches.

      """
    expect run_on(large_hall + wishes, "-n 20") == CommandResult { stdout: met + rest }
  })
}

test "the summary's last line says which floor is enlarged" with scenarios {
  set_time_limit(120s)
  with_tool(() => {
    wishes = """
      room: Hall, huge, entrance
      room: Landing, large, upstairs
      room: Bedroom 1, medium, private, upstairs
      room: Bedroom 2, medium, private, upstairs
      stairs: Hall, Landing
      """
    enlarged = "The lower floor's rooms are enlarged from 30 to 44 square meters.\n"
    expect run_on(wishes, "-n 20")
      == CommandResult { stdout: found_only(9, "0 of 0 wishes").stdout + enlarged }

    expect run_on(large_hall + "room: Loft, 14, upstairs\nstairs: Hall, Loft", "-n 1").stdout == """
      sketch-1.svg meets 0 of 0 wishes
      The upper floor's rooms are enlarged from 14 to 20 square meters.

      """
  })
}

test "a floor that totals just under three quarters of the other is said to be enlarged"
    with scenarios {
  with_tool(() => {
    wishes = """
      room: Hall, 40, entrance
      room: Loft, 29, upstairs
      stairs: Loft, Hall
      must: Loft overlies Hall
      """
    enlarged = "The upper floor's rooms are enlarged from 29 to 40 square meters.\n"
    expect run_on(wishes)
      == CommandResult { stdout: found_only(1, "1 of 1 wish").stdout + enlarged }
  })
}
