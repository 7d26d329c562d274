const two_rooms = "room: Hall, small, entrance\nroom: Den, 14\n"

const every_kind_of_line = """
  # A comment
  Title:  The  Okafors
  must: main  BEDROOM faces open water
  shape: 20 by 40
  dock: West
  water: east, north

  room: Main bedroom, large, private
  room: Porch #1, 7, outdoor, entrance
  wish: Porch #1 adjoins Main bedroom
  wish: Porch #1 faces the dock
  must: Main bedroom avoids Porch #1
  """

test "every kind of line is read, in any order, case and spacing" {
  expect parse(every_kind_of_line) == Brief {
    title: "The Okafors",
    shape: Shape { width: 20, height: 40 },
    berth: Berth { dock: :west, water: [:east, :north] },
    rooms: [
      Room { name: "Main bedroom", square_meters: 20, is_private: true },
      Room { name: "Porch #1", square_meters: 7, is_outdoor: true },
    ],
    entrance: 1,
    wishes: [
      Wish { room: 0, want: :faces_water, is_essential: true },
      Wish { room: 1, want: :adjoins(0) },
      Wish { room: 1, want: :faces_dock },
      Wish { room: 0, want: :avoids(1), is_essential: true },
    ],
  }
}

test "the water is opposite the dock unless a line says otherwise" {
  expect parse(two_rooms).berth == Berth { dock: :south, water: [:north] }
  expect parse(two_rooms + "dock: east").berth == Berth { dock: :east, water: [:west] }
  expect parse(two_rooms + "dock: north").berth == Berth { dock: :north, water: [:south] }
  expect parse(two_rooms + "dock: west").berth == Berth { dock: :west, water: [:east] }
}

expect parse(two_rooms).shape == Shape { width: 3, height: 2 }

test "each rough size stands for its square meters" {
  sizes = ["tiny", "small", "medium", "large", "HUGE", "1", "9999"]
  expect sizes.map(size => Int(parse("room: Den, {size}, entrance").rooms[0].square_meters))
    == [3, 6, 12, 20, 30, 1, 9999]
}

// Word processors and note apps leave these in text that's pasted from them.
test "no kind of line break lets a comment or a title swallow the next wish" {
  line_break = each("\n", "\r\n", "\r", "\u{b}", "\u{c}", "\u{85}", "\u{2028}", "\u{2029}")
  lines = each("# The view", "title: Ark") + line_break + "must: Den faces water"
  expect parse(two_rooms + lines).wishes
    == [Wish { room: 1, want: :faces_water, is_essential: true }]
  expect complaint(lines + line_break + "dock: up").starts_with("5: ")
}

// What's reported when these lines follow the two rooms.
fn complaint(lines: Str) -> Text {
  _ = parse(two_rooms + lines) catch e { return "{e.line else 0}: {e.message}" }
  "accepted"
}

test "a mistake is reported with its line" {
  for (lines, expected) in [
    ("rooms: Loft, 9", "3: a line begins with"),
    ("title", "3: expected something after title:"),
    ("title: \u{1b}[31m", "3: there's a control character"),
    ("dock: east\ndock: west", "4: dock: was already given on line 3"),
    ("dock: up", "3: \"up\" isn't north, east, south or west"),
    ("water: east, south", "3: the dock is to the south"),
    ("shape: 0 by 2", "3: a shape is"),
    ("shape: 3x2", "3: a shape is"),
    ("room: Loft", "3: a room needs a name and a size"),
    ("room: , small", "3: a room needs a name and a size"),
    ("room: Loft, 10000", "3: a size is"),
    ("room: Loft, 9, privat", "3: \"privat\" isn't private, outdoor, upstairs or entrance"),
    ("room: DEN, 9", "3: DEN was already listed on line 2"),
    ("room: Hall of Faces, 9", "3: a room's name can't have \"Faces\""),
    ("room: Loft, 9, entrance", "3: Hall is already the entrance"),
    ("wish: Hall near Den", "3: a wish says"),
    ("wish: Hall adjoins Loft", "3: no room is called \"Loft\""),
    ("wish: Hall avoids hall", "3: this wish needs two different rooms"),
    ("wish: Hall faces Den", "3: a room faces the water or the dock"),
    ("wish: Hall adjoins Den\nmust: Den adjoins Hall", "4: this was already asked for on line 3"),
  ] {
    expect complaint(lines).first_bytes(expected.size) == expected
  }
}

const loft = "room: Loft, 9, Upstairs\n"

test "the stairs name their rooms in either order, before or after they're listed" {
  stairs = each("stairs: Den, Loft\n", "Stairs: LOFT ,den\n")
  brief = parse(two_rooms + each(loft + stairs, stairs + loft) + "must: Loft overlies Hall")
  expect brief.rooms.map(room => room.level) == [:lower, :lower, :upper]
  expect brief.stairs == Stairs { lower: 1, upper: 2 }
  expect brief.wishes == [Wish { room: 2, want: :overlies(0), is_essential: true }]
}

test "a mistake about the floors is reported with its line" {
  joined = loft + "stairs: Hall, Loft\n"
  for (lines, expected) in [
    (loft, "3: Loft is upstairs, so a stairs: line"),
    ("stairs: Hall, Den", "3: the stairs join one room on each floor"),
    (loft + "stairs: Loft, Loft", "4: the stairs join one room on each floor"),
    (loft + "stairs: Loft", "4: the stairs join one room on each floor"),
    (loft + "stairs: Hall, Loft, Den", "4: the stairs join one room on each floor"),
    (loft + "stairs: Hall, Attic", "4: no room is called \"Attic\""),
    (loft + "room: WC, 3, private\nstairs: WC, Loft", "5: WC is private"),
    ("room: WC, 3, private, upstairs\nstairs: Hall, WC", "4: WC is private"),
    (joined + "stairs: Den, Loft", "5: stairs: was already given on line 4"),
    (joined + "wish: Hall adjoins Loft", "5: rooms on different floors can't adjoin"),
    (joined + "must: Loft adjoins Den", "5: rooms on different floors can't adjoin"),
    (joined + "wish: Den overlies Loft", "5: only an upstairs room overlies"),
    (joined + "wish: Loft overlies Loft", "5: only an upstairs room overlies"),
    ("wish: Den overlies Hall", "3: only an upstairs room overlies"),
    (joined + "wish: Loft overlies Den\nmust: Loft overlies Den", "6: this was already asked"),
    (joined + "wish: Loft avoids Den\nwish: Den avoids Loft", "6: this was already asked"),
    ("room: What Overlies, 9", "3: a room's name can't have \"Overlies\""),
  ] {
    expect complaint(lines).first_bytes(expected.size) == expected
  }

  expect parse("room: Den, 9\nroom: Loft, 9, entrance, upstairs\nstairs: Den, Loft") fails Mistake {
    line: some(2),
    message: "the entrance can't be upstairs",
  }
}

test "a room backs onto another in any case and spacing, and a name may have either word" {
  brief = parse("""
    {two_rooms}
    room: Chair backs, 9
    room: Onto the backs_onto, 9
    must: Chair backs {each("backs onto", "BACKS \t Onto")} onto the backs_onto
    wish: Hall backs onto Den
    wish: Hall avoids Den
    """)
  expect brief.wishes == [
    Wish { room: 2, want: :backs_onto(3), is_essential: true },
    Wish { room: 0, want: :backs_onto(1) },
    Wish { room: 0, want: :avoids(1) },
  ]
}

test "a mistake about backing onto a room is reported with its line" {
  (a, b) = each(("Hall", "Den"), ("Den", "Hall"))
  clash = "4: these rooms can't both adjoin and back onto each other (see line 3)"
  for (lines, expected) in [
    ("wish: Den backs onto den", "3: this wish needs two different rooms"),
    ("wish: Den backs Hall", "3: a wish says that a room adjoins, backs onto,"),
    ("wish: Den backs", "3: a wish says"),
    ("wish: Den backs onto", "3: no room is called \"\""),
    (loft + "stairs: Hall, Loft\nwish: Den backs onto Loft", "5: rooms on different floors"),
    (
      "wish: Hall backs onto Den\nmust: {a} backs onto {b}",
      "4: this was already asked for on line 3",
    ),
    ("wish: Hall backs onto Den\nmust: {a} adjoins {b}", clash),
    ("must: Hall adjoins Den\nwish: {a} backs onto {b}", clash),
    ("room: It Backs  ONTO us, 9", "3: a room's name can't have \"Backs ONTO\""),
  ] {
    expect complaint(lines).first_bytes(expected.size) == expected
  }
}

test "there has to be an entrance, and it can't be private" {
  expect parse(each("", "room: Den, 9")) fails Mistake { line: none, .. }
  expect parse("room: Den, 9, private, entrance") fails Mistake { line: some(1), .. }
}

test "damaged text is read or refused, without a panic" (at: u16, removed: u8, inserted: Text) {
  start = Int(at) % every_kind_of_line.size
  end = min(start + removed % 16, every_kind_of_line.size)
  _ = parse(every_kind_of_line[..start] + inserted + every_kind_of_line[end..]) catch _ { return }
}

// Text that's pasted from a web page may have a zero-width space anywhere.
test "a zero-width space doesn't make a new room, or a name" {
  expect complaint("room: Den\u{200b}, 9").ends_with("was already listed on line 2")
  expect complaint("room: \u{200b}, 9").starts_with("3: a room needs a name")
}

test "a name is known by what can be seen of it" {
  invisible = List
    .filled_by(0x1_0000, code => Char.of(u32(code)))
    .filter_map(c => c)
    .filter(c => unicode.is_default_ignorable(c) and not c.is_unsafe_to_print())
  expect invisible.has('\u{ad}') and invisible.has('\u{feff}')
  for c in invisible {
    expect complaint("room: {c} {c}, 9").starts_with("3: a room needs a name")
    for name in ["{c}Sun room", "Su{c}n room", "Sun {c} room", "Sun room {c}"] {
      expect complaint("room: Sun room, 9\nroom: {name}, 9").ends_with("already listed on line 3")
      expect complaint("room: Sun room, 9\nmust: {name} faces water") == "accepted"
      expect complaint("room: {name}, 9\nmust: Sun room faces water") == "accepted"
    }
  }
}

// An email's apostrophes are curly, and a keyboard's is straight.
test "a wish finds a room whose name was pasted with a curly apostrophe" {
  brief = parse(two_rooms + "room: Kids’ room, medium, private\nmust: Kids' room faces water")
  expect brief.wishes == [Wish { room: 2, want: :faces_water, is_essential: true }]
}

fn with_apostrophes(first: Str, second: Str) -> Text { "Jo{first}s {second}n{first} Al{second}s" }

test "a name means the same room with any of the apostrophes, and keeps its own spelling" {
  listed = with_apostrophes(each("'", "‘", "’"), each("'", "‘", "’"))
  typed = with_apostrophes(each("'", "‘", "’"), each("'", "‘", "’"))
  room = "room: {listed}, 9\n"
  brief = parse("""
    {two_rooms}{room}
    must: {typed} faces water
    wish: Hall adjoins {typed}
    wish: Den avoids {typed}
    """)
  expect brief.wishes.map(wish => brief.describe(wish))
    == ["{listed} faces the water", "Hall adjoins {listed}", "Den avoids {listed}"]
  expect complaint(room + "room: {typed}, 6") == "4: {typed} was already listed on line 3"
  expect complaint(room + "wish: {listed} avoids {typed}").ends_with("needs two different rooms")
  expect complaint(room + "wish: {listed} faces dock\nmust: {typed} faces dock")
    == "5: this was already asked for on line 4"

  // An apostrophe isn't simply ignored.
  expect complaint(room + "room: {with_apostrophes("", "")}, 6") == "accepted"
}
