import ./brief { Brief, Wish }
import ./picture { read_figures }
import ./samples { bedroom, deck, four_rooms, hall, quarters, stacked, two_floors }

test "the page shows each wish as met or missed" {
  brief = four_rooms([
    Wish { room: bedroom, want: :faces_water, is_essential: true },
    Wish { room: hall, want: :adjoins(deck) },
  ])
  page = svg(Sketch(brief, quarters()), 3)
  rows = page.lines().filter(line => line.starts_with("<g class="))
  expect page.contains("Sketch 3 meets 1 of 2 wishes.") and rows.size == 2
  expect rows[0].contains("'met'") and rows[0].contains(">Bedroom faces the water<")
  expect rows[1].contains("'missed'") and rows[1].contains(">Hall adjoins Deck<")
}

test "each room is drawn where the layout has it" {
  page = svg(Sketch(four_rooms(), quarters(deck_depth: 20)), 1)
  expect page.count("class='room'") == 4
  expect page.contains("x='300' y='0' width='300' height='200' fill='#f0dcb4'><title>Deck<")
}

test "the front door is drawn, and a door to each other room" {
  expect svg(Sketch(four_rooms(), quarters()), 1).count("class='door'") == 4
}

test "two floors stand side by side, each under its caption, and only one has a front door" {
  page = svg(Sketch(two_floors(), stacked()), 1)
  [_, lower, upper] = page.split_text(" floor</text>").list() else panic("expected two captions")
  expect lower.ends_with(">Upper") and page.contains(">Lower floor<")
  expect lower.contains("translate(116 214)") and upper.contains("translate(920 214)")
  for (part, below, above) in [
    ("'room'", 4, 2),
    ("'door'", 4, 1),
    ("'window'", 1, 2),
    ("<polygon", 1, 0),
    (">DOCK<", 1, 1),
  ] {
    expect (lower.count(part), upper.count(part)) == (below, above)
  }
}

expect not svg(Sketch(four_rooms(), quarters()), 1).contains(" floor<")

test "names can't add markup" {
  var brief = four_rooms([Wish { room: hall, want: :faces_dock }])
  brief.title = "<script>"
  brief.rooms[hall].name = "B&B <script>"
  page = svg(Sketch(brief, quarters()), 1)
  expect not page.contains("<script") and page.contains("B&amp;B")
  expect not page.contains("B&B")
}

test "the title is shown, with a stand-in for a character that XML forbids" {
  page = svg(Sketch(Brief { ..four_rooms(), title: "Ark \u{ffff}" }, quarters()), 1)
  expect read_figures(page).any(figure => figure.tag == "text" and figure.text == "Ark \u{fffd}")
}

test "the list grows to hold a word that can't be wrapped" {
  var brief = four_rooms([Wish { room: hall, want: :faces_dock }])
  brief.rooms[hall].name = "w".repeat(60)
  expect draw_wishes(Sketch(brief, quarters())).1 > text_width(brief.rooms[hall].name, 15)
}
