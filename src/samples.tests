// Homes that several modules' tests share. Most are this one, with the dock to the south and the
// water to the north.
//
//   Bedroom | Deck
//   --------+--------
//   Hall    | Kitchen
import random { Rng }
import ./brief { Berth, Brief, Room, Shape, Stairs, Wish }
import ./geometry { Rect }
import ./layout { Layout }
import ./slicing { Slicing, outline_for }

pub const hall = 0
pub const kitchen = 1
pub const bedroom = 2
pub const deck = 3

pub fn four_rooms(wishes: List<Wish> = []) -> Brief {
  Brief {
    title: "Four rooms",
    shape: Shape { width: 1, height: 1 },
    berth: Berth { dock: :south, water: [:north] },
    rooms: [
      Room { name: "Hall", square_meters: 9 },
      Room { name: "Kitchen", square_meters: 9 },
      Room { name: "Bedroom", square_meters: 9, is_private: true },
      Room { name: "Deck", square_meters: 9, is_outdoor: true },
    ],
    entrance: hall,
    wishes,
  }
}

// The wall between the deck and the kitchen is `deck_depth` from the north side.
pub fn quarters(deck_depth: Size = 30) -> Layout {
  var layout = Layout(Rect { left: 0, top: 0, right: 60, bottom: 60 }, 4, bedroom)
  layout.slice(bedroom, deck, :vertical, 30)
  layout.slice(bedroom, hall, :horizontal, 30)
  layout.slice(deck, kitchen, :horizontal, deck_depth)
  layout
}

pub fn mirrored_quarters() -> Layout {
  var layout = Layout(quarters().outline, 4, deck)
  layout.slice(deck, bedroom, :vertical, 30)
  layout.slice(deck, kitchen, :horizontal, 30)
  layout.slice(bedroom, hall, :horizontal, 30)
  layout
}

// The rooms side by side from west to east, each from the dock to the water.
pub fn row(rooms: [Size]) -> Layout {
  outline = Rect { left: 0, top: 0, right: 30 * rooms.size, bottom: 40 }
  var layout = Layout(outline, rooms.size, rooms[0])
  for at in 1..rooms.size { layout.slice(rooms[at - 1], rooms[at], :vertical, 30) }
  layout
}

pub const landing = 4
pub const bathroom = 5

// The same home, with a landing and a bathroom upstairs. The stairs rise from the hall.
pub fn two_floors(wishes: List<Wish> = []) -> Brief {
  upstairs: List<Room> = [
    Room { name: "Landing", square_meters: 18, level: :upper },
    Room { name: "Bathroom", square_meters: 18, is_private: true, level: :upper },
  ]
  Brief {
    ..four_rooms(wishes),
    rooms: four_rooms().rooms + upstairs,
    stairs: Stairs { lower: hall, upper: landing },
  }
}

// The quarters, under a floor that has one wall, `wall_at` from the west side. The hall and the
// kitchen are a little deeper, to make space for the stairs.
pub fn stacked(
  wall_at: Size = 30,
  west: Size = landing,
  east: Size = bathroom,
  deck_depth: Size = 26,
) -> Layout {
  var layout = Layout(quarters().outline, 6, bedroom)
  layout.slice(bedroom, deck, :vertical, 30)
  layout.slice(bedroom, hall, :horizontal, 26)
  layout.slice(deck, kitchen, :horizontal, deck_depth)
  layout.add_upper_floor(west)
  layout.slice(west, east, :vertical, wall_at)
  layout
}

pub const two_floor_example: Str = embed "../examples/two-floors.txt"

// Any way of slicing a home, whether or not it could be offered.
pub fn random_layout(brief: Brief, edit rng: Rng) -> Layout {
  Slicing.random(brief, edit rng).lay_out(brief, outline_for(brief))
}
