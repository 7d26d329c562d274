import random { Rng }
import ./brief { Room, Wish }
import ./geometry { Side }
import ./samples {
  bathroom, bedroom, deck, four_rooms, hall, kitchen, landing, stacked, two_floors,
}
import ./sketch { Sketch }
import ./slicing { Slicing, outline_for }

fn find_in(brief: Brief, rects: [Rect]) -> Stairway? {
  find(brief, brief.stairs else panic("it has one floor"), rects, connect(brief, rects))
}

// The flight has to lie along the hall's east wall, and the kitchen is only beside its steps.
fn kitchen_behind_flight() -> List<Rect> {
  var rects = stacked(22, west: bathroom, east: landing).rects
  rects[kitchen] = Rect { ..rects[kitchen], top: 33, bottom: 53 }
  rects[deck].bottom = 33
  rects
}

test "a door that the flight would block is moved to another room, unless it was wished for" {
  rects = kitchen_behind_flight()
  var brief = two_floors()
  brief.rooms[bedroom].is_private = false
  expect connect(brief, rects).doors.has(Door { from: hall, to: kitchen })
  expect find_in(brief, rects) is some(found) and found.doors.has(Door { from: deck, to: kitchen })

  brief.wishes.push(Wish { room: kitchen, want: :adjoins(hall) })
  expect find_in(brief, rects) is none
}

test "a door that the flight would block may move to a wall that's wished solid, unless it must be" {
  wish = Wish { room: kitchen, want: :backs_onto(deck), is_essential: each(false, true) }
  var brief = two_floors([wish])
  brief.rooms[bedroom].is_private = false
  opened = find_in(brief, kitchen_behind_flight()).map(found => unwanted_doors(brief, found.doors))
  expect opened == if wish.is_essential { none } else { 1 }
}

test "a room that's out of reach anyway isn't blamed on the stairs" {
  var brief = two_floors()
  brief.rooms[kitchen].is_private = true
  expect not connect(brief, stacked().rects).is_reached[deck]
  expect find_in(brief, stacked().rects) is not none
}

fn every_flight_in(lower: Rect, upper: Rect) -> List<Flight> {
  var flights = List<Flight>()
  for head in Side.all {
    (width, height) = if head is :north | :south { (8, 24) } else { (24, 8) }
    for left in max(lower.left, upper.left)..=min(lower.right, upper.right) - width {
      for top in max(lower.top, upper.top)..=min(lower.bottom, upper.bottom) - height {
        flights.push(Flight {
          bounds: Rect { left, top, right: left + width, bottom: top + height },
          head,
        })
      }
    }
  }

  flights.filter(flight => [lower, upper].all(room => flight.ways_in(room).can_start()))
}

// The stairs' rooms are large enough to overlap often, and have many small neighbors.
fn crowded_home(edit rng: Rng) -> Brief {
  rooms = List.filled_by(8, at => Room {
    name: "{at}",
    square_meters: if at % 4 == 0 { rng.between(4, 8) } else { rng.between(1, 3) },
    is_private: at % 4 != 0 and rng.chance(0.6),
    level: if at < 4 { :lower } else { :upper },
  })

  wishes = [Wish { room: 1, want: :adjoins(0) }, Wish { room: 4, want: :adjoins(5) }]
  Brief {
    ..four_rooms(wishes),
    rooms,
    entrance: rng.below(2),
    stairs: Stairs { lower: 0, upper: 4 },
  }
}

test "a place is found whenever trying every position finds one" (seed: u32) {
  var rng = random.new(seed)
  for _ in 0..20 {
    brief = crowded_home(edit rng)
    rects = Slicing.random(brief, edit rng).lay_out(brief, outline_for(brief)).rects
    expect (find_in(brief, rects) is not none)
      == every_flight_in(rects[0], rects[4]).any(flight => {
        clears_fixed_doors(flight, brief, rects)
          and connect(brief, rects, flight).is_reached == connect(brief, rects).is_reached
      })
  }
}

// Each set of the wishes is made essential in turn, which finds the most that any doors can meet.
test "as few walls that were wished solid are opened as any doors and flight allow" (seed: u32) {
  var rng = random.new(seed)
  for _ in 0..100 {
    home = Brief { ..crowded_home(edit rng), wishes: [] }
    layout = Slicing.random(home, edit rng).lay_out(home, outline_for(home))
    _ = Sketch(home, layout) catch _ { continue }

    var walls = List<Wish>()
    for room in 0..8 {
      for other in 0..room {
        wish = Wish { room, want: :backs_onto(other) }
        if adjoin(layout.rects[room], layout.rects[other]) { walls.push(wish) }
      }
    }

    rng.shuffle(edit walls)
    walls.truncate(6)
    var sets: List<List<Wish>> = [[]]
    for wish in walls {
      sets += sets.map(set => set + [Wish { ..wish, is_essential: true }])
    }

    var most = 0
    for wishes in sets {
      _ = Sketch(Brief { ..home, wishes }, layout) catch _ { continue }
      most = max(most, wishes.size)
    }

    expect Sketch(Brief { ..home, wishes: walls }, layout).wishes_met() == most
  }
}
