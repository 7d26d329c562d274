import random { Rng }
import ./brief { Room, Want, Wish }
import ./geometry { Side }
import ./layout { Layout }
import ./samples {
  bathroom, bedroom, deck, four_rooms, hall, kitchen, landing, random_layout, stacked, two_floors,
}
import ./search { Settings, find_sketches }
import ./sketch { Sketch }

fn find_in(brief: Brief, rects: [Rect]) -> Stairway? {
  find(brief, brief.stairs else panic("it has one floor"), rects, connect(brief, rects))
}

fn wishes_given_up(brief: Brief, rects: [Rect]) -> Size? {
  find_in(brief, rects).map(found => count_given_up(brief, rects, found.doors, found.flight))
}

// The flight has to lie along the hall's east wall, and the kitchen is only beside its steps.
fn kitchen_behind_flight() -> List<Rect> {
  var rects = stacked(22, west: bathroom, east: landing).rects
  rects[kitchen] = Rect { ..rects[kitchen], top: 33, bottom: 53 }
  rects[deck].bottom = 33
  rects
}

test "a door that the flight would block is moved to another room, unless it's essential" {
  rects = kitchen_behind_flight()
  var brief = two_floors()
  brief.rooms[bedroom].is_private = false
  expect connect(brief, rects).doors.has(Door { from: hall, to: kitchen })
  expect find_in(brief, rects) is some(found) and found.doors.has(Door { from: deck, to: kitchen })

  brief.wishes.push(Wish { room: kitchen, want: :adjoins(hall) })
  expect wishes_given_up(brief, rects) == 1

  brief.wishes[0].is_essential = true
  expect find_in(brief, rects) is none
}

test "a door that the flight would block may move to a wall that's wished solid, unless it must be" {
  wish = Wish { room: kitchen, want: :backs_onto(deck), is_essential: each(false, true) }
  var brief = two_floors([wish])
  brief.rooms[bedroom].is_private = false
  expect wishes_given_up(brief, kitchen_behind_flight()) == if wish.is_essential { none } else { 1 }
}

test "a room that's out of reach anyway isn't blamed on the stairs" {
  var brief = two_floors()
  brief.rooms[kitchen].is_private = true
  expect not connect(brief, stacked().rects).is_reached[deck]
  expect find_in(brief, stacked().rects) is not none
}

fn every_flight_in(lower: Rect, upper: Rect) -> List<Flight> {
  var flights = List<Flight>()
  for head in Side.all {
    (width, height) = if head is :north | :south { (8, 24) } else { (24, 8) }
    for left in max(lower.left, upper.left)..=min(lower.right, upper.right) - width {
      for top in max(lower.top, upper.top)..=min(lower.bottom, upper.bottom) - height {
        flights.push(Flight {
          bounds: Rect { left, top, right: left + width, bottom: top + height },
          head,
        })
      }
    }
  }

  flights.filter(flight => [lower, upper].all(room => flight.ways_in(room).can_start()))
}

// The stairs' rooms are large enough to overlap often, and have many small neighbors.
fn crowded_home(edit rng: Rng) -> Brief {
  rooms = List.filled_by(8, at => Room {
    name: "{at}",
    square_meters: if at % 4 == 0 { rng.between(4, 8) } else { rng.between(1, 3) },
    is_private: at % 4 != 0 and rng.chance(0.6),
    level: if at < 4 { :lower } else { :upper },
  })

  wishes = [(1, 0), (4, 5)].map(((room, other)) => {
    Wish { room, want: :adjoins(other), is_essential: rng.chance(0.7) }
  })

  Brief {
    ..four_rooms(wishes),
    rooms,
    entrance: rng.below(2),
    stairs: Stairs { lower: 0, upper: 4 },
  }
}

test "a place is found whenever trying every position finds one" (seed: u32) {
  var rng = random.new(seed)
  for _ in 0..20 {
    brief = crowded_home(edit rng)
    rects = random_layout(brief, edit rng).rects
    expect (find_in(brief, rects) is not none)
      == every_flight_in(rects[0], rects[4]).any(flight => {
        clears_fixed_doors(flight, brief, rects)
          and connect(brief, rects, flight).is_reached == connect(brief, rects).is_reached
      })
  }
}

// Hardly any slicing of so crowded a home can be offered, so a short search looks for one.
fn crowded_sketch(edit rng: Rng) -> Sketch {
  loop {
    home = Brief { ..crowded_home(edit rng), wishes: [] }
    settings = Settings { count: 1, seed: rng.below(1000), runs: 1, steps_per_room: 50 }
    return (find_sketches(home, settings) catch _ { continue })[0]
  }
}

// Ordinary wishes for up to six of a layout's walls, each to have a door or to be solid.
fn wishes_for_walls(rects: [Rect], share_of_doors: F64, edit rng: Rng) -> List<Wish> {
  var wishes = List<Wish>()
  for room in 0..rects.size {
    for other in 0..room {
      want: Want = if rng.chance(share_of_doors) { :adjoins(other) } else { :backs_onto(other) }
      if adjoin(rects[room], rects[other]) { wishes.push(Wish { room, want }) }
    }
  }

  rng.shuffle(edit wishes)
  wishes.truncate(6)
  wishes
}

// Each set of the wishes is made essential in turn, which finds the most that any doors can meet.
fn most_that_can_be_met(brief: Brief, layout: Layout) -> Size {
  var sets: List<List<Wish>> = [[]]
  for wish in brief.wishes {
    sets += sets.map(set => set + [Wish { ..wish, is_essential: true }])
  }

  var most: Size = 0
  for wishes in sets {
    _ = Sketch(Brief { ..brief, wishes }, layout) catch _ { continue }
    most = max(most, wishes.size)
  }

  most
}

test "ordinary wishes cost no layout, and as few are given up as can be" (seed: u32) {
  set_time_limit(120s)
  var rng = random.new(seed)
  for _ in 0..10 {
    plain = crowded_sketch(edit rng)
    for share_of_doors in [0.0, 0.5, 1.0] {
      wishes = wishes_for_walls(plain.layout.rects, share_of_doors, edit rng)
      brief = Brief { ..plain.brief, wishes }
      expect Sketch(brief, plain.layout).wishes_met() == most_that_can_be_met(brief, plain.layout)
    }
  }
}
