import random { Rng }
import ./brief { Room, Stairs }
import ./geometry { Rect, door_width }
import ./parse { parse }
import ./samples {
  bathroom, four_rooms, landing, mirrored_quarters, quarters, row, stacked, two_floors,
}
import ./slicing { Slicing, outline_for }

test "a mirror image, or a wall that's moved a little, isn't a new sketch" {
  expect not are_distinct(four_rooms(), quarters(), mirrored_quarters())
  expect not are_distinct(four_rooms(), quarters(), quarters(deck_depth: 35))
}

test "a new pair of neighbors makes a new sketch" {
  expect are_distinct(four_rooms(), quarters(), quarters(deck_depth: 40))
}

test "a mirror image is new if it changes which rooms face the water" {
  brief = Brief { ..four_rooms(), berth: Berth { dock: :south, water: [:east] } }
  expect are_distinct(brief, quarters(), mirrored_quarters())
}

// The hall and the deck share 70 cm of wall in one, and 80 cm in the other.
test "a sliver of wall that grows to a door's width doesn't make a new sketch" {
  expect not are_distinct(four_rooms(), quarters(deck_depth: 37), quarters(deck_depth: 38))
}

test "a change only in what lies over what makes no new sketch, but one in an upstairs view does" {
  flipped = stacked(west: bathroom, east: landing)
  expect not are_distinct(two_floors(), stacked(), stacked(wall_at: each(10, 50)))
  expect not are_distinct(two_floors(), stacked(), flipped)
  brief = Brief { ..two_floors(), berth: Berth { dock: :south, water: [:east] } }
  expect are_distinct(brief, stacked(), flipped)
}

fn furthest_move(a: Rect, b: Rect) -> Int {
  across = max((a.left - b.left).abs(), (a.right - b.right).abs())
  max(across, max((a.top - b.top).abs(), (a.bottom - b.bottom).abs()))
}

// The same seed gives the same slicing, and the rooms' sizes vary a little from `sizes`.
fn layout_near(sizes: [Int], seed: u32, edit rng: Rng) -> Layout {
  var brief = four_rooms(), same_rng = random.new(seed)
  for at in 0..4 { brief.rooms[at].square_meters = sizes[at] + rng.below(10) }
  Slicing.random(brief, edit same_rng).lay_out(brief, outline_for(four_rooms()))
}

test "layouts whose walls are all within half a door of each other are one sketch" (seed: u32) {
  var rng = random.new(seed)
  for _ in 0..100 {
    sizes = List.filled_by(4, _ => rng.between(60, 100))
    slicing_seed = u32(rng.below(1000))
    (a, b) =
      (layout_near(sizes, slicing_seed, edit rng), layout_near(sizes, slicing_seed, edit rng))
    if [0, 1, 2, 3].all(room => 2 * furthest_move(a.rects[room], b.rects[room]) < door_width) {
      expect not are_distinct(four_rooms(), a, b)
    }
  }
}

test "two rooms that change places make a new sketch unless they're alike" {
  for (first, second, is_new) in [
    ("medium", "12", false),
    ("9, private, outdoor", "9, outdoor, private", false),
    ("medium", "13", true),
    ("9", "9, private", true),
    ("9", "9, outdoor", true),
    ("9", "9, entrance", true),
  ] {
    hall = if second.contains("entrance") { "room: Hall, 5" } else { "room: Hall, 5, entrance" }
    brief = parse("{hall}\nroom: A, {first}\nroom: B, {second}\nmust: A faces water")
    expect are_distinct(brief, row([0, 1, 2]), row([0, 2, 1])) == is_new
  }
}

test "three rooms may pass their names round while two others swap" {
  brief = parse("""
    room: Hall, 5, entrance
    room: Cabin 1, 9
    room: Cabin 2, 9
    room: Cabin 3, 9
    room: Deck 1, 9, outdoor
    room: Deck 2, 9, outdoor
    """)
  expect not are_distinct(brief, row([0, 1, 4, 2, 3, 5]), row([0, 2, 5, 3, 1, 4]))
  expect are_distinct(brief, row([0, 1, 4, 2, 3, 5]), row([0, 2, 3, 5, 1, 4]))
}

test "a row of 59 cabins is matched, or told apart, without trying every trade" {
  rooms = List.filled_by(60, at => Room { name: "{at}", square_meters: 9 })
  brief = Brief { ..four_rooms(), rooms }
  in_order = List.filled_by(60, at => Size(at))
  var shuffled = copy in_order, rng = random.new(1)
  rng.shuffle(edit shuffled[1..])
  expect not are_distinct(brief, row(in_order), row(shuffled))
  shuffled.swap(0, 30)
  expect are_distinct(brief, row(shuffled), row(in_order))
}

// The rooms are often alike, and so small that they often share only a sliver of wall.
fn random_home(edit rng: Rng) -> Brief {
  rooms = List.filled_by(rng.between(2, 6), at => {
    Room { name: "{at}", square_meters: 2 + rng.below(3) / 2, is_private: rng.chance(0.2) }
  })

  Brief { ..four_rooms(), rooms, entrance: rng.below(rooms.size) }
}

// The same, with the last of its rooms upstairs.
fn random_two_floor_home(edit rng: Rng) -> Brief {
  var brief = random_home(edit rng)
  below = rng.between(1, brief.rooms.size - 1)
  for edit room in brief.rooms[below..] { room.level = :upper }
  stairs = Stairs { lower: rng.below(below), upper: rng.between(below, brief.rooms.size - 1) }
  Brief { ..brief, entrance: rng.below(below), stairs }
}

fn every_ordering(count: Size) -> List<List<Size>> {
  if count == 0 { return [[]] }
  every_ordering(count - 1).flat_map(shorter => {
    List.filled_by(count, at => shorter[..at] + [Size(count - 1)] + shorter[at..])
  })
}

// Whether `a` has a room on a side or beside another, where `b` has its twin clear of it.
// A trade keeps each room on its floor, so the twins of neighbors are on one floor too.
fn has_more(berth: Berth, a: Layout, rooms: [Size], b: Layout, twins: [Size]) -> Bool {
  for at, room in rooms {
    for want in [Want.faces_water, :faces_dock] {
      if Wish { room, want }.has_its_walls(berth, a)
          and not Wish { room: twins[at], want }.has_its_walls(berth, b) {
        return true
      }
    }

    for next in 0..at {
      if Wish { room, want: :adjoins(rooms[next]) }.has_its_walls(berth, a)
          and Wish { room: twins[at], want: :avoids(twins[next]) }.has_its_walls(berth, b) {
        return true
      }
    }
  }

  false
}

// The rule in the plainest way, by trying every ordering of the rooms.
fn differ_under_every_trade(brief: Brief, a: Layout, b: Layout) -> Bool {
  rooms = List.filled_by(brief.rooms.size, at => Size(at))
  nameless = brief.rooms.map(room => Room { ..room, name: "" })
  var fixed: List<Size> = [brief.entrance]
  if brief.stairs is some(stairs) { fixed.extend([stairs.lower, stairs.upper]) }
  every_ordering(rooms.size)
    .filter(twins => fixed.all(room => twins[room] == room))
    .filter(twins => twins.map(twin => nameless[twin]) == nameless)
    .all(twins => {
      has_more(brief.berth, a, rooms, b, twins) or has_more(brief.berth, b, twins, a, rooms)
    })
}

test "layouts are distinct just when trying every trade says so" (seed: u32) {
  var rng = random.new(seed)
  brief = if each(false, true) { random_two_floor_home(edit rng) } else { random_home(edit rng) }
  var slicing = Slicing.random(brief, edit rng)
  for _ in 0..10 {
    before = slicing.lay_out(brief, outline_for(brief))
    for _ in 0..rng.between(1, 3) { slicing.mutate(edit rng) }
    after = slicing.lay_out(brief, outline_for(brief))
    expect are_distinct(brief, before, after) == differ_under_every_trade(brief, before, after)
  }
}
