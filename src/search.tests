import ./brief { Room, Stairs, Want, Wish }
import ./parse { parse }
import ./samples {
  bathroom, bedroom, deck, four_rooms, hall, kitchen, random_layout, two_floor_example, two_floors,
}
import ./sketch { Rejection }
import ./wished_doors { is_met }

const quick = Settings { runs: 2, steps_per_room: 150 }

test "every wish is met when that's possible" {
  brief = four_rooms([
    Wish { room: kitchen, want: :adjoins(deck), is_essential: true },
    Wish { room: bedroom, want: :faces_water, is_essential: true },
    Wish { room: deck, want: :faces_water },
    Wish { room: bedroom, want: :avoids(kitchen) },
  ])
  sketches = find_sketches(brief, Settings { ..quick, count: 2, seed: each(0..10) })
  expect sketches.map(sketch => sketch.wishes_met()) == [4, 4]
}

test "wishes across floors are met when that's possible" {
  brief = two_floors([
    Wish { room: bathroom, want: :overlies(kitchen), is_essential: true },
    Wish { room: bedroom, want: :avoids(bathroom) },
    Wish { room: bathroom, want: :faces_water },
  ])
  sketches = find_sketches(brief, Settings { ..quick, count: 2, seed: each(0..10) })
  expect sketches.map(sketch => sketch.wishes_met()) == [3, 3]
}

test "an ordinary wish gives way to an essential one" {
  brief = four_rooms([
    Wish { room: hall, want: :adjoins(deck) },
    Wish { room: hall, want: :avoids(deck), is_essential: true },
  ])
  expect find_sketches(brief, quick)[0].verdicts == [false, true]
}

test "essential wishes that contradict each other give no sketch" {
  brief = four_rooms([
    Wish { room: hall, want: :adjoins(deck), is_essential: true },
    Wish { room: hall, want: :avoids(deck), is_essential: true },
  ])
  expect find_sketches(brief, quick) fails Rejection { flaws: [:missed(_)] }
}

test "a home of one room fills its outline" {
  sketches = find_sketches(parse("room: Studio, huge, entrance"), quick)
  expect sketches.size == 1 and sketches[0].layout.rects == [sketches[0].layout.outline]
}

test "an outline that's thinner than a door gives no sketch" {
  brief = parse("shape: 9999 by 1\nroom: Hall, 1, entrance\nroom: Den, 1")
  expect find_sketches(brief, quick) fails Rejection { .. }
}

// The den is behind the hall, or beside it on either hand, and those two are mirror images.
test "two rooms have just two arrangements, and the better one comes first" {
  brief = parse("room: Hall, small, entrance\nroom: Den, medium\nwish: Den faces dock")
  expect find_sketches(brief, quick).map(sketch => sketch.verdicts[0]) == [true, false]
}

test "the seed decides the sketches" {
  expect find_sketches(four_rooms(), quick) == find_sketches(four_rooms(), quick)
  expect find_sketches(four_rooms(), quick)
    != find_sketches(four_rooms(), Settings { ..quick, seed: 2 })
}

// Makes up a home with no wishes, and a sketch of it. Every other room is private.
fn planted_sketch(below: Size, above: Size, edit rng: Rng) -> Sketch {
  stairs = if above > 0 { Stairs { lower: 2, upper: below } } else { none }
  loop {
    rooms = List.filled_by(below + above, at => Room {
      name: "{at}",
      square_meters: rng.between(4, 25),
      is_private: at % 2 == 1,
      level: if at < below { :lower } else { :upper },
    })

    brief = Brief { ..four_rooms(), rooms, stairs }
    return Sketch(brief, random_layout(brief, edit rng)) catch _ { continue }
  }
}

// Makes essential each of a sketch's views of the water, its neighbors, and all that overlies.
fn insisting_on_rooms(sketch: Sketch) -> Brief {
  (brief, rects) = (sketch.brief, sketch.layout.rects)
  var wishes = List<Wish>()
  for room in 0..rects.size {
    wishes.push(Wish { room, want: :faces_water, is_essential: true })
    for other in 0..room {
      is_same_floor = rects[other].level == rects[room].level
      want: Want = if is_same_floor { :adjoins(other) } else { :overlies(other) }
      wishes.push(Wish { room, want, is_essential: true })
    }
  }

  Brief { ..brief, wishes: wishes.filter(wish => wish.has_its_walls(brief.berth, sketch.layout)) }
}

// Makes essential each of a sketch's doors and solid walls.
fn insisting_on_doors(sketch: Sketch) -> Brief {
  var wishes = sketch.doors.map(door => {
    Wish { room: door.from, want: :adjoins(door.to), is_essential: true }
  })

  for room in 0..sketch.brief.rooms.size {
    for other in 0..room {
      wish = Wish { room, want: :backs_onto(other), is_essential: true }
      if is_met(wish, sketch.brief.berth, sketch.layout, sketch.doors) { wishes.push(wish) }
    }
  }

  Brief { ..sketch.brief, wishes }
}

test "a layout is found for a tight brief that's known to have one" {
  set_time_limit(120s)
  var rng = random.new(each(0..6))
  brief = insisting_on_rooms(planted_sketch(6, 0, edit rng))
  expect find_sketches(brief, Settings { count: 1, runs: 4, steps_per_room: 500 }).size == 1
}

test "a layout is found for a tight brief with solid walls that's known to have one" {
  set_time_limit(120s)
  var rng = random.new(each(0..6))
  brief = insisting_on_doors(planted_sketch(7, 0, edit rng))
  expect find_sketches(brief, Settings { count: 1, runs: 4 }).size == 1
}

test "a layout is found for a tight brief with two floors that's known to have one" {
  set_time_limit(120s)
  var rng = random.new(each(0..8))
  brief = insisting_on_rooms(planted_sketch(4, 4, edit rng))
  expect find_sketches(brief, Settings { count: 1 }).size == 1
}

// One layout for each arrangement that's found by trying slicings blindly.
fn arrangements_by_chance(brief: Brief, edit rng: Rng) -> List<Layout> {
  var found = List<Layout>()
  for _ in 0..300 {
    layout = random_layout(brief, edit rng)
    _ = Sketch(brief, layout) catch _ { continue }
    if found.all(earlier => are_distinct(brief, earlier, layout)) { found.push(layout) }
  }

  found
}

// Three rooms have only 48 slicings, so blind tries find nearly all of their arrangements.
test "a small home gets a sketch for each arrangement that it's known to have" {
  set_time_limit(120s)
  brief = parse("""
    room: Den, medium, {each("outdoor", "private")}
    room: Hall, 8, entrance
    room: Loft, 10
    {each("", "must: Den faces water", "must: Loft avoids Hall", "water: east, west")}
    """)
  var rng = random.new(1)
  count = arrangements_by_chance(brief, edit rng).size
  if count == 0 {
    expect find_sketches(brief, quick) fails Rejection { .. }
  } else {
    expect find_sketches(brief, Settings { ..quick, count }).size == count
  }
}

test "a later sketch meets a wish that the first one gave up" {
  brief = four_rooms([
    Wish { room: hall, want: :adjoins(deck) },
    Wish { room: hall, want: :avoids(deck) },
  ])
  sketches = find_sketches(brief, Settings { ..quick, count: 2, seed: each(0..10) })
  expect sketches[0].verdicts != sketches[1].verdicts
}

// Without its ordinary wishes, this brief gets four sketches.
test "ordinary wishes that can't be met don't cost the buyers their other sketches" {
  set_time_limit(120s)
  brief = parse("""
    room: Hall, 20, entrance
    room: Bedroom, 12, private
    room: Kitchen, 12
    room: Lounge, 30
    room: Pantry, 6
    room: Gallery, 6
    must: Gallery adjoins Lounge
    must: Lounge adjoins Hall
    must: Gallery adjoins Kitchen
    must: Pantry adjoins Hall
    must: Gallery adjoins Hall
    must: Kitchen faces water
    must: Lounge adjoins Kitchen
    must: Pantry adjoins Lounge
    must: Gallery faces water
    must: Pantry faces dock
    must: Gallery adjoins Bedroom
    wish: Lounge faces water
    wish: Lounge adjoins Bedroom
    wish: Hall faces water
    wish: Pantry adjoins Kitchen
    wish: Bedroom avoids Hall
    wish: Lounge faces dock
    wish: Gallery adjoins Pantry
    """)
  expect find_sketches(brief, Settings { runs: 4 }).size == 4
}

// Adds an ordinary wish for every pair of neighbors and every view that isn't asked for yet.
fn wishing_for_everything(brief: Brief) -> Brief {
  var wishes = copy brief.wishes
  for room in 0..brief.rooms.size {
    for want in [Want.faces_water, :faces_dock]
        + List.filled_by(room, other => Want.adjoins(other)) {
      if not wishes.any(wish => wish.room == room and wish.want == want) {
        wishes.push(Wish { room, want })
      }
    }
  }

  Brief { ..brief, wishes }
}

// Ordinary wishes have no say in what may be offered, so they can't make fewer sketches possible.
test "a tight brief gets as many sketches, whatever else is wished" {
  set_time_limit(120s)
  var rng = random.new(each(0..8))
  tight = insisting_on_rooms(planted_sketch(each(6, 7), 0, edit rng))
  settings = Settings { count: 2, runs: 4, steps_per_room: 1000 }
  expect find_sketches(wishing_for_everything(tight), settings).size
    >= find_sketches(tight, settings).size
}

test "a run that puts faults first gets as close to a sketch, whatever else is wished" (seed: u32) {
  var rng = random.new(seed)
  tight = insisting_on_rooms(planted_sketch(rng.between(2, 6), 0, edit rng))
  faults = [tight, wishing_for_everything(tight)].map(brief => {
    var same_rng = random.new(seed)
    anneal(brief, Precedents(brief), 100, :faults_first, edit same_rng).appraisal.faults
  })

  expect faults[0] == faults[1]
}

// Which rooms adjoin, or face the water or the dock, once two of them have swapped names.
fn walls_with_swap(brief: Brief, layout: Layout, first: Size, second: Size) -> List<Bool> {
  var names = List.filled_by(brief.rooms.size, room => Size(room))
  names.swap(first, second)
  wishing_for_everything(brief).wishes.map(wish => {
    want = if wish.want is :adjoins(other) { Want.adjoins(names[other]) } else { wish.want }
    Wish { room: names[wish.room], want }.has_its_walls(brief.berth, layout)
  })
}

test "a two-bedroom home gets four plans, and not two with the bedrooms' names swapped" {
  brief = parse("""
    room: Hall, small, entrance
    room: Living room, huge
    room: Bedroom 1, medium, private
    room: Bedroom 2, medium, private
    room: Bathroom, small, private
    must: Living room faces water
    wish: Bedroom 1 faces water
    wish: Bedroom 2 faces water
    """)
  sketches = find_sketches(brief, Settings { runs: 4, steps_per_room: 500, seed: each(1..=20) })
  expect sketches.size == 4
  for at, sketch in sketches {
    swapped = walls_with_swap(brief, sketch.layout, 2, 3)
    for earlier in sketches[..at] {
      expect walls_with_swap(brief, earlier.layout, 2, 2) != swapped
    }
  }
}

// The hall, the landing and the decks are left out, since they may be long at no cost.
test "the rooms of a home with two floors are well shaped" {
  set_time_limit(120s)
  brief = parse(two_floor_example)
  for sketch in find_sketches(brief, Settings { runs: 4, seed: each(1..=3) }) {
    for at, rect in sketch.layout.rects {
      if brief.has_stairs_in(at) or brief.rooms[at].is_outdoor { continue }
      expect 2 * max(rect.width(), rect.height()) <= 5 * min(rect.width(), rect.height())
    }
  }
}
