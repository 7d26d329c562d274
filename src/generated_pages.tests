// Audits the pages of generated meetings, and of a few that those seldom come up with.
import random
import ./audit { audit_meeting }
import ./meetings {
  Ask, ListedRoom, Meeting, Request, random_crowded_meeting, random_meeting,
  random_solid_wall_meeting, random_two_floor_meeting, sides,
}

test "every page keeps the spec's rules, no two are alike, and the best is first" (seed: u32) {
  var rng = random.new(seed)
  _ = audit_meeting(random_meeting(edit rng), seed)
}

// The test above says nothing about a meeting that gets no sketch, and a quick run gives it only a
// few seeds. These meetings are checked on every run.
test "most generated meetings do get sketches, and those are of every kind" {
  set_time_limit(120s)
  var rng = random.new(1)
  meetings = List.filled_by(40, _ => random_meeting(edit rng))
  served = meetings.filter(meeting => audit_meeting(meeting, 1).size > 0)
  expect served.size >= 30

  for side in sides { expect served.any(meeting => meeting.dock == side) }
  for count in 1..=3 { expect served.any(meeting => meeting.water.size == count) }
  expect served.any(meeting => meeting.shape.0 < meeting.shape.1)
  expect served.any(meeting => meeting.entrance > 0)
  expect served.count(meeting => meeting.trades().size > 1) >= 5
  expect served.any(meeting => meeting.rooms[meeting.entrance].is_outdoor)
  rooms = served.flat_map(meeting => meeting.rooms)
  expect Set.of(rooms.map(room => (room.is_private, room.is_outdoor))).size == 4
}

test "every page with two floors keeps the rules too" (seed: u32) {
  var rng = random.new(seed)
  _ = audit_meeting(random_two_floor_meeting(edit rng), seed)
}

test "most generated meetings with two floors get sketches, and those are of every kind" {
  set_time_limit(120s)
  var rng = random.new(1)
  audits = List.filled_by(40, _ => audit_meeting(random_two_floor_meeting(edit rng), 1))
  served = audits.filter_map(drawings => drawings.first()?.meeting)
  expect served.size >= 28
  expect served.any(meeting => not meeting.stairs.has(meeting.entrance))
  expect served.any(meeting => meeting.trades().size > 1)

  pages = audits.flat_map(drawings => drawings)
  expect pages.any(
    page => page.meeting.requests.any(
      request => request.ask is :overlies(_) and page.meets(request)
    )
  )
  expect Set.of(
    pages.map(page => page.flights()[0].box()).map(box => box.width() < box.height())
  ).size == 2
}

test "every page with solid walls keeps the rules too" (seed: u32) {
  var rng = random.new(seed)
  _ = audit_meeting(random_solid_wall_meeting(edit rng), seed)
}

test "on both floors, generated pages have solid walls, opened ones, and rooms that are apart" {
  set_time_limit(120s)
  var rng = random.new(1), outcomes = Set<(Bool, Bool, Bool)>()
  for _ in 0..80 {
    for page in audit_meeting(random_solid_wall_meeting(edit rng), 1) {
      for request in page.meeting.requests {
        :backs_onto(other) = request.ask else continue
        has_wall = page.adjoin(page.rooms[request.room], page.rooms[other])
        outcomes.add((page.meeting.rooms[other].is_upstairs, has_wall, page.meets(request)))
      }
    }
  }

  expect outcomes.size == 6
}

test "every page with many numbers in tiny rooms keeps the rules too" (seed: u32) {
  var rng = random.new(seed)
  _ = audit_meeting(random_crowded_meeting(edit rng), seed)
}

test "generated pages have each kind of number at a tiny room" {
  set_time_limit(120s)
  var rng = random.new(1), asks = List<Ask>()
  for _ in 0..40 {
    for page in audit_meeting(random_crowded_meeting(edit rng), 1) {
      for request in page.meeting.requests {
        if page.meeting.rooms[request.room].size == 1 and page.meets(request) {
          asks.push(request.ask)
        }
      }
    }
  }

  expect asks.count(ask => ask is :adjoins(_)) >= 5
  expect asks.count(ask => ask is :backs_onto(_)) >= 5
  expect asks.count(ask => ask is :overlies(_)) >= 5
}

test "on either floor, a page leaves out just the wished door that the flight blocks" {
  is_upstairs = each(false, true)
  room = ListedRoom { name: "Hall", size: 4, is_private: false, is_outdoor: false, is_upstairs }
  meeting = Meeting {
    title: "Ark",
    shape: (1, 2),
    dock: "south",
    water: ["north"],
    rooms: [
      room,
      ListedRoom { ..room, name: "Living room", size: 12 },
      ListedRoom { ..room, name: "Kitchen", size: 14 },
      ListedRoom { ..room, name: "Studio", size: 30, is_upstairs: not is_upstairs },
    ],
    entrance: if is_upstairs { 3 } else { 0 },
    stairs: [0, 3],
    requests: [1, 2].map(other => Request { is_essential: false, room: 0, ask: :adjoins(other) }),
  }

  expect [1, 2, 3, 4, 5].flat_map(seed => audit_meeting(meeting, seed)).any(page => {
    page.wishes_met() == 1 and [1, 2].all(other => page.adjoin(page.rooms[0], page.rooms[other]))
  })
}

test "a long word stays inside a small room of a large home" {
  room = ListedRoom { name: "Hall", size: 90, is_private: false, is_outdoor: false }
  meeting = Meeting {
    title: "Ark",
    shape: (3, 2),
    dock: "south",
    water: ["north"],
    rooms: [
      room,
      ListedRoom { ..room, name: "Deck", size: 10 },
      ListedRoom { ..room, name: "Washer/dryer/water-heater/storage", size: 1 },
    ],
    entrance: 0,
    requests: [],
  }

  expect audit_meeting(meeting, 1).size > 0
}
