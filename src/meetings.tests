// Makes up meetings, and writes them down as a builder would. It uses none of the program's types.
import random { Rng }
import unicode

pub data ListedRoom {
  name: Text,
  size: Int,
  is_private: Bool,
  is_outdoor: Bool,
  is_upstairs: Bool = false,
}

// Rooms are known by their positions in the meeting's list.
pub type Ask =
  | adjoins(Size)
  | backs_onto(Size)
  | avoids(Size)
  | overlies(Size)
  | faces_water
  | faces_dock

pub data Request { is_essential: Bool, room: Size, ask: Ask }

// `shape` is from west to east, and then from north to south. `stairs` has a room on each floor,
// in either order, or is empty.
pub data Meeting {
  title: Text,
  shape: (Int, Int),
  dock: Text,
  water: List<Text>,
  rooms: List<ListedRoom>,
  entrance: Size,
  requests: List<Request>,
  stairs: List<Size> = [],
}

pub const sides: List<Text> = ["north", "east", "south", "west"]

const names: List<Text> = [
  "Hall",
  "WC",
  "Bedroom",
  "Bedroom 2",
  "Zoë's <den>",
  "B&B suite",
  "Conservatory",
  "Mom's warm mudroom",
  "Holding tank and pump room",
  "Washer/dryer/water-heater/workbench/wetsuit-and-paddleboard-storage",
]

pub fn random_meeting(edit rng: Rng) -> Meeting {
  var shuffled_sides = copy sides, shuffled_names = copy names
  rng.shuffle(edit shuffled_sides)
  rng.shuffle(edit shuffled_names)
  if rng.chance(0.3) {
    shuffled_names = shuffled_names.map(name => unicode.upper(name))
  }

  room_count = rng.between(1, 7)
  entrance = rng.below(room_count)
  var rooms = List.filled_by(room_count, at => ListedRoom {
    name: shuffled_names[at],
    size: rng.between(2, 30),
    is_private: at != entrance and rng.chance(0.5),
    is_outdoor: rng.chance(0.3),
  })

  // Many homes have rooms that differ only in their names.
  if rng.chance(0.5) {
    for at in 1..room_count {
      if at != entrance and rng.chance(0.7) {
        rooms[at] = ListedRoom { ..rooms[rng.below(at)], name: rooms[at].name }
      }
    }
  }

  Meeting {
    title: shuffled_names[..room_count].join(", "),
    shape: (rng.between(1, 4), rng.between(1, 4)),
    dock: shuffled_sides[0],
    water: shuffled_sides[1..rng.between(2, 4)],
    rooms,
    entrance,
    requests: random_requests(room_count, edit rng),
  }
}

// Moves some of a meeting's rooms upstairs. A wish to adjoin across floors becomes one to overlie.
pub fn random_two_floor_meeting(edit rng: Rng) -> Meeting {
  loop {
    var meeting = random_meeting(edit rng)
    for at, edit room in meeting.rooms {
      room.is_upstairs = at != meeting.entrance and rng.chance(0.6)
    }

    meeting.stairs = [rng.below(meeting.rooms.size), rng.below(meeting.rooms.size)]
    if not meeting.are_on_different_floors(meeting.stairs[0], meeting.stairs[1]) { continue }
    for room in copy meeting.stairs { meeting.rooms[room].is_private = false }

    meeting.requests = meeting.requests.map(request => {
      :adjoins(other) = request.ask else return request
      if not meeting.are_on_different_floors(request.room, other) { return request }
      (above, below) = if meeting.rooms[other].is_upstairs {
        (other, request.room)
      } else {
        (request.room, other)
      }

      Request { ..request, room: above, ask: :overlies(below) }
    })

    return meeting
  }
}

// A meeting with one floor or two, in which many of the rooms are to back onto each other.
pub fn random_solid_wall_meeting(edit rng: Rng) -> Meeting {
  var meeting = if rng.chance(0.3) {
    random_meeting(edit rng)
  } else {
    random_two_floor_meeting(edit rng)
  }

  for a in 0..meeting.rooms.size {
    for b in 0..a {
      if meeting.are_on_different_floors(a, b) or rng.chance(0.4) { continue }
      if meeting.asks(a, :adjoins(b)) or meeting.asks(b, :adjoins(a)) { continue }

      (room, other) = if rng.chance(0.5) { (a, b) } else { (b, a) }
      meeting.requests.push(Request {
        is_essential: rng.chance(0.2),
        room,
        ask: :backs_onto(other),
      })
    }
  }

  rng.shuffle(edit meeting.requests)
  meeting
}

// A meeting with many numbers to draw in little space. Some rooms are of 1 square meter, and each
// upstairs room is wished over every room below.
pub fn random_crowded_meeting(edit rng: Rng) -> Meeting {
  var meeting = random_solid_wall_meeting(edit rng)
  for at, edit room in meeting.rooms {
    if not meeting.stairs.has(at) and rng.chance(0.4) { room.size = 1 }
  }

  for edit request in meeting.requests { request.is_essential = false }
  for room in 0..meeting.rooms.size {
    for other in 0..meeting.rooms.size {
      if not meeting.rooms[room].is_upstairs or meeting.rooms[other].is_upstairs { continue }
      if meeting.asks(room, :overlies(other)) { continue }
      meeting.requests.push(Request { is_essential: false, room, ask: :overlies(other) })
    }
  }

  meeting
}

fn Meeting.asks(self, room: Size, ask: Ask) -> Bool {
  @requests.any(request => request.room == room and request.ask == ask)
}

pub fn Meeting.are_on_different_floors(self, a: Size, b: Size) -> Bool {
  @rooms[a].is_upstairs != @rooms[b].is_upstairs
}

fn random_requests(room_count: Size, edit rng: Rng) -> List<Request> {
  var requests = List<Request>()
  for room in 0..room_count {
    for ask in [Ask.faces_water, :faces_dock] {
      if rng.chance(0.3) {
        requests.push(Request { is_essential: rng.chance(0.3), room, ask })
      }
    }

    for other in 0..room {
      (subject, object) = if rng.chance(0.5) { (room, other) } else { (other, room) }
      ask: Ask = if rng.chance(0.7) { :adjoins(object) } else { :avoids(object) }
      if rng.chance(0.4) {
        requests.push(Request { is_essential: rng.chance(0.3), room: subject, ask })
      }
    }
  }

  rng.shuffle(edit requests)
  requests
}

// Every way in which alike rooms could trade names, as the room whose place each one takes.
pub fn Meeting.trades(self) -> List<List<Size>> {
  var trades: List<List<Size>> = [[]]
  for at, room in @rooms {
    var longer = List<List<Size>>()
    for place, other in @rooms {
      if ListedRoom { ..other, name: room.name } != room { continue }
      if (at == @entrance) != (place == @entrance) { continue }
      if at != place and (@stairs.has(at) or @stairs.has(place)) { continue }
      for trade in trades {
        if not trade.has(place) { longer.push(trade + [place]) }
      }
    }

    trades = longer
  }

  trades
}

pub fn Meeting.text(self) -> Text {
  var text = "title: {@title}\nshape: {@shape.0} by {@shape.1}\n"
  text.add("dock: {@dock}\nwater: {@water.join(", ")}\n")
  for at, room in @rooms {
    text.add("room: {room.name}, {room.size}")
    if room.is_private { text.add(", private") }
    if room.is_outdoor { text.add(", outdoor") }
    if room.is_upstairs { text.add(", upstairs") }
    text.add(if at == @entrance { ", entrance\n" } else { "\n" })
  }

  if @stairs is [first, second] {
    text.add("stairs: {@rooms[first].name}, {@rooms[second].name}\n")
  }

  for request in @requests {
    text.add("{if request.is_essential { "must" } else { "wish" }}: {@words_for(request)}\n")
  }

  text
}

pub fn Meeting.words_for(self, request: Request) -> Text {
  name = @rooms[request.room].name
  match request.ask {
    :adjoins(other) => "{name} adjoins {@rooms[other].name}"
    :backs_onto(other) => "{name} backs onto {@rooms[other].name}"
    :avoids(other) => "{name} avoids {@rooms[other].name}"
    :overlies(other) => "{name} overlies {@rooms[other].name}"
    :faces_water => "{name} faces the water"
    :faces_dock => "{name} faces the dock"
  }
}
