// Reads a brief from lines such as "room: Hall, small, entrance" and "must: Kitchen adjoins Deck".
// README.md describes the format.
import unicode
import ./brief { Amount, Berth, Brief, Room, Shape, Stairs, Want, Wish }
import ./geometry { Side, opposite }

// `line` is none if the mistake is something that's missing.
pub data Mistake { line: Int?, message: Text }

table RoughSize | square_meters: Amount {
  tiny          | 3
  small         | 6
  medium        | 12
  large         | 20
  huge          | 30
}

type Key = title | shape | dock | water | room | stairs | must | wish

table Verb   | phrase: Str {
  adjoins    | "adjoins"
  backs_onto | "backs onto"
  avoids     | "avoids"
  overlies   | "overlies"
  faces      | "faces"
}

// Some words, cut around their first verb. `typed` is that verb as it was spelled.
data Clause { subject: Text, verb: Verb, typed: Text, object: Text }

// A line that isn't blank or a comment.
data Entry { line: Int, key: Key, value: Text }

fn Entry.mistake(self, message: Text) -> Mistake { Mistake { line: @line, message } }

// Lines can come in any order, so a wish may name a room that's listed further down.
pub fn parse(text: Str) -> Brief {
  entries = parse_entries(text)
  (rooms, entrance) = parse_rooms(entries.filter(entry => entry.key == :room))
  Brief {
    title: setting(entries, :title)?.value else "Floating home",
    shape: parse_shape(setting(entries, :shape)),
    berth: parse_berth(setting(entries, :dock), setting(entries, :water)),
    stairs: parse_stairs(entries, rooms),
    wishes: parse_wishes(entries.filter(entry => entry.key is :must | :wish), rooms),
    rooms,
    entrance,
  }
}

// Pasted text may end its lines with any of these. If one were taken for a space, the wish after it
// would vanish into a comment or the title.
const line_breaks: List<Text> = ["\r\n", "\r", "\u{b}", "\u{c}", "\u{85}", "\u{2028}", "\u{2029}"]

fn with_plain_line_breaks(text: Str) -> Text {
  var plain: Text = text
  for line_break in line_breaks { plain = plain.replace(line_break, "\n") }
  plain
}

fn parse_entries(text: Str) -> List<Entry> {
  var entries = List<Entry>()
  for index, typed in with_plain_line_breaks(text).lines() {
    line = index + 1
    content = unicode.words(typed).join(" ")
    if content.is_empty() or content.starts_with("#") { continue }
    if content.chars.any(c => c.is_unsafe_to_print()) {
      fail Mistake { line, message: "there's a control character in this line" }
    }

    (word, rest) = content.cut(':')
    key = Key.from_name(word.trim().lower_ascii()) else fail Mistake {
      line,
      message: "a line begins with title:, shape:, dock:, water:, room:, stairs:, must: or wish:",
    }

    value = (rest else "").trim()
    if value.is_empty() {
      fail Mistake { line, message: "expected something after {key.name}:" }
    }

    entries.push(Entry { line, key, value })
  }

  entries
}

// Finds a line that may only be given once.
fn setting(entries: [Entry], key: Key) -> Entry? {
  found = entries.filter(entry => entry.key == key)
  if found is [first, second, ..] {
    fail second.mistake("{key.name}: was already given on line {first.line}")
  }

  found.first()
}

fn parse_amount(word: Str) -> Amount? { Amount.of(try word.to_int()) }

fn parse_shape(given: Entry?) -> Shape {
  entry = given else return Shape { width: 3, height: 2 }
  if entry.value.lower_ascii().words().list() is [across, "by", down]
      and parse_amount(across) is some(width)
      and parse_amount(down) is some(height) {
    return Shape { width, height }
  }

  fail entry.mistake("a shape is two whole numbers from 1 to 9999, as in \"3 by 2\"")
}

fn parse_side(entry: Entry, word: Str) -> Side {
  Side.from_name(word.trim().lower_ascii())
    else fail entry.mistake("\"{word.trim()}\" isn't north, east, south or west")
}

fn parse_berth(dock_entry: Entry?, water_entry: Entry?) -> Berth {
  dock = if dock_entry is some(entry) { parse_side(entry, entry.value) } else { Side.south }
  entry = water_entry else return Berth { dock, water: [opposite(dock)] }
  var water = List<Side>()
  for word in entry.value.split(',') { water.push_unique(parse_side(entry, word)) }
  if water.has(dock) {
    fail entry.mistake("the dock is to the {dock.name}, so that side can't face open water")
  }

  Berth { dock, water }
}

// Returns the rooms, and the position of the entrance among them.
fn parse_rooms(entries: [Entry]) -> (List<Room>, Size) {
  var rooms = List<Room>(), entrance: Size? = none
  for entry in entries {
    (room, is_entrance) = parse_room(entry)
    if find_room(rooms, room.name) is some(earlier) {
      fail entry.mistake("{room.name} was already listed on line {entries[earlier].line}")
    }

    if is_entrance {
      if entrance is some(other) {
        fail entry.mistake("{rooms[other].name} is already the entrance")
      }

      if room.is_private { fail entry.mistake("the entrance can't be private") }
      if room.level == :upper { fail entry.mistake("the entrance can't be upstairs") }
      entrance = rooms.size
    }

    rooms.push(room)
  }

  found = entrance else fail Mistake {
    line: none,
    message: "one room has to be the entrance, as in \"room: Hall, small, entrance\"",
  }

  (rooms, found)
}

// Returns the room, and whether it's the entrance.
fn parse_room(entry: Entry) -> (Room, Bool) {
  parts = entry.value.split(',').map(part => part.trim())
  if parts.size < 2 or name_key(parts[0]).is_empty() {
    fail entry.mistake("a room needs a name and a size, as in \"room: Kitchen, medium\"")
  }

  name = parts[0]
  if parse_clause(name) is some(clause) {
    words = if clause.typed.has(' ') { "those words" } else { "that word" }
    fail entry.mistake(
      "a room's name can't have \"{clause.typed}\" in it, since wishes use {words}"
    )
  }

  size = parts[1].lower_ascii()
  square_meters = RoughSize.from_name(size)?.square_meters
    else parse_amount(size)
    else fail entry.mistake(
      "a size is tiny, small, medium, large, huge, or whole square meters from 1 to 9999"
    )

  var room = Room { name, square_meters }, is_entrance = false
  for word in parts[2..] {
    match word.lower_ascii() {
      "private" => room.is_private = true
      "outdoor" => room.is_outdoor = true
      "upstairs" => room.level = :upper
      "entrance" => is_entrance = true
      else => fail entry.mistake("\"{word}\" isn't private, outdoor, upstairs or entrance")
    }
  }

  (room, is_entrance)
}

fn parse_stairs(entries: [Entry], rooms: [Room]) -> Stairs? {
  entry = setting(entries, :stairs) else {
    at = try rooms.find_where(room => room.level == :upper)
    listing = entries.filter(entry => entry.key == :room)[at]
    fail listing.mistake(
      "{rooms[at].name} is upstairs, so a stairs: line has to name a room on each floor"
    )
  }

  ends = entry.value.split(',').map(name => named_room(entry, rooms, name.trim()))
  if ends.size != 2 or rooms[ends[0]].level == rooms[ends[1]].level {
    fail entry.mistake("the stairs join one room on each floor, as in \"stairs: Hall, Landing\"")
  }

  if ends.first_where(end => rooms[end].is_private) is some(end) {
    fail entry.mistake("{rooms[end].name} is private, so it can't have the stairs")
  }

  (lower, upper) = if rooms[ends[0]].level == :lower {
    (ends[0], ends[1])
  } else {
    (ends[1], ends[0])
  }

  Stairs { lower, upper }
}

fn find_room(rooms: [Room], name: Str) -> Size? {
  key = name_key(name)
  rooms.find_where(room => name_key(room.name) == key)
}

// Leaves out what can't be seen, such as a zero-width space or a soft hyphen. The name itself keeps
// those, since some of them shape the letters on either side. Curly apostrophes count as straight.
fn name_key(name: Str) -> Text {
  visible = unicode.split_where(name, unicode.is_default_ignorable).join("")
  straight = visible.replace("‘", "'").replace("’", "'")
  unicode.name_key(unicode.words(straight).join(" "))
}

fn parse_clause(text: Str) -> Clause? {
  words = text.words().list()
  for at in 0..words.size {
    for verb in Verb.all {
      end = min(at + verb.phrase.words().count(), words.size)
      typed = words[at..end].join(" ")
      if typed.equals_no_case_ascii(verb.phrase) {
        return Clause {
          subject: words[..at].join(" "),
          verb,
          typed,
          object: words[end..].join(" "),
        }
      }
    }
  }

  none
}

fn parse_wishes(entries: [Entry], rooms: [Room]) -> List<Wish> {
  var wishes = List<Wish>()
  for entry in entries {
    wish = parse_wish(entry, rooms)
    if wishes.find_where(other => ask_the_same(wish, other)) is some(earlier) {
      fail entry.mistake("this was already asked for on line {entries[earlier].line}")
    }

    if wish.want is :adjoins(other) | :backs_onto(other)
        and wishes.find_where(rival => rival.is_about_wall(wish.room, other)) is some(earlier) {
      fail entry.mistake(
        "these rooms can't both adjoin and back onto each other (see line {entries[earlier].line})"
      )
    }

    wishes.push(wish)
  }

  wishes
}

fn ask_the_same(a: Wish, b: Wish) -> Bool {
  if a.room == b.room { return a.want == b.want }
  match a.want {
    :adjoins(other) => other == b.room and b.want == :adjoins(a.room)
    :backs_onto(other) => other == b.room and b.want == :backs_onto(a.room)
    :avoids(other) => other == b.room and b.want == :avoids(a.room)
    :overlies(_) | :faces_water | :faces_dock => false
  }
}

fn parse_wish(entry: Entry, rooms: [Room]) -> Wish {
  Clause { subject, verb, object, .. } = parse_clause(entry.value) else fail entry.mistake(
    "a wish says that a room adjoins, backs onto, avoids or overlies another, or faces water or dock"
  )

  room = named_room(entry, rooms, subject)
  want: Want = match verb {
    :adjoins => :adjoins(named_room(entry, rooms, object))
    :backs_onto => :backs_onto(named_room(entry, rooms, object))
    :avoids => :avoids(named_room(entry, rooms, object))
    :overlies => :overlies(named_room(entry, rooms, object))
    :faces => match object.lower_ascii().trim_prefix("the ") {
      "water" | "open water" => :faces_water
      "dock" => :faces_dock
      else => fail entry.mistake("a room faces the water or the dock")
    }
  }

  if want == :adjoins(room) or want == :backs_onto(room) or want == :avoids(room) {
    fail entry.mistake("this wish needs two different rooms")
  }

  if want is :adjoins(other) and rooms[other].level != rooms[room].level {
    fail entry.mistake("rooms on different floors can't adjoin")
  }

  if want is :backs_onto(other) and rooms[other].level != rooms[room].level {
    fail entry.mistake("rooms on different floors can't back onto each other")
  }

  if want is :overlies(other) and (rooms[room].level, rooms[other].level) is not (:upper, :lower) {
    fail entry.mistake("only an upstairs room overlies another, which has to be on the lower floor")
  }

  Wish { room, want, is_essential: entry.key == :must }
}

fn named_room(entry: Entry, rooms: [Room], name: Str) -> Size {
  find_room(rooms, name) else fail entry.mistake("no room is called \"{name}\"")
}
