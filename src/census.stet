// Sums up a layout without its names: how many cabins face the water, how many adjoin the hall, and
// so on. No trade of names changes that, and it's far quicker to compare than the layouts are.
import ./brief { Berth, Brief, Want, Wish }
import ./layout { Layout }
import ./verdict { judge }

// A wish that could tell two sketches apart. Those that ask the same of alike rooms share a `slot`.
pub data Question { wish: Wish, slot: Size }

pub fn questions(brief: Brief) -> List<Question> {
  wishes = telling_wishes(brief.rooms.size)
  kinds = wishes.map(wish => nameless(brief, wish))
  wishes.map(wish => {
    Question { wish, slot: kinds.find(nameless(brief, wish)) else panic("each kind is listed") }
  })
}

// Each pair of rooms is only listed once, under the later of the two.
fn telling_wishes(room_count: Size) -> List<Wish> {
  var wishes = List<Wish>()
  for room in 0..room_count {
    wishes.push(Wish { room, want: :faces_water })
    wishes.push(Wish { room, want: :faces_dock })
    for other in 0..room { wishes.push(Wish { room, want: :adjoins(other) }) }
  }

  wishes
}

// The same wish, for the first room of each kind.
fn nameless(brief: Brief, wish: Wish) -> Wish {
  room = first_alike(brief, wish.room)
  :adjoins(neighbor) = wish.want else return Wish { room, want: wish.want }
  other = first_alike(brief, neighbor)
  Wish { room: max(room, other), want: :adjoins(min(room, other)) }
}

fn first_alike(brief: Brief, room: Size) -> Size {
  for other in 0..room {
    if brief.are_alike(room, other) { return other }
  }

  room
}

// For each slot, how many of its wishes a layout meets, and how many it meets or is near to.
pub data Census { met: List<Total>, within_reach: List<Total> }

// This is narrow so that many totals can be compared at once.
type Total = i32 where it >= 0

pub fn Census.new(questions: [Question], berth: Berth, layout: Layout) -> Census {
  var met = List.filled(questions.size, Total(0)), within_reach = copy met
  for question in questions {
    verdict = judge(layout, berth, question.wish)
    if verdict == :far { continue }
    within_reach[question.slot] += 1
    if verdict == :met { met[question.slot] += 1 }
  }

  Census { met, within_reach }
}

// Two layouts differ in at least this many ways, however alike rooms trade names. If no rooms are
// alike, that's exact.
pub fn count_differences(a: Census, b: Census) -> Int {
  count_excess(a.met, b.within_reach) + count_excess(b.met, a.within_reach)
}

fn count_excess(totals: [Total], limits: [Total]) -> Int {
  require totals.size == limits.size

  var count = 0
  for slot in 0..totals.size {
    excess: i32 = totals[slot] - limits[slot]
    count += max(excess, 0)
  }

  count
}
