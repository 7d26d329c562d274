// Sums up a layout without its names: how many cabins face the water, how many adjoin the hall, and
// so on. No trade of names changes that, and it's far quicker to compare than the layouts are.
part proofs/census

import ./brief { Berth, Brief, Want, Wish }
import ./closeness { closeness_to, measure }
import ./layout { Layout }
import ./repeats { differ, differ_is_mutual, is_repeat_by, is_trade, renamed }

// A wish that could tell two sketches apart. Those that ask the same of alike rooms share a `slot`.
pub data Question { wish: Wish, slot: Size }

pub fn questions(brief: Brief) -> List<Question> {
  claim are_questions_for(brief, result)

  wishes = telling_wishes(brief.rooms.size)
  kinds = wishes.map(wish => nameless(brief, wish))
  asked = wishes.map(wish => {
    Question { wish, slot: kinds.find(nameless(brief, wish)) else panic("each kind is listed") }
  })

  prove every names: List<Size> {
    if is_trade(brief, names) {
      every question in asked { asked.has(after_trade(question, names)) }
    }
  } by {
    prove every question in asked { asked.has(after_trade(question, names)) } by {
      trade_keeps_kind(brief, names, question.wish)
      prove wishes.has(after_trade(question, names).wish)
    }
  }

  asked
}

// Each pair of rooms is only listed once, under the later of the two.
fn telling_wishes(room_count: Size) -> List<Wish> {
  claim result.all_distinct(wish => wish)
  claim every wish: Wish { result.has(wish) == is_telling(wish, room_count) }

  var wishes = List<Wish>()
  for room in 0..room_count {
    wishes.push(Wish { room, want: :faces_water })
    wishes.push(Wish { room, want: :faces_dock })
    for other in 0..room {
      invariant every wish: Wish {
        wishes.has(wish)
          == (is_telling(wish, room + 1)
            and not (wish.room == room and wish.want is :adjoins(later) and later >= other))
      }

      wishes.push(Wish { room, want: :adjoins(other) })
    }
  }

  wishes
}

spec fn is_telling(wish: Wish, room_count: Int) -> Bool {
  wish.room < room_count and not wish.is_essential and match wish.want {
    :adjoins(other) => other < wish.room
    :backs_onto(_) | :avoids(_) | :overlies(_) => false
    :faces_water | :faces_dock => true
  }
}

// The same wish, for the first room of each kind.
fn nameless(brief: Brief, wish: Wish) -> Wish {
  room = first_alike(brief, wish.room)
  :adjoins(neighbor) = wish.want else return Wish { room, want: wish.want }
  other = first_alike(brief, neighbor)
  Wish { room: max(room, other), want: :adjoins(min(room, other)) }
}

fn first_alike(brief: Brief, room: Size) -> Size {
  require room < brief.rooms.size
  claim never panics
  claim result <= room and brief.are_alike(room, result)
  claim every other in 0..result { not brief.are_alike(room, other) }

  for other in 0..room {
    if brief.are_alike(room, other) { return other }
  }

  room
}

// For each slot, how many of its wishes a layout's walls allow, and how many aren't far off.
pub data Census { allowed: List<Total>, within_reach: List<Total> }

// This is narrow so that many totals can be compared at once.
type Total = i32 where it >= 0

pub fn Census.new(questions: [Question], berth: Berth, layout: Layout) -> Census {
  claim is_census_of(layout, berth, questions, result)

  var allowed = List.filled(questions.size, Total(0)), within_reach = copy allowed
  for at, question in questions {
    invariant every slot, total in allowed {
      total == count_allowed(layout, berth, questions[..at], slot)
    }

    invariant every slot, total in within_reach {
      total == count_within_reach(layout, berth, questions[..at], slot)
    }

    closeness = measure(layout, berth, question.wish)
    if closeness == :far { continue }
    within_reach[question.slot] += 1
    if closeness == :allowed { allowed[question.slot] += 1 }
  }

  Census { allowed, within_reach }
}

// Two layouts differ in at least this many ways, however alike rooms trade names. If no rooms are
// alike, that's exact.
pub fn count_differences(a: Census, b: Census) -> Int {
  claim result >= 0 and (result == 0) == agree(a, b)

  count_excess(a.allowed, b.within_reach) + count_excess(b.allowed, a.within_reach)
}

fn count_excess(totals: [Total], limits: [Total]) -> Int {
  require totals.size == limits.size
  claim result >= 0 and (result == 0) == are_within(totals, limits)

  var count = 0
  for slot in 0..totals.size {
    excess: i32 = totals[slot] - limits[slot]
    count += max(excess, 0)
  }

  count
}

pub spec fn agree(a: Census, b: Census) -> Bool {
  are_within(a.allowed, b.within_reach) and are_within(b.allowed, a.within_reach)
}

spec fn are_within(totals: [Total], limits: [Total]) -> Bool {
  every slot in 0..min(totals.size, limits.size) { totals[slot] <= limits[slot] }
}

// Each wish is asked about once, and a trade of names takes it to another in its slot.
pub spec fn are_questions_for(brief: Brief, questions: [Question]) -> Bool {
  questions.all_distinct(question => question.wish)
    and (every question in questions { is_telling(question.wish, brief.rooms.size) })
    and every names: List<Size> {
      if is_trade(brief, names) {
        every question in questions { questions.has(after_trade(question, names)) }
      }
    }
}

spec fn after_trade(question: Question, names: [Size]) -> Question {
  Question { wish: as_listed(renamed(question.wish, names)), slot: question.slot }
}

spec fn as_listed(wish: Wish) -> Wish {
  if wish.want is :adjoins(other) and other > wish.room {
    Wish { room: other, want: :adjoins(wish.room) }
  } else {
    wish
  }
}

pub spec fn is_census_of(
  layout: Layout,
  berth: Berth,
  questions: [Question],
  census: Census,
) -> Bool {
  (every slot, total in census.allowed { total == count_allowed(layout, berth, questions, slot) })
    and every slot, total in census.within_reach {
      total == count_within_reach(layout, berth, questions, slot)
    }
}

spec fn count_allowed(layout: Layout, berth: Berth, questions: [Question], slot: Int) -> Int {
  questions.count(
    asked => asked.slot == slot and closeness_to(layout, berth, asked.wish) == :allowed
  )
}

spec fn count_within_reach(layout: Layout, berth: Berth, questions: [Question], slot: Int) -> Int {
  questions.count(asked => asked.slot == slot and closeness_to(layout, berth, asked.wish) != :far)
}
