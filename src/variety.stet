// What makes two sketches distinct: some room adjoins another, or faces the water or the dock, in
// one of them, and doesn't even touch it in the other. So moving a wall by less than a door's width
// doesn't make a new sketch.
import ./appraisal { Appraisal, missed_wish_cost }
import ./brief { Berth, Brief, Wish, fulfills }
import ./geometry { door_width, shared_wall }
import ./layout { Layout }

// Whether there's a wish, asked for or not, that one of the layouts meets and the other is far
// from.
pub spec fn differ(berth: Berth, a: Layout, b: Layout) -> Bool {
  any wish: Wish { tells_apart(wish, berth, a, b) }
}

spec fn tells_apart(wish: Wish, berth: Berth, a: Layout, b: Layout) -> Bool {
  (fulfills(a, berth, wish) and is_far_from(b, berth, wish))
    or (fulfills(b, berth, wish) and is_far_from(a, berth, wish))
}

// Whether it would take more than a nudge to a wall for a layout to meet a wish.
spec fn is_far_from(layout: Layout, berth: Berth, wish: Wish) -> Bool {
  match wish.want {
    :adjoins(other) => fulfills(layout, berth, Wish { room: wish.room, want: :avoids(other) })
    :avoids(_) => false
    :faces_water | :faces_dock => not fulfills(layout, berth, wish)
  }
}

// Rooms that share a sliver of wall are `near` to adjoining.
type Verdict = met | near | far

spec fn is_verdict_on(layout: Layout, berth: Berth, wish: Wish, verdict: Verdict) -> Bool {
  (verdict == :met) == fulfills(layout, berth, wish)
    and (verdict == :far) == is_far_from(layout, berth, wish)
}

fn judge(layout: Layout, berth: Berth, wish: Wish) -> Verdict {
  claim is_verdict_on(layout, berth, wish, result)

  match wish.want {
    :adjoins(other) => {
      wall = shared_wall(layout.rects[wish.room], layout.rects[other]) else return :far
      if wall.length() >= door_width { :met } else { :near }
    }
    :avoids(_) => if wish.is_met(berth, layout) { :met } else { :near }
    :faces_water | :faces_dock => if wish.is_met(berth, layout) { :met } else { :far }
  }
}

fn are_opposed(a: Verdict, b: Verdict) -> Bool { (a, b) is (:met, :far) | (:far, :met) }

pub fn are_distinct(brief: Brief, a: Layout, b: Layout) -> Bool {
  require a.rects.size == brief.rooms.size, b.rects.size == brief.rooms.size
  claim result == differ(brief.berth, a, b)

  proof telling_wishes_suffice(brief.berth, telling_wishes(brief.rooms.size), a, b)
  for wish in telling_wishes(brief.rooms.size) {
    if are_opposed(judge(a, brief.berth, wish), judge(b, brief.berth, wish)) { return true }
  }

  false
}

// Every wish that could tell two sketches apart.
fn telling_wishes(room_count: Size) -> List<Wish> {
  claim covers_rooms(result, room_count)

  var wishes = List<Wish>()
  for room in 0..room_count {
    wishes.push(Wish { room, want: :faces_water })
    wishes.push(Wish { room, want: :faces_dock })
    for other in 0..room {
      invariant every done in 0..other { wishes.has(Wish { room, want: :adjoins(done) }) }

      wishes.push(Wish { room, want: :adjoins(other) })
    }
  }

  wishes
}

// Each pair of rooms is only listed once, under the later of the two.
spec fn covers_rooms(wishes: [Wish], room_count: Size) -> Bool {
  every room in 0..room_count {
    wishes.has(Wish { room, want: :faces_water })
      and wishes.has(Wish { room, want: :faces_dock })
      and every other in 0..room { wishes.has(Wish { room, want: :adjoins(other) }) }
  }
}

proof fn telling_wishes_suffice(berth: Berth, wishes: [Wish], a: Layout, b: Layout) {
  require a.rects.size == b.rects.size, covers_rooms(wishes, a.rects.size)
  claim if differ(berth, a, b) {
    any wish in wishes { tells_apart(wish, berth, a, b) }
  }

  prove every wish: Wish {
    if tells_apart(wish, berth, a, b) {
      wishes.has(as_listed(wish)) and tells_apart(as_listed(wish), berth, a, b)
    }
  }
}

spec fn as_listed(wish: Wish) -> Wish {
  if wish.want is :adjoins(other) and other > wish.room {
    Wish { room: other, want: :adjoins(wish.room) }
  } else {
    Wish { room: wish.room, want: wish.want }
  }
}

// The layouts that have been chosen so far, each kept as its verdicts on the telling wishes.
// `neglected` has the buyers' wishes that none of them meets.
pub type Precedents {
  berth: Berth,
  wishes: List<Wish>,
  neglected: List<Wish>,
  verdicts: List<List<Verdict>> = [],
  room_count: Size,
  layouts: ProofOnly<List<Layout>> = proof_only([]),
}
  claim covers_rooms(@wishes, @room_count)
  claim @verdicts.size == @layouts.size
  claim every at, layout in @layouts {
    layout.rects.size == @room_count and are_verdicts_on(layout, @berth, @wishes, @verdicts[at])
  }

spec fn are_verdicts_on(layout: Layout, berth: Berth, wishes: [Wish], verdicts: [Verdict]) -> Bool {
  verdicts.size == wishes.size
    and every at, wish in wishes { is_verdict_on(layout, berth, wish, verdicts[at]) }
}

pub fn Precedents.new(brief: Brief) -> Precedents {
  Precedents {
    berth: brief.berth,
    wishes: telling_wishes(brief.rooms.size),
    neglected: brief.wishes,
    room_count: brief.rooms.size,
  }
}

pub fn Precedents.add(edit self, layout: Layout) {
  require layout.rects.size == @room_count
  claim @layouts == old @layouts + [layout]

  @verdicts.push(@verdicts_on(layout))
  @layouts = proof_only(@layouts + [layout])
  @neglected = @neglected.filter(wish => not wish.is_met(@berth, layout))
}

fn Precedents.verdicts_on(self, layout: Layout) -> List<Verdict> {
  claim are_verdicts_on(layout, @berth, @wishes, result)

  @wishes.map(wish => judge(layout, @berth, wish))
}

// Missing a wish yet again costs this much more, so that the buyers get to see what they'd have to
// give up for it.
const neglect_cost = 2 * missed_wish_cost

// A repeat is a fault. A likeness costs less than a missed wish, so that variety isn't bought with
// the buyers' wishes.
pub fn Precedents.penalize(self, layout: Layout, edit appraisal: Appraisal) {
  require layout.rects.size == @room_count, @room_count > 0
  claim appraisal.faults
    == old appraisal.faults
      + if every earlier in @layouts { differ(@berth, earlier, layout) } { 0 } else { 1 }

  if @verdicts.is_empty() { return }

  verdicts = @verdicts_on(layout)
  prove every at, earlier in @layouts {
    differ(@berth, earlier, layout) == disagree(@verdicts[at], verdicts)
  } by {
    verdicts_tell_apart(@berth, @wishes, earlier, layout, @verdicts[at], verdicts)
  }

  enough = 2 * layout.rects.size
  var fewest = enough
  for at, earlier in @verdicts {
    invariant fewest >= 0
      and (fewest > 0) == every done in 0..at { disagree(@verdicts[done], verdicts) }

    fewest = min(fewest, count_differences(earlier, verdicts))
  }

  if fewest == 0 { appraisal.add_fault() }
  appraisal.cost += (missed_wish_cost - 10) * (enough - fewest) / enough
  appraisal.cost += neglect_cost * @neglected.count(wish => not wish.is_met(@berth, layout))
}

spec fn disagree(a: [Verdict], b: [Verdict]) -> Bool {
  any at in 0..min(a.size, b.size) { are_opposed(a[at], b[at]) }
}

fn count_differences(a: [Verdict], b: [Verdict]) -> Int {
  require a.size == b.size
  claim result >= 0 and (result > 0) == disagree(a, b)

  var count = 0
  for at in 0..a.size { count += Int(are_opposed(a[at], b[at])) }
  count
}

proof fn verdicts_tell_apart(
  berth: Berth,
  wishes: [Wish],
  a: Layout,
  b: Layout,
  on_a: [Verdict],
  on_b: [Verdict],
) {
  require a.rects.size == b.rects.size, covers_rooms(wishes, a.rects.size)
  require are_verdicts_on(a, berth, wishes, on_a), are_verdicts_on(b, berth, wishes, on_b)
  claim differ(berth, a, b) == disagree(on_a, on_b)

  telling_wishes_suffice(berth, wishes, a, b)
}
