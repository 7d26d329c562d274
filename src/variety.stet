// What makes two sketches distinct: some room adjoins another, or faces the water or the dock, in
// one of them and not in the other. So moving a wall a little doesn't make a new sketch.
import ./appraisal { Appraisal, missed_wish_cost }
import ./brief { Berth, Brief, Wish, fulfills }
import ./layout { Layout }

// Whether there's a wish, asked for or not, that just one of the layouts would meet.
pub spec fn differ(berth: Berth, a: Layout, b: Layout) -> Bool {
  any wish: Wish { tells_apart(wish, berth, a, b) }
}

spec fn tells_apart(wish: Wish, berth: Berth, a: Layout, b: Layout) -> Bool {
  wish.want is not :avoids(_) and fulfills(a, berth, wish) != fulfills(b, berth, wish)
}

pub fn are_distinct(brief: Brief, a: Layout, b: Layout) -> Bool {
  require a.rects.size == brief.rooms.size, b.rects.size == brief.rooms.size
  claim result == differ(brief.berth, a, b)

  proof telling_wishes_suffice(brief.berth, telling_wishes(brief.rooms.size), a, b)
  for wish in telling_wishes(brief.rooms.size) {
    if wish.is_met(brief.berth, a) != wish.is_met(brief.berth, b) { return true }
  }

  false
}

// Every wish that could tell two sketches apart.
fn telling_wishes(room_count: Size) -> List<Wish> {
  claim every wish in result { wish.want is not :avoids(_) }
  claim covers_rooms(result, room_count)

  var wishes = List<Wish>()
  for room in 0..room_count {
    wishes.push(Wish { room, want: :faces_water })
    wishes.push(Wish { room, want: :faces_dock })
    for other in 0..room {
      invariant every done in 0..other { wishes.has(Wish { room, want: :adjoins(done) }) }

      wishes.push(Wish { room, want: :adjoins(other) })
    }
  }

  wishes
}

// Each pair of rooms is only listed once, under the later of the two.
spec fn covers_rooms(wishes: [Wish], room_count: Size) -> Bool {
  every room in 0..room_count {
    wishes.has(Wish { room, want: :faces_water })
      and wishes.has(Wish { room, want: :faces_dock })
      and every other in 0..room { wishes.has(Wish { room, want: :adjoins(other) }) }
  }
}

proof fn telling_wishes_suffice(berth: Berth, wishes: [Wish], a: Layout, b: Layout) {
  require a.rects.size == b.rects.size, covers_rooms(wishes, a.rects.size)
  claim if differ(berth, a, b) {
    any wish in wishes { tells_apart(wish, berth, a, b) }
  }

  prove every wish: Wish {
    if tells_apart(wish, berth, a, b) {
      wishes.has(as_listed(wish)) and tells_apart(as_listed(wish), berth, a, b)
    }
  }
}

spec fn as_listed(wish: Wish) -> Wish {
  if wish.want is :adjoins(other) and other > wish.room {
    Wish { room: other, want: :adjoins(wish.room) }
  } else {
    Wish { room: wish.room, want: wish.want }
  }
}

// The layouts that have been chosen so far, each kept as its verdicts on the telling wishes.
// `neglected` has the buyers' wishes that none of them meets.
pub type Precedents {
  berth: Berth,
  wishes: List<Wish>,
  neglected: List<Wish>,
  verdicts: List<List<Bool>> = [],
  room_count: Size,
  layouts: ProofOnly<List<Layout>> = proof_only([]),
}
  claim covers_rooms(@wishes, @room_count) and every wish in @wishes { wish.want is not :avoids(_) }
  claim @verdicts.size == @layouts.size
  claim every at, layout in @layouts {
    layout.rects.size == @room_count and are_verdicts_on(layout, @berth, @wishes, @verdicts[at])
  }

spec fn are_verdicts_on(layout: Layout, berth: Berth, wishes: [Wish], verdicts: [Bool]) -> Bool {
  verdicts.size == wishes.size
    and every at, wish in wishes { verdicts[at] == fulfills(layout, berth, wish) }
}

pub fn Precedents.new(brief: Brief) -> Precedents {
  Precedents {
    berth: brief.berth,
    wishes: telling_wishes(brief.rooms.size),
    neglected: brief.wishes,
    room_count: brief.rooms.size,
  }
}

pub fn Precedents.add(edit self, layout: Layout) {
  require layout.rects.size == @room_count
  claim @layouts == old @layouts + [layout]

  @verdicts.push(@verdicts_on(layout))
  @layouts = proof_only(@layouts + [layout])
  @neglected = @neglected.filter(wish => not wish.is_met(@berth, layout))
}

fn Precedents.verdicts_on(self, layout: Layout) -> List<Bool> {
  claim are_verdicts_on(layout, @berth, @wishes, result)

  @wishes.map(wish => wish.is_met(@berth, layout))
}

// Missing a wish yet again costs this much more, so that the buyers get to see what they'd have to
// give up for it.
const neglect_cost = 2 * missed_wish_cost

// A repeat is a fault. A likeness costs less than a missed wish, so that variety isn't bought with
// the buyers' wishes.
pub fn Precedents.penalize(self, layout: Layout, edit appraisal: Appraisal) {
  require layout.rects.size == @room_count, @room_count > 0
  claim appraisal.faults
    == old appraisal.faults
      + if every earlier in @layouts { differ(@berth, earlier, layout) } { 0 } else { 1 }

  if @verdicts.is_empty() { return }

  verdicts = @verdicts_on(layout)
  prove every at, earlier in @layouts {
    differ(@berth, earlier, layout) == (@verdicts[at] != verdicts)
  } by {
    verdicts_tell_apart(@berth, @wishes, earlier, layout, @verdicts[at], verdicts)
  }

  enough = 2 * layout.rects.size
  var fewest = enough
  for at, earlier in @verdicts {
    invariant fewest >= 0 and (fewest > 0) == every done in 0..at { @verdicts[done] != verdicts }

    fewest = min(fewest, count_differences(earlier, verdicts))
  }

  if fewest == 0 { appraisal.add_fault() }
  appraisal.cost += (missed_wish_cost - 10) * (enough - fewest) / enough
  appraisal.cost += neglect_cost * @neglected.count(wish => not wish.is_met(@berth, layout))
}

fn count_differences(a: [Bool], b: [Bool]) -> Int {
  require a.size == b.size
  claim result >= 0 and (result == 0) == (a == b)

  var count = 0
  for at in 0..a.size { count += Int(a[at] != b[at]) }
  count
}

proof fn verdicts_tell_apart(
  berth: Berth,
  wishes: [Wish],
  a: Layout,
  b: Layout,
  on_a: [Bool],
  on_b: [Bool],
) {
  require a.rects.size == b.rects.size, covers_rooms(wishes, a.rects.size)
  require every wish in wishes { wish.want is not :avoids(_) }
  require are_verdicts_on(a, berth, wishes, on_a), are_verdicts_on(b, berth, wishes, on_b)
  claim differ(berth, a, b) == (on_a != on_b)

  telling_wishes_suffice(berth, wishes, a, b)
}
