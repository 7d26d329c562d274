// What makes two sketches distinct: some room adjoins another, or faces the water or the dock, in
// one of them and not in the other. So moving a wall a little doesn't make a new sketch.
import ./appraisal { Appraisal, missed_wish_cost }
import ./brief { Berth, Brief, Wish, fulfills }
import ./layout { Layout }

// Whether there's a wish, asked for or not, that just one of the layouts would meet.
pub spec fn differ(berth: Berth, a: Layout, b: Layout) -> Bool {
  any wish: Wish {
    wish.want is not :avoids(_) and fulfills(a, berth, wish) != fulfills(b, berth, wish)
  }
}

pub fn are_distinct(brief: Brief, a: Layout, b: Layout) -> Bool {
  claim if result { differ(brief.berth, a, b) }

  for wish in telling_wishes(brief.rooms.size) {
    if wish.is_met(brief.berth, a) != wish.is_met(brief.berth, b) { return true }
  }

  false
}

// Every wish that could tell two sketches apart.
fn telling_wishes(room_count: Size) -> List<Wish> {
  claim every wish in result { wish.want is not :avoids(_) }

  var wishes = List<Wish>()
  for room in 0..room_count {
    wishes.push(Wish { room, want: :faces_water })
    wishes.push(Wish { room, want: :faces_dock })
    for other in 0..room { wishes.push(Wish { room, want: :adjoins(other) }) }
  }

  wishes
}

// The layouts that have been chosen so far, each kept as its verdicts on the telling wishes.
// `neglected` has the buyers' wishes that none of them meets.
pub type Precedents {
  berth: Berth,
  wishes: List<Wish>,
  neglected: List<Wish>,
  verdicts: List<List<Bool>> = [],
}

pub fn Precedents.new(brief: Brief) -> Precedents {
  Precedents {
    berth: brief.berth,
    wishes: telling_wishes(brief.rooms.size),
    neglected: brief.wishes,
  }
}

pub fn Precedents.add(edit self, layout: Layout) {
  @verdicts.push(@verdicts_on(layout))
  @neglected = @neglected.filter(wish => not wish.is_met(@berth, layout))
}

fn Precedents.verdicts_on(self, layout: Layout) -> List<Bool> {
  @wishes.map(wish => wish.is_met(@berth, layout))
}

// Missing a wish yet again costs this much more, so that the buyers get to see what they'd have to
// give up for it.
const neglect_cost = 2 * missed_wish_cost

// A repeat is a fault. A likeness costs less than a missed wish, so that variety isn't bought with
// the buyers' wishes.
pub fn Precedents.penalize(self, layout: Layout, edit appraisal: Appraisal) {
  if @verdicts.is_empty() { return }

  verdicts = @verdicts_on(layout)
  enough = 2 * layout.rects.size
  var fewest = enough
  for earlier in @verdicts { fewest = min(fewest, count_differences(earlier, verdicts)) }
  if fewest == 0 { appraisal.add_fault() }
  appraisal.cost += (missed_wish_cost - 10) * (enough - fewest) / enough
  appraisal.cost += neglect_cost * @neglected.count(wish => not wish.is_met(@berth, layout))
}

fn count_differences(a: [Bool], b: [Bool]) -> Int {
  require a.size == b.size

  var count = 0
  for at in 0..a.size { count += Int(a[at] != b[at]) }
  count
}
