// Steers the search away from the sketches that it has already found.
import ./appraisal { Appraisal, missed_wish_cost }
import ./brief { Brief, Wish }
import ./layout { Layout }
import ./repeats { Original, differ }
import ./verdict { Verdict, are_opposed, judge }

// Every wish that could tell two sketches apart.
fn telling_wishes(room_count: Size) -> List<Wish> {
  var wishes = List<Wish>()
  for room in 0..room_count {
    wishes.push(Wish { room, want: :faces_water })
    wishes.push(Wish { room, want: :faces_dock })
    for other in 0..room { wishes.push(Wish { room, want: :adjoins(other) }) }
  }

  wishes
}

// The layouts that have been chosen so far, with their verdicts on the telling wishes. `neglected`
// has the buyers' wishes that none of them meets.
pub type Precedents {
  brief: Brief,
  wishes: List<Wish>,
  neglected: List<Wish>,
  originals: List<Original> = [],
  verdicts: List<List<Verdict>> = [],
}

pub fn Precedents.new(brief: Brief) -> Precedents {
  Precedents { brief, wishes: telling_wishes(brief.rooms.size), neglected: brief.wishes }
}

pub fn Precedents.add(edit self, layout: Layout) {
  require layout.rects.size == @brief.rooms.size
  claim @originals.map(original => original.layout)
    == (old @originals).map(original => original.layout) + [layout]

  @originals.push(Original(@brief, layout))
  @verdicts.push(@verdicts_on(layout))
  @neglected = @neglected.filter(wish => not wish.is_met(@brief.berth, layout))
}

fn Precedents.verdicts_on(self, layout: Layout) -> List<Verdict> {
  @wishes.map(wish => judge(layout, @brief.berth, wish))
}

// Missing a wish yet again costs this much more, so that the buyers get to see what they'd have to
// give up for it.
const neglect_cost = 2 * missed_wish_cost

// A repeat is a fault. A likeness costs less than a missed wish, so that variety isn't bought with
// the buyers' wishes.
pub fn Precedents.penalize(self, layout: Layout, edit appraisal: Appraisal) {
  require layout.rects.size == @brief.rooms.size
  claim appraisal.faults
    == old appraisal.faults
      + if every earlier in @originals { differ(@brief, earlier.layout, layout) } { 0 } else { 1 }

  if @originals.is_empty() { return }

  verdicts = @verdicts_on(layout)
  enough = 2 * layout.rects.size
  var fewest = enough
  for earlier in @verdicts { fewest = min(fewest, count_differences(earlier, verdicts)) }

  if @originals.any(earlier => earlier.is_repeated_by(@brief, layout)) { appraisal.add_fault() }
  appraisal.cost += (missed_wish_cost - 10) * (enough - fewest) / enough
  appraisal.cost += neglect_cost * @neglected.count(wish => not wish.is_met(@brief.berth, layout))
}

fn count_differences(a: [Verdict], b: [Verdict]) -> Int {
  require a.size == b.size

  var count = 0
  for at in 0..a.size { count += Int(are_opposed(a[at], b[at])) }
  count
}
