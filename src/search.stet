// Searches the ways of slicing the outline, by simulated annealing.
import parallel
import random { Rng }
import ./appraisal { Appraisal, Priority, appraise_rooms, penalize_stairs }
import ./brief { Brief }
import ./doors { Access }
import ./geometry { Rect }
import ./layout { Layout }
import ./repeats { are_distinct, differ, differ_is_mutual }
import ./sketch { Sketch }
import ./slicing { Slicing, outline_for }
import ./variety { Precedents }

// The same settings always give the same sketches, on any number of cores.
pub data Settings { count: Count = 4, seed: Int = 1, runs: Runs = 16, steps_per_room: Size = 2000 }

pub type Count = Int where it >= 1

pub const max_runs = 10_000
pub type Runs = Int where 1 <= it <= max_runs

// A round can fail by bad luck, so the search gives up only after this many in a row.
const patience = 3

// Returns up to `settings.count` sketches, with those that meet the most wishes first. If it finds
// none, it fails with the flaws of its last try.
pub fn find_sketches(brief: Brief, settings: Settings) -> List<Sketch> {
  claim if succeeds {
    1 <= result.size <= settings.count and are_all_distinct(brief, result) and is_best_first(result)
  }

  claim if succeeds {
    every sketch in result { sketch.brief == brief }
  }

  var sketches = List<Sketch>(), precedents = Precedents(brief)
  var seeds = random.new(settings.seed), failures = 0
  while sketches.size < settings.count and failures < patience {
    priority: Priority = if failures == 0 { :balanced } else { :faults_first }
    layout = best_layout(brief, precedents, settings, priority, seeds.next())
    failures += 1
    sketch = Sketch(brief, layout) catch rejection {
      if sketches.is_empty() and failures == patience { fail rejection }
      continue
    }

    if add_if_new(brief, sketch, edit sketches) {
      precedents.add(layout, sketch.doors)
      failures = 0
    }
  }

  sketches
}

// Puts a sketch after those that meet as many wishes, and returns false if it's a repeat.
fn add_if_new(brief: Brief, sketch: Sketch, edit sketches: List<Sketch>) -> Bool {
  proved require sketch.brief == brief, every earlier in sketches { earlier.brief == brief }
  proved require are_all_distinct(brief, sketches), is_best_first(sketches)
  claim are_all_distinct(brief, sketches) and is_best_first(sketches)

  // Only a repeat is turned down, and no earlier sketch is lost.
  claim result == every earlier in old sketches { differ(brief, earlier.layout, sketch.layout) }
  claim is_permutation(sketches, if result { old sketches + [sketch] } else { old sketches })

  if not sketches.all(earlier => are_distinct(brief, earlier.layout, sketch.layout)) {
    return false
  }

  prove every earlier in sketches { differ(brief, sketch.layout, earlier.layout) } by {
    differ_is_mutual(brief, earlier.layout, sketch.layout)
  }

  met = sketch.wishes_met()
  rank = sketches.find_where(earlier => earlier.wishes_met() < met) else sketches.size
  sketches.insert(rank, sketch)
  true
}

spec fn are_all_distinct(brief: Brief, sketches: [Sketch]) -> Bool {
  every i, a in sketches {
    every j, b in sketches {
      if i != j { differ(brief, a.layout, b.layout) }
    }
  }
}

spec fn is_best_first(sketches: [Sketch]) -> Bool {
  every i, a in sketches {
    every j, b in sketches {
      if i < j { a.wishes_met() >= b.wishes_met() }
    }
  }
}

data Candidate { layout: Layout, access: Access, appraisal: Appraisal }

// Any layout that can be offered comes before any that can't.
fn Candidate.rank(self) -> (Int, Int) { (@appraisal.faults, @appraisal.cost) }

fn best_layout(
  brief: Brief,
  precedents: Precedents,
  settings: Settings,
  priority: Priority,
  seed: u64,
) -> Layout {
  // Fewer layouts will do when the stairs need space, so those runs are a little longer.
  extra_rooms = if brief.stairs is none { 0 } else { brief.rooms.size / 5 }
  steps = settings.steps_per_room * (brief.rooms.size + extra_rooms)
  candidates = parallel.filled_by(settings.runs, run => {
    var rng = random.stream(seed, run)
    anneal(brief, precedents, steps, priority, edit rng)
  })

  (candidates.min_by(candidate => candidate.rank()) else panic("there's always a run")).layout
}

// A run's first and last temperatures, in units of cost. It begins by giving up wishes freely, and
// ends by tidying walls. With stairs, it spends more of its time in between, where the two floors
// are brought into line.
fn temperatures(brief: Brief) -> (F64, F64) {
  if brief.stairs is none { (120.0, 4.0) } else { (70.0, 8.0) }
}

fn anneal(
  brief: Brief,
  precedents: Precedents,
  steps: Size,
  priority: Priority,
  edit rng: Rng,
) -> Candidate {
  outline = outline_for(brief)
  (first_temperature, last_temperature) = temperatures(brief)
  var slicing = Slicing.random(brief, edit rng)
  var best = evaluate(brief, outline, slicing)
  best.finish_appraisal(brief, precedents)
  if slicing.is_fixed() { return best }

  var current = best.appraisal
  for step in 0..steps {
    var changed = copy slicing
    changed.mutate(edit rng)
    var candidate = evaluate(brief, outline, changed)
    cooling = (last_temperature / first_temperature).pow(F64(step) / F64(steps))
    (temperature, luck) = (first_temperature * cooling, rng.float())

    // The rest of its appraisal is slow, and could only add to its cost and faults.
    if priority == :balanced
        and not is_taken(current.rise_to(candidate.appraisal, priority), temperature, luck)
        and candidate.rank() >= best.rank() {
      continue
    }

    candidate.finish_appraisal(brief, precedents)
    if is_taken(current.rise_to(candidate.appraisal, priority), temperature, luck) {
      slicing = changed
      current = candidate.appraisal
    }

    if candidate.rank() < best.rank() { best = candidate }
  }

  best
}

// Whether a run moves on to a layout that's worse by `rise`. `luck` is a random number from 0 to 1.
fn is_taken(rise: Int, temperature: F64, luck: F64) -> Bool {
  luck < (-F64(rise) / temperature).exp()
}

fn evaluate(brief: Brief, outline: Rect, slicing: Slicing) -> Candidate {
  layout = slicing.lay_out(brief, outline)
  (rooms, access) = appraise_rooms(brief, layout)
  appraisal = Appraisal { ..rooms, cost: rooms.cost + slicing.distortion() / 5 }
  Candidate { layout, access, appraisal }
}

// Looks for a place for the stairs, and compares the layout with the earlier sketches.
fn Candidate.finish_appraisal(edit self, brief: Brief, precedents: Precedents) {
  proved require @access.is_free_in(brief, @layout.rects)

  flight = penalize_stairs(brief, @layout, edit @access, edit @appraisal)
  precedents.penalize(@layout, @access.doors, flight, edit @appraisal)
}
