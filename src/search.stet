// Searches the ways of slicing the outline, by simulated annealing.
import parallel
import random { Rng }
import ./appraisal { Appraisal, appraise }
import ./brief { Brief }
import ./layout { Layout }
import ./sketch { Sketch }
import ./slicing { Slicing, outline_for }

// The same plan always gives the same sketches, on any number of cores.
pub data Plan { seed: Int = 1, runs: RunCount = 16, steps_per_room: Size = 2000 }

pub type RunCount = Int where it >= 1

// Returns the best sketch that it finds, or fails with the flaws of the nearest miss.
pub fn find_sketch(brief: Brief, plan: Plan) -> Sketch { Sketch(brief, best_layout(brief, plan)) }

data Candidate { layout: Layout, appraisal: Appraisal }

// Any layout that can be offered comes before any that can't.
fn Candidate.rank(self) -> (Int, Int) { (@appraisal.faults, @appraisal.cost) }

fn best_layout(brief: Brief, plan: Plan) -> Layout {
  steps = plan.steps_per_room * brief.rooms.size
  candidates =
    parallel.filled_by(plan.runs, run => { anneal(brief, steps, random.stream(plan.seed, run)) })

  (candidates.min_by(candidate => candidate.rank()) else panic("there's always a run")).layout
}

// These are in units of cost. A run begins by giving up wishes freely, and ends by tidying walls.
const first_temperature = 120.0
const last_temperature = 4.0

fn anneal(brief: Brief, steps: Size, take rng: Rng) -> Candidate {
  var slicing = Slicing.random(brief.rooms.size, edit rng)
  var best = evaluate(brief, slicing)
  var cost = best.appraisal.cost
  for step in 0..steps {
    var changed = copy slicing
    changed.mutate(edit rng)
    candidate = evaluate(brief, changed)
    cooling = (last_temperature / first_temperature).pow(F64(step) / F64(steps))
    rise = F64(candidate.appraisal.cost - cost)
    if rng.float() < (-rise / (first_temperature * cooling)).exp() {
      slicing = changed
      cost = candidate.appraisal.cost
    }

    if candidate.rank() < best.rank() { best = candidate }
  }

  best
}

fn evaluate(brief: Brief, slicing: Slicing) -> Candidate {
  layout = slicing.lay_out(brief, outline_for(brief))
  var appraisal = appraise(brief, layout)
  appraisal.cost += slicing.distortion() / 5
  Candidate { layout, appraisal }
}
