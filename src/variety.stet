// Steers the search away from the sketches that it has already found.
import ./appraisal { Appraisal, missed_wish_cost }
import ./brief { Brief, Wish }
import ./census {
  Census, Question, agree, are_questions_for, count_differences, is_census_of, questions,
  repeats_agree,
}
import ./closeness { Survey }
import ./doors { Door }
import ./flight { Flight }
import ./layout { Layout }
import ./repeats { Original, differ, is_survey_for }
import ./wished_doors { is_met, will_be_met }

data Precedent { original: Original, census: Census }

spec fn Precedent.layout(self) -> Layout { @original.survey.layout }

// The layouts that have been chosen so far. `neglected` has the buyers' wishes that none of them
// meets.
pub type Precedents {
  brief: Brief,
  questions: List<Question>,
  neglected: List<Wish>,
  chosen: List<Precedent> = [],
}
  claim are_questions_for(@brief, @questions)
  claim every earlier in @chosen {
    is_survey_for(@brief, earlier.original.survey)
      and is_census_of(earlier.layout(), @brief.berth, @questions, earlier.census)
  }

pub fn Precedents.new(brief: Brief) -> Precedents {
  Precedents { brief, questions: questions(brief), neglected: brief.wishes }
}

pub fn Precedents.add(edit self, layout: Layout, doors: [Door]) {
  require layout.rects.size == @brief.rooms.size
  claim @layouts() == (old self).layouts() + [layout]

  census = Census(@questions, @brief.berth, layout)
  @chosen.push(Precedent { original: Original(@brief, layout), census })
  @neglected = @neglected.filter(wish => not is_met(wish, @brief.berth, layout, doors))
}

spec fn Precedents.layouts(self) -> [Layout] { @chosen.map(earlier => earlier.layout()) }

// Missing a wish yet again costs this much more, so that the buyers get to see what they'd have to
// give up for it.
const neglect_cost = 2 * missed_wish_cost

// A repeat is a fault. A likeness costs less than a missed wish, so that variety isn't bought with
// the buyers' wishes.
pub fn Precedents.penalize(
  self,
  layout: Layout,
  doors: [Door],
  flight: Flight?,
  edit appraisal: Appraisal,
) {
  require layout.rects.size == @brief.rooms.size
  claim appraisal.faults
    == old appraisal.faults
      + if every earlier in @layouts() { differ(@brief, earlier, layout) } { 0 } else { 1 }

  // The search relies on this, to skip layouts that are already too costly.
  claim appraisal.cost >= old appraisal.cost

  if @chosen.is_empty() { return }

  census = Census(@questions, @brief.berth, layout)
  enough = 2 * layout.rects.size
  prove every earlier in @chosen {
    differ(@brief, earlier.layout(), layout) or agree(earlier.census, census)
  } by {
    repeats_agree(@brief, @questions, earlier.layout(), layout, earlier.census, census)
  }

  var fewest = enough
  for at, earlier in @chosen {
    invariant fewest >= 0
      and (fewest == 0) == any done in 0..at { agree(@chosen[done].census, census) }

    fewest = min(fewest, count_differences(earlier.census, census))
  }

  if fewest == 0 and @is_repeat(layout, census) { appraisal.add_fault() }
  appraisal.cost += (missed_wish_cost - 10) * (enough - fewest) / enough
  appraisal.cost += neglect_cost
    * @neglected.count(wish => not will_be_met(wish, @brief, layout, doors, flight))
}

// Only a precedent whose census agrees has to be searched for a trade of names.
fn Precedents.is_repeat(self, layout: Layout, census: Census) -> Bool {
  proved require layout.rects.size == @brief.rooms.size
  claim result == any earlier in @chosen {
    agree(earlier.census, census) and not differ(@brief, earlier.layout(), layout)
  }

  survey = Survey(@brief.berth, layout)
  @chosen.any(earlier => {
    count_differences(earlier.census, census) == 0
      and earlier.original.is_repeated_by(@brief, survey)
  })
}
