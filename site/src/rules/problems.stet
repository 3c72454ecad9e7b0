// What stands between a plan and flying it.
import ./block { BlockId }
import ./drone { safe_clearance }
import ./plan { MarkerNumber, Plan }
import ./survey { Survey }
import ./trips { Homecoming }

// No waypoints download while there's one of these. Flights are numbered from 1.
pub type Danger =
  | too_low(BlockId, clearance: Int)
  | too_high(BlockId, meters: Int)
  | flights_too_high(numbers: List<Int>, meters: Int)
  | flights_too_long(numbers: List<Int>)

pub type Problem =
  | danger(Danger)
  | no_area
  | no_blocks
  | left_out(BlockId)
  | raised_returns(numbers: List<Int>, meters: Int)
  | dipping_returns(numbers: List<Int>)
  | too_few_photos(spots: Int)
  | split_squares(spots: Int)
  | markers_missed(List<MarkerNumber>)
  | too_few_batteries(needed: Int, owned: Int)

// Dangers to the drone come first. The page calls a plan ready when there's nothing here.
pub fn problems_of(plan: Plan, survey: Survey) -> List<Problem> {
  claim result.is_empty()
    == (not survey.area.is_empty()
      and not survey.layouts.is_empty()
      and survey.gaps.is_empty()
      and survey.is_under_ceiling(plan)
      and (every it in homecomings(plan, survey) { it == Homecoming {} })
      and survey.flights.size <= plan.drone.batteries
      and (every flight in survey.flights { flight.fits(plan.drone) })
      and (every it in survey.sightings { it.photo_count >= plan.required_photos })
      and (every it in survey.layouts { it.grid is not none and it.clearance >= safe_clearance }))

  // Each problem that's listed is real, and has the right block and figure.
  claim every problem in result { is_true(problem, plan, survey) }

  // No danger to the drone goes unsaid, whatever else is wrong.
  claim every it in survey.layouts {
    it.clearance >= safe_clearance or result.has(:danger(:too_low(it.block.id, it.clearance)))
  }

  claim every problem in ceiling_problems(plan, survey) { result.has(problem) }
  claim (every flight in survey.flights { flight.fits(plan.drone) })
    or (any problem in result { problem is :danger(:flights_too_long(_)) })

  block_problems(plan, survey)
    + ceiling_problems(plan, survey)
    + flight_problems(plan, survey)
    + return_problems(plan, survey)
    + coverage_problems(plan, survey)
}

// Those of the problems that are dangers, in the same order.
pub fn dangers_of(plan: Plan, survey: Survey) -> List<Danger> {
  claim result.is_empty()
    == ((every it in survey.layouts { it.clearance >= safe_clearance })
      and (every it in survey.flights { it.fits(plan.drone) })
      and survey.is_under_ceiling(plan))
  claim every danger in result { is_real(danger, plan, survey) }

  problems =
    block_problems(plan, survey) + ceiling_problems(plan, survey) + flight_problems(plan, survey)
  problems.filter_map(problem => if problem is :danger(danger) { some(danger) } else { none })
}

fn block_problems(plan: Plan, survey: Survey) -> List<Problem> {
  claim result.is_empty()
    == (every it in survey.layouts { it.grid is not none and it.clearance >= safe_clearance })
  claim every problem in result { is_true(problem, plan, survey) }
  claim every it in survey.layouts {
    it.clearance >= safe_clearance or result.has(:danger(:too_low(it.block.id, it.clearance)))
  }

  var problems = List<Problem>()
  for layout in survey.layouts {
    if layout.grid is none { problems.push(:left_out(layout.block.id)) }
    if layout.clearance < safe_clearance {
      problems.push(:danger(:too_low(layout.block.id, layout.clearance)))
    }
  }

  problems
}

fn ceiling_problems(plan: Plan, survey: Survey) -> List<Problem> {
  claim result.is_empty() == survey.is_under_ceiling(plan)
  claim every problem in result { is_true(problem, plan, survey) }

  // Each block and flight that's over the ceiling is named.
  claim every it in survey.layouts {
    if it.greatest_height is some(meters) and plan.forbids(meters) {
      result.has(:danger(:too_high(it.block.id, meters)))
    }
  }

  claim (every it in survey.flight_heights { not plan.forbids(it) })
    or any problem in result { problem is :danger(:flights_too_high(_, _)) }

  var problems = List<Problem>()
  for layout in survey.layouts {
    if layout.greatest_height is some(meters) and plan.forbids(meters) {
      problems.push(:danger(:too_high(layout.block.id, meters)))
    }
  }

  if survey.flight_heights.max() is some(meters) and plan.forbids(meters) {
    too_high = numbers_of(survey.flight_heights.map(it => plan.forbids(it)))
    problems.push(:danger(:flights_too_high(too_high, meters)))
  }

  problems
}

fn flight_problems(plan: Plan, survey: Survey) -> List<Problem> {
  spec all_fit = every flight in survey.flights { flight.fits(plan.drone) }
  claim result.is_empty() == (all_fit and survey.flights.size <= plan.drone.batteries)
  claim every problem in result { is_true(problem, plan, survey) }
  claim all_fit or (any problem in result { problem is :danger(:flights_too_long(_)) })

  var problems = List<Problem>()
  too_long = numbers_of(survey.flights.map(flight => not flight.fits(plan.drone)))
  if not too_long.is_empty() { problems.push(:danger(:flights_too_long(too_long))) }
  if survey.flights.size > plan.drone.batteries {
    problems.push(:too_few_batteries(survey.flights.size, plan.drone.batteries))
  }

  problems
}

// A flight that leaves the return height does so to stay safe, so these aren't dangers.
fn return_problems(plan: Plan, survey: Survey) -> List<Problem> {
  claim result.is_empty() == (every it in homecomings(plan, survey) { it == Homecoming {} })
  claim every problem in result { is_true(problem, plan, survey) }

  returns = homecomings(plan, survey)
  var problems = List<Problem>()
  raised = returns.map(it => it.raised_to)
  if raised.filter_map(it => it).max() is some(meters) {
    problems.push(:raised_returns(numbers_of(raised.map(it => it is not none)), meters))
  }

  dipping = numbers_of(returns.map(it => it.dips))
  if not dipping.is_empty() { problems.push(:dipping_returns(dipping)) }
  problems
}

fn homecomings(plan: Plan, survey: Survey) -> List<Homecoming> {
  conditions = plan.conditions()
  survey.flights.map(flight => Homecoming.of(flight.end(), conditions))
}

// Which of them are true, counting from 1.
fn numbers_of(answers: [Bool]) -> List<Int> {
  claim result.is_empty() == (every it in answers { not it })
  claim result.size == answers.count(it => it)
  claim every number in result { 1 <= number <= answers.size and answers[number - 1] }
  claim every index, it in answers {
    if it { result.has(index + 1) }
  }

  var numbers = List<Int>()
  for index, it in answers {
    if it { numbers.push(index + 1) }
  }

  numbers
}

// Without an area or a block, it's no use to list what's missed.
fn coverage_problems(plan: Plan, survey: Survey) -> List<Problem> {
  claim result.is_empty()
    == (not survey.area.is_empty()
      and not survey.layouts.is_empty()
      and survey.gaps.is_empty()
      and (every it in survey.sightings { it.photo_count >= plan.required_photos }))
  claim every problem in result { is_true(problem, plan, survey) }

  if survey.area.is_empty() { return [:no_area] }
  if survey.layouts.is_empty() { return [:no_blocks] }

  var problems = List<Problem>()
  split = survey.split_squares(plan).size
  if survey.gaps.size > split { problems.push(:too_few_photos(survey.gaps.size - split)) }
  if split > 0 { problems.push(:split_squares(split)) }
  missed = survey.sightings.filter(it => it.photo_count < plan.required_photos)
  if not missed.is_empty() {
    numbers = missed.map(it => it.marker.number).sorted()
    prove is_true(:markers_missed(numbers), plan, survey)
    problems.push(:markers_missed(numbers))
  }

  problems
}

spec fn is_true(problem: Problem, plan: Plan, survey: Survey) -> Bool {
  match problem {
    :danger(danger) => is_real(danger, plan, survey)
    :no_area => survey.area.is_empty()
    :no_blocks => survey.layouts.is_empty()
    :left_out(id) => any it in survey.layouts { it.block.id == id and it.grid is none }
    :raised_returns(numbers, meters) => {
      raised = homecomings(plan, survey).map(it => it.raised_to)
      numbers == numbers_of(raised.map(it => it is not none))
        and raised.has(meters)
        and every it in raised { (it else meters) <= meters }
    }
    :dipping_returns(numbers) =>
      numbers.size > 0 and numbers == numbers_of(homecomings(plan, survey).map(it => it.dips))
    :too_few_photos(spots) =>
      0 < spots and spots == survey.gaps.count(it => survey.counts[it] < plan.required_photos)
    :split_squares(spots) =>
      0 < spots and spots == survey.gaps.count(it => survey.counts[it] >= plan.required_photos)
    :markers_missed(numbers) => numbers.size > 0
      and is_permutation(
        numbers,
        survey.sightings
          .filter(it => it.photo_count < plan.required_photos)
          .map(it => it.marker.number),
      )
    :too_few_batteries(needed, owned) =>
      owned < needed and needed == survey.flights.size and owned == plan.drone.batteries
  }
}

spec fn is_real(danger: Danger, plan: Plan, survey: Survey) -> Bool {
  match danger {
    :too_low(id, clearance) => clearance < safe_clearance
      and any it in survey.layouts { it.block.id == id and it.clearance == clearance }
    :too_high(id, meters) => plan.forbids(meters)
      and any it in survey.layouts { it.block.id == id and it.greatest_height == meters }
    :flights_too_high(numbers, meters) => plan.forbids(meters)
      and survey.flight_heights.max() == meters
      and numbers == numbers_of(survey.flight_heights.map(it => plan.forbids(it)))
    :flights_too_long(numbers) => numbers.size > 0
      and numbers.size == survey.flights.count(flight => not flight.fits(plan.drone))
      and numbers == numbers_of(survey.flights.map(flight => not flight.fits(plan.drone)))
  }
}
