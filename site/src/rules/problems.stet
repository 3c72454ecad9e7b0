// What stands between a plan and flying it.
import ./block { BlockId }
import ./drone { safe_clearance }
import ./plan { MarkerNumber, Plan }
import ./survey { Survey }

pub type Problem =
  | no_area
  | no_blocks
  | left_out(BlockId)
  | too_low(BlockId, clearance: Int)
  | gaps(spots: Int)
  | markers_missed(List<MarkerNumber>)
  | flights_too_long(count: Int)
  | too_few_batteries(needed: Int)

// Dangers to the drone come first. The page calls a plan ready when there's nothing here.
pub fn problems_of(plan: Plan, survey: Survey) -> List<Problem> {
  claim result.is_empty()
    == (not survey.area.is_empty()
      and not survey.layouts.is_empty()
      and survey.gaps.is_empty()
      and survey.flights.size <= plan.drone.batteries
      and (every flight in survey.flights { flight.fits(plan.drone) })
      and (every it in survey.sightings { it.photo_count >= plan.required_photos })
      and (every it in survey.layouts { it.grid is not none and it.clearance() >= safe_clearance }))

  if survey.area.is_empty() { return [:no_area] }
  if survey.layouts.is_empty() { return [:no_blocks] }

  var problems = List<Problem>()
  for layout in survey.layouts {
    if layout.grid is none { problems.push(:left_out(layout.block.id)) }
    if layout.clearance() < safe_clearance {
      problems.push(:too_low(layout.block.id, layout.clearance()))
    }
  }

  too_long = survey.flights.count(flight => not flight.fits(plan.drone))
  if too_long > 0 { problems.push(:flights_too_long(too_long)) }
  if survey.flights.size > plan.drone.batteries {
    problems.push(:too_few_batteries(survey.flights.size))
  }

  if not survey.gaps.is_empty() { problems.push(:gaps(survey.gaps.size)) }
  missed = survey.sightings.filter(it => it.photo_count < plan.required_photos)
  if not missed.is_empty() {
    problems.push(:markers_missed(missed.map(it => it.marker.number).sorted()))
  }

  problems
}
