// How far above the ground the drone is on a leg, which is a straight line that may slope.
import ./geometry { Position }
import ./ground { Ground, box_of, steps_between, stretch_of }
import ./surface { is_leg_clear }

// The least decimeters between a leg and any ground within 20 m sideways. It errs on the safe side.
pub fn leg_clearance(from: Position, to: Position, ground: Ground) -> Int {
  claim is_leg_clear(ground, from, to, result)

  steps = steps_between(from.point, to.point)
  var least: Int = from.altitude
  for step in 0..steps {
    (northwest, southeast) = box_of(from.point, to.point, step, steps)
    (lowest, _) = stretch_of(from.altitude, to.altitude, step, steps)
    least = min(least, lowest - ground.highest_around(northwest, southeast))
  }

  least
}
