// The path of a trip, which is from the launch point to a pass, between two passes, or home.
import ./drone { climbing, cruise_altitude, is_safe_path }
import ./geometry { Altitude, Position, joins }
import ./ground { Ground }

// The drone goes straight up or down, flies level and comes straight down.
pub fn level_path(
  from: Position,
  to: Position,
  ground: Ground,
  asked: Altitude?,
) -> List<Position> {
  spec cruise = cruise_altitude(from, to, ground, asked)
  claim joins(result, from, to) and is_safe_path(result, ground)
  claim climbing(result) == (cruise - from.altitude).abs() + (cruise - to.altitude).abs()
  claim never panics

  // Any leg that's straight up or down is called safe, so this keeps one from going into the
  // ground, or higher than the estimate allows for.
  claim every i in 1..result.size - 1 {
    result[i].altitude == cruise and (result[i].point == from.point or result[i].point == to.point)
  }

  altitude = cruise_altitude(from, to, ground, asked)
  var path: List<Position> = [from]
  if from.altitude != altitude { path.push(Position { ..from, altitude }) }
  if to.altitude != altitude { path.push(Position { ..to, altitude }) }
  path.push(to)
  prove climbing(path) == (altitude - from.altitude).abs() + (altitude - to.altitude).abs() by {
    unfold climbing(path) 4
  }

  path
}
