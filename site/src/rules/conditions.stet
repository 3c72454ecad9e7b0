// Everything that a flight's route and its time depend on, apart from its passes.
import ./block { Pass }
import ./camera { Camera }
import ./drone { Ceiling, Drone }
import ./geometry { Altitude, Position }
import ./ground { Ground }

pub data Conditions {
  drone: Drone,
  camera: Camera,
  ground: Ground,
  launch: Position,
  ceiling: Ceiling? = none,
  return_altitude: Altitude? = none,
}

pub fn Conditions.pass_time(self, pass: Pass) -> Int {
  claim result * @drone.speed >= pass.start().point.distance(pass.end().point)
  claim result >= (pass.photos.size - 1) * @camera.seconds_per_photo
  claim @drone.has_time_to_climb(result, pass.path())

  @drone.pass_time(pass, @camera)
}
