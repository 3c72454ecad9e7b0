// Where the drone is at each moment of a flight, for playing it back.
import ./flights { Conditions, Flight }
import ./geometry { Point, Position }

// The drone is at `point` so many seconds after taking off.
data Arrival { seconds: F64, point: Point }

// It has the launch, then each photograph, and then the landing.
pub type Timeline { arrivals: List<Arrival> }

pub fn Timeline.of(flight: Flight, conditions: Conditions) -> Timeline {
  var seconds = flight.outward
  var arrivals: List<Arrival> = [Arrival { seconds: 0.0, point: conditions.launch.point }]
  for done, pass in flight.passes {
    if done > 0 {
      seconds += conditions.hop_time(flight.passes[done - 1], pass)
    }

    duration = conditions.pass_time(pass)
    arrivals.append(arrivals_on(pass.path(), seconds, duration, (from, to) => if pass.follows_ground {
      conditions.drone.leg_ticks(from, to, conditions.camera.seconds_per_photo)
    } else {
      1
    }))

    seconds += duration
  }

  arrivals.push(Arrival { seconds: F64(seconds + flight.homeward), point: conditions.launch.point })
  Timeline { arrivals }
}

// A path is begun at `start` seconds, and its duration is shared among its legs by their weights.
fn arrivals_on(path: [Position], start: Int, duration: Int, weight: fn(Position, Position) -> Int) -> List<Arrival> {
  var totals: List<Int> = [0]
  for i in 1..path.size { totals.push(totals[i - 1] + weight(path[i - 1], path[i])) }
  List.filled_by(path.size, i => Arrival {
    seconds: F64(start) + F64(duration) * F64(totals[i]) / F64(totals[path.size - 1]),
    point: path[i].point,
  })
}

pub fn Timeline.photos_taken(self, seconds: F64) -> Int {
  @arrivals[1..@arrivals.size - 1].partition_point(arrival => arrival.seconds <= seconds)
}

// Time that's spent climbing is spread over the whole of that trip.
pub fn Timeline.place_at(self, seconds: F64) -> (F64, F64) {
  taken = @photos_taken(seconds)
  (from, to) = (@arrivals[taken], @arrivals[taken + 1])
  share = min((seconds - from.seconds) / (to.seconds - from.seconds), 1.0)
  (
    F64(from.point.x) + F64(to.point.x - from.point.x) * share,
    F64(from.point.y) + F64(to.point.y - from.point.y) * share,
  )
}
