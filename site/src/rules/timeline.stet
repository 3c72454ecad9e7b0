// Where the drone is at each moment of a flight, for playing it back.
import ./flights { Conditions, Flight }
import ./geometry { Point, Position }

// The drone is at `point` so many seconds after taking off.
data Arrival { seconds: F64, point: Point }

// It has the launch, then each photograph and each corner of a dip, and then the landing. `shots`
// is when the photographs are taken.
pub type Timeline { arrivals: List<Arrival>, shots: List<F64> }

pub fn Timeline.of(flight: Flight, conditions: Conditions) -> Timeline {
  var seconds = 0, position = conditions.launch, shots = List<F64>()
  var arrivals: List<Arrival> = [Arrival { seconds: 0.0, point: position.point }]
  for done, pass in flight.passes {
    trip = if done == 0 {
      flight.outward
    } else {
      conditions.hop_time(flight.passes[done - 1], pass)
    }

    arrivals.append(corners_of_dip(position, pass.start(), seconds, trip, conditions))
    seconds += trip

    duration = conditions.pass_time(pass)
    photos = arrivals_on(pass.path(), seconds, duration, (from, to) => if pass.follows_ground {
      conditions.drone.leg_ticks(from, to, conditions.camera.seconds_per_photo)
    } else {
      1
    })

    shots.append(photos.map(it => it.seconds))
    arrivals.append(photos)
    (seconds, position) = (seconds + duration, pass.end())
  }

  arrivals.append(corners_of_dip(position, conditions.launch, seconds, flight.homeward, conditions))
  arrivals.push(Arrival { seconds: F64(seconds + flight.homeward), point: conditions.launch.point })
  Timeline { arrivals, shots }
}

fn corners_of_dip(
  from: Position,
  to: Position,
  start: Int,
  duration: Int,
  conditions: Conditions,
) -> List<Arrival> {
  path = conditions.dip(from, to) else return []
  arrivals_on(path, start, duration, (a, b) => conditions.drone.leg_ticks(a, b, 0))[1
    ..path.size - 1]
}

// A path is begun at `start` seconds, and its duration is shared among its legs by their weights.
fn arrivals_on(
  path: [Position],
  start: Int,
  duration: Int,
  weight: fn(Position, Position) -> Int,
) -> List<Arrival> {
  var totals: List<Int> = [0]
  for i in 1..path.size { totals.push(totals[i - 1] + weight(path[i - 1], path[i])) }
  List.filled_by(path.size, i => Arrival {
    seconds: F64(start) + F64(duration) * F64(totals[i]) / F64(totals[path.size - 1]),
    point: path[i].point,
  })
}

pub fn Timeline.photos_taken(self, seconds: F64) -> Int {
  @shots.partition_point(shot => shot <= seconds)
}

// On a level trip, time that's spent climbing is spread over the whole of it.
pub fn Timeline.place_at(self, seconds: F64) -> (F64, F64) {
  passed = @arrivals[1..@arrivals.size - 1].partition_point(arrival => arrival.seconds <= seconds)
  (from, to) = (@arrivals[passed], @arrivals[passed + 1])
  share = min((seconds - from.seconds) / (to.seconds - from.seconds), 1.0)
  (
    F64(from.point.x) + F64(to.point.x - from.point.x) * share,
    F64(from.point.y) + F64(to.point.y - from.point.y) * share,
  )
}
