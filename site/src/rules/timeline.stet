// Where the drone is at each moment of a flight, for playing it back.
import ./conditions { Conditions }
import ./drone { Drone }
import ./flights { Flight }
import ./geometry { Point, Position }
import ./trips { Trip }

// The drone is at `point` so many seconds after taking off.
data Arrival { seconds: F64, point: Point }

// It has the launch, then each photograph and each corner of a dip, and then the landing. `shots`
// is when the photographs are taken.
pub type Timeline { arrivals: List<Arrival>, shots: List<F64> }

pub fn Timeline.of(flight: Flight, conditions: Conditions) -> Timeline {
  var seconds = 0, shots = List<F64>()
  var arrivals: List<Arrival> = [Arrival { seconds: 0.0, point: conditions.launch.point }]
  for index, pass in flight.passes {
    trip = flight.trip_to(index, conditions)
    arrivals.append(corners_of_dip(trip, seconds, conditions.drone))
    seconds += trip.seconds

    duration = conditions.pass_time(pass)
    photos = arrivals_on(pass.path(), seconds, duration, (from, to) => if pass.follows_ground {
      conditions.drone.leg_ticks(from, to, conditions.camera.seconds_per_photo)
    } else {
      1
    })

    shots.append(photos.map(it => it.seconds))
    arrivals.append(photos)
    seconds += duration
  }

  arrivals.append(corners_of_dip(flight.trip_home(conditions), seconds, conditions.drone))
  arrivals.push(Arrival { seconds: F64(seconds + flight.homeward), point: conditions.launch.point })
  Timeline { arrivals, shots }
}

fn corners_of_dip(trip: Trip, start: Int, drone: Drone) -> List<Arrival> {
  if trip.course != :dipping { return [] }
  arrivals = arrivals_on(trip.path, start, trip.seconds, (from, to) => drone.leg_ticks(from, to, 0))
  arrivals[1..arrivals.size - 1]
}

// A path is begun at `start` seconds, and its duration is shared among its legs by their weights.
fn arrivals_on(
  path: [Position],
  start: Int,
  duration: Int,
  weight: fn(Position, Position) -> Int,
) -> List<Arrival> {
  var totals: List<Int> = [0]
  for i in 1..path.size { totals.push(totals[i - 1] + weight(path[i - 1], path[i])) }
  List.filled_by(path.size, i => Arrival {
    seconds: F64(start) + F64(duration) * F64(totals[i]) / F64(totals[path.size - 1]),
    point: path[i].point,
  })
}

pub fn Timeline.photos_taken(self, seconds: F64) -> Int {
  @shots.partition_point(shot => shot <= seconds)
}

// On a level trip, time that's spent climbing is spread over the whole of it.
pub fn Timeline.place_at(self, seconds: F64) -> (F64, F64) {
  passed = @arrivals[1..@arrivals.size - 1].partition_point(arrival => arrival.seconds <= seconds)
  (from, to) = (@arrivals[passed], @arrivals[passed + 1])
  share = min((seconds - from.seconds) / (to.seconds - from.seconds), 1.0)
  (
    F64(from.point.x) + F64(to.point.x - from.point.x) * share,
    F64(from.point.y) + F64(to.point.y - from.point.y) * share,
  )
}
