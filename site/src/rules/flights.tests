import ./camera { Camera, Photo }
import ./drone { Reserve }
import ./fixtures { place, plain_camera, plain_drone }
import ./ground { Ground }

fn flat_conditions() -> Conditions {
  Conditions {
    drone: plain_drone,
    camera: plain_camera,
    ground: Ground.flat(0),
    launch: place(0, 0, 0),
  }
}

// A pass from north to south or back, 100 m up, with a photograph at each end.
fn pass_at(x: Int, from_y: Int, to_y: Int) -> Pass {
  photos = [from_y, to_y].map(y => Photo { position: place(x, y, 100), heading: :north_south })
  Pass { block: 0, number: x, photos }
}

fn times(flight: Flight) -> (Int, Int, Int) { (flight.outward, flight.surveying, flight.homeward) }

test "an estimate has the climb, the way there, the passes, the hops and the way home" {
  flights = split_into_flights([pass_at(300, 400, 0), pass_at(600, 0, 800)], flat_conditions())
  expect flights.map(times) == [(20 + 50 + 5, 40 + (30 + 5) + 80, 100 + 20 + 5)]
}

test "a pass that would fit but for the way home starts a new flight" {
  passes = [pass_at(300, 400, 0), pass_at(600, 0, 800)]
  lasting = Drone { ..plain_drone, battery_minutes: 6, reserve: 1 }
  expect split_into_flights(passes, Conditions { ..flat_conditions(), drone: lasting }).size == 1

  // That flight takes 355 seconds, and this allows 352.
  careful = Drone { ..lasting, reserve: 2 }
  flights = split_into_flights(passes, Conditions { ..flat_conditions(), drone: careful })
  expect flights.map(times) == [(75, 40, 55), (85, 80, 125)]
}

test "the way there and the way home climb over a hill" {
  ground = Ground.shaped(point => if point.x == 100 { 1700 } else { 0 })
  flights = split_into_flights([pass_at(300, 400, 0)], Conditions { ..flat_conditions(), ground })

  // Each way cruises at 200 m, so it goes 300 m up and down.
  expect flights.map(times) == [(60 + 50 + 5, 40, 30 + 60 + 5)]
}

test "a pass that no battery can manage is kept, in a flight that doesn't fit" {
  drone = Drone { ..plain_drone, battery_minutes: 5 }
  passes = [pass_at(0, 0, 100), pass_at(1600, 0, 100), pass_at(10, 100, 0)]
  flights = split_into_flights(passes, Conditions { ..flat_conditions(), drone })
  expect flights.map(flight => flight.fits(drone)) == [true, false, true]
}

test "a slow camera holds the drone back" {
  slow = Camera { ..plain_camera, seconds_per_photo: 30 }
  expect plain_drone.pass_time(pass_at(0, 0, 100), slow) == 30
  expect plain_drone.pass_time(pass_at(0, 0, 100), plain_camera) == 10
}

test "a slow camera holds the drone back between passes too" {
  conditions = Conditions {
    ..flat_conditions(),
    camera: Camera { ..plain_camera, seconds_per_photo: 30 },
  }

  // The hop is only 30 m, or 8 seconds, but four photographs can't be taken in less than 90.
  flights = split_into_flights([pass_at(300, 400, 440), pass_at(330, 440, 400)], conditions)
  expect flights.map(flight => flight.surveying) == [90]
}

test "there are no flights without passes" {
  expect split_into_flights([], flat_conditions()).is_empty()
}

// This times every run afresh, and tries the longest first.
fn model_runs(passes: [Pass], conditions: Conditions) -> List<(Int, Int)> {
  var runs = List<(Int, Int)>(), first = 0
  while first < passes.size {
    for end in reverse first + 1..passes.size + 1 {
      var seconds = Trip.between(conditions.launch, passes[first].start(), conditions).seconds
        + Trip.home(passes[end - 1].end(), conditions).seconds
      for at in first..end { seconds += conditions.pass_time(passes[at]) }
      for at in first + 1..end {
        seconds += Trip.hop(passes[at - 1], passes[at], conditions).seconds
      }

      if seconds <= conditions.drone.usable_seconds() or end == first + 1 {
        runs.push((end - first, seconds))
        first = end
        break
      }
    }
  }

  runs
}

// Each pass is short, and has a tall peak on its way home or doesn't.
type Peaks = List<Bool> where it.size <= 8
type Allowance = Int where 2 <= it <= 12

test "each flight takes the longest run that fits, whichever passes are slow to come home from" (
  peaks: Peaks,
  battery_minutes: Allowance,
  reserve: Reserve,
) {
  // A peak is halfway between the launch point and the end of its pass.
  ground = Ground.shaped(point => {
    has_peak = point.x == 400 and point.y % 60 == 0 and peaks.get(point.y / 60) == true
    if has_peak { 3000 } else { 0 }
  })

  passes = List.filled_by(peaks.size, i => pass_at(800, 120 * i + 100, 120 * i))
  drone = Drone { ..plain_drone, speed: 20, vertical_speed: 2, battery_minutes, reserve }
  conditions = Conditions { ..flat_conditions(), ground, drone }
  flights = split_into_flights(passes, conditions)
  expect flights.map(it => (Int(it.passes.size), it.seconds())) == model_runs(passes, conditions)
}
