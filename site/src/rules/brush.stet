// Sketching the ground's heights with a soft, round brush.
import ./geometry { Point, decimeters_per_meter }
import ./ground { Ground, Height, Spot, max_height, point_of, spot_count }

pub table Effect | label: Str {
  raise          | "Raise"
  lower          | "Lower"
  smooth         | "Smooth"
  level          | "Set height"
}

pub type Radius = Int where 30 <= it <= 400
pub type Level = Int where 0 <= it <= 300, "Enter 0 to 300 meters."

// `level` is the height in meters that the effect of that name paints.
pub data Brush { effect: Effect = :raise, radius: Radius = 140, level: Level = 40 }

const full_weight = 1000
const rise_per_dab = 4 * decimeters_per_meter

pub fn Brush.dab(self, ground: Ground, center: Point) -> Ground {
  Ground(List.filled_by(spot_count, spot => @dabbed_height(ground, center, spot)))
}

fn Brush.dabbed_height(self, ground: Ground, center: Point, spot: Spot) -> Height {
  // The brush leaves alone whatever is outside its ring.
  claim if center.squared_distance(point_of(spot)) >= @radius * @radius {
    result == ground.heights[spot]
  }

  height = ground.heights[spot]
  inside = @radius * @radius - center.squared_distance(point_of(spot))
  if inside <= 0 { return height }
  share = inside * full_weight / (@radius * @radius)
  weight = share * share / full_weight
  change = match @effect {
    :raise => rise_per_dab * weight
    :lower => -rise_per_dab * weight
    :smooth => (height_around(ground, point_of(spot), @radius / 4) - height) * weight
    // The middle of the brush paints exactly the chosen height, and its rim blends in.
    :level => (@level * decimeters_per_meter - height) * min(2 * weight, full_weight)
  }

  (height + change / full_weight).clamp(0, max_height)
}

fn height_around(ground: Ground, point: Point, distance: Int) -> Int {
  steps = [(0, 0), (distance, 0), (-distance, 0), (0, distance), (0, -distance)]
  steps.sum(((east, south)) => Int(ground.height_at(point.moved(east, south)))) / steps.size
}

// Where to dab between the last dab and the pointer. They're evenly spaced, so that a quick stroke
// leaves a ridge and not a row of bumps.
pub fn Brush.dabs_toward(self, last: Point, pointer: Point) -> List<Point> {
  (length, spacing) = (last.distance(pointer), @radius / 4)
  List.filled_by(length / spacing, dab => {
    along = (dab + 1) * spacing
    last.moved((pointer.x - last.x) * along / length, (pointer.y - last.y) * along / length)
  })
}

const middle = Point { x: 800, y: 500 }

fn heights_eastward(ground: Ground) -> List<Int> {
  [0, 50, 100].map(east => Int(ground.height_at(middle.moved(east, 0))))
}

test "a dab is strongest in the middle, and fades to nothing at its rim" {
  brush = Brush { radius: 100 }
  expect heights_eastward(brush.dab(Ground.flat(100), middle)) == [140, 122, 100]
  expect heights_eastward(Brush { ..brush, effect: :lower }.dab(Ground.flat(100), middle))
    == [60, 78, 100]
  expect heights_eastward(Brush { ..brush, effect: :level }.dab(Ground.flat(100), middle))
    == [400, 400, 100]
}

test "the ground stops at the top and the bottom of its range" {
  expect Brush {}.dab(Ground.flat(max_height), middle) == Ground.flat(max_height)
  expect Brush { effect: :lower }.dab(Ground.flat(0), middle) == Ground.flat(0)
}

test "smoothing wears down a spike" {
  spike = Ground.shaped(point => if point == middle { 500 } else { 0 })
  expect Brush { effect: :smooth }.dab(spike, middle).height_at(middle) == 100
}

test "a stroke is dabbed every quarter of a radius" {
  dabs = Brush { radius: 100 }.dabs_toward(middle, middle.moved(60, 0))
  expect dabs == [middle.moved(25, 0), middle.moved(50, 0)]
  expect Brush {}.dabs_toward(middle, middle).is_empty()
}
