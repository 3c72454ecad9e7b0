// A camera that points straight down, and what its photographs take in.
import ./geometry { Point, Position, decimeters_per_meter }
import ./ground { Ground, fineness }
import ./sight { is_ever_buried, is_hidden }
import ./surface { Place }

pub type Millimeters = Decimal(2)
pub type Measurement = Millimeters where 1 <= it <= 100, "Enter 1 to 100 mm."
pub type Pixels = Int where 500 <= it <= 20_000, "Enter 500 to 20000 pixels."
pub type Interval = Int where 1 <= it <= 30, "Enter 1 to 30 seconds."

// The sensor's width lies across the direction of flight, and its height lies along it.
pub data Camera {
  sensor_width: Measurement,
  sensor_height: Measurement,
  focal_length: Measurement,
  image_width: Pixels,
  seconds_per_photo: Interval,
}

pub table Heading | label: Str {
  east_west       | "East–west"
  north_south     | "North–south"
}

pub data Photo { position: Position, heading: Heading }

// The sides of the sensor that lie from west to east and from north to south.
pub fn Camera.sides(self, heading: Heading) -> (Measurement, Measurement) {
  match heading {
    :east_west => (@sensor_height, @sensor_width)
    :north_south => (@sensor_width, @sensor_height)
  }
}

// How far a photograph reaches from its center, in whole meters, toward the two edges that are
// `side` apart on the sensor, on ground that's `drop` decimeters below the camera.
pub fn Camera.reach(self, side: Measurement, drop: Size) -> Int {
  require drop <= 10_000
  claim 0 <= result <= 50_000

  drop * side.units / (2 * decimeters_per_meter * @focal_length.units)
}

// Whether a place falls inside a photograph's frame. The higher the place, the smaller the frame.
pub fn Camera.frames(self, photo: Photo, target: Position) -> Bool {
  @frames_below(photo, target.point, photo.position.altitude - target.altitude, 1)
}

// The same for a point on the ground, whose height needn't be a whole number of decimeters.
fn Camera.frames_ground(self, photo: Photo, target: Point, ground: Ground) -> Bool {
  drop = photo.position.altitude * fineness - ground.fine_height_at(target)
  @frames_below(photo, target, drop, fineness)
}

// The target is `drop / parts` decimeters below the camera.
fn Camera.frames_below(self, photo: Photo, target: Point, drop: Int, parts: Int) -> Bool {
  (east_side, south_side) = @sides(photo.heading)
  east = (target.x - photo.position.point.x).abs()
  south = (target.y - photo.position.point.y).abs()

  // By similar triangles, a place lands on the sensor at its offset × focal length ÷ drop from the
  // middle. Multiplying out keeps the comparison exact.
  scale = 2 * decimeters_per_meter * parts * @focal_length.units
  drop > 0 and east * scale <= east_side.units * drop and south * scale <= south_side.units * drop
}

// Whether the ground at any place at all is inside a photograph's frame, at its own height.
pub spec fn Camera.frames_place(self, photo: Photo, place: Place, ground: Ground) -> Bool {
  (east_side, south_side) = @sides(photo.heading)
  east = (place.x - photo.position.point.x * place.scale).abs()
  south = (place.y - photo.position.point.y * place.scale).abs()
  drop = photo.position.altitude * place.side() * place.side() - surface.height(ground, place)
  scale = 2 * decimeters_per_meter * fineness * place.scale * @focal_length.units
  drop > 0 and east * scale <= east_side.units * drop and south * scale <= south_side.units * drop
}

// A point on the ground appears in a photograph if it's in the frame at its own height, with
// nothing rounded, and no hill is in the way.
pub spec fn appears_in(photo: Photo, target: Point, camera: Camera, ground: Ground) -> Bool {
  camera.frames_ground(photo, target, ground) and not is_ever_buried(ground, target, photo.position)
}

pub fn Camera.shows(self, photo: Photo, target: Point, ground: Ground) -> Bool {
  claim result == appears_in(photo, target, self, ground)

  @frames_ground(photo, target, ground) and not is_hidden(ground, target, photo.position)
}

// The meters of level ground that one side of the sensor takes in, from `meters_up` above it.
pub fn Camera.span(self, side: Measurement, meters_up: Int) -> Int {
  meters_up * side.units / @focal_length.units
}

// The width of ground that one pixel takes in, in centimeters, from `drop` decimeters above it.
pub fn Camera.centimeters_per_pixel(self, drop: Int) -> F64 {
  F64(drop * 10 * @sensor_width.units) / F64(@focal_length.units * @image_width)
}

// Raising the ground never brings a place into a frame, so a hill can only shrink a footprint.
pub proof fn hills_shrink_footprints(camera: Camera, photo: Photo, low: Position, high: Position) {
  require low.point == high.point and low.altitude <= high.altitude
  claim if camera.frames(photo, high) { camera.frames(photo, low) }
}

// A frame holds exactly the lower places that are within its reach each way.
pub proof fn frames_what_it_reaches(camera: Camera, photo: Photo, target: Position) {
  spec drop = photo.position.altitude - target.altitude
  spec sides = camera.sides(photo.heading)
  claim camera.frames(photo, target)
    == (drop > 0
      and (target.point.x - photo.position.point.x).abs() <= camera.reach(sides.0, drop)
      and (target.point.y - photo.position.point.y).abs() <= camera.reach(sides.1, drop))
}
