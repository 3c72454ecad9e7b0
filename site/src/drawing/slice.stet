// A cut through the site, seen from the side. Its x is meters along the cut, and its y is minus the
// altitude, since SVG counts downward.
import ../rules/camera { Camera, Heading, Photo }
import ../rules/geometry { Point, site_depth, site_width }
import ../rules/ground { Ground, spot_nearest, spot_spacing }
import ../rules/layout { Layout }

pub data Slice { through: Point, heading: Heading }

pub fn Slice.length(self) -> Int {
  if @heading == :east_west { site_width } else { site_depth }
}

pub fn Slice.along(self, point: Point) -> Int {
  if @heading == :east_west { point.x } else { point.y }
}

fn Slice.distance_to(self, point: Point) -> Int {
  if @heading == :east_west { (point.y - @through.y).abs() } else { (point.x - @through.x).abs() }
}

pub fn Slice.point_at(self, along: Int) -> Point {
  if @heading == :east_west {
    Point { ..@through, x: along }
  } else {
    Point { ..@through, y: along }
  }
}

pub fn Slice.profile(self, ground: Ground) -> Text {
  var path = "M0 1000"
  for along in 0..=@length() by spot_spacing {
    path.add("L{along} {-ground.height_at(@point_at(along))}")
  }

  path + "V1000Z"
}

// The stretches of the ground's surface that are in gaps.
pub fn Slice.gaps(self, ground: Ground, gaps: [Int]) -> Text {
  var path = ""
  half = spot_spacing / 2
  for along in 0..=@length() by spot_spacing {
    if not gaps.has(spot_nearest(@point_at(along))) { continue }
    ends = [max(along - half, 0), min(along + half, @length())]
    path.add("M" + ends.map(end => "{end} {-ground.height_at(@point_at(end))}").join("L"))
  }

  path
}

// The block's row of photographs that's nearest to the cut, if the cut goes through the block.
pub fn Slice.nearest_row(self, layout: Layout) -> List<Photo> {
  outline = layout.block.outline
  if not outline.is_near(@point_at(@along(outline.point_at(:northwest))), 0) { return [] }
  photos = layout.passes.flat_map(pass => pass.photos)
  nearest = photos.min_by(photo => @distance_to(photo.position.point)) else return []
  row = Slice { ..self, through: nearest.position.point }
  photos.filter(photo => row.distance_to(photo.position.point) == 0)
}

// What a camera takes in, down to the lowest ground. The land is drawn over it.
pub fn Slice.cone(self, photo: Photo, camera: Camera) -> Text {
  (east_side, south_side) = camera.sides(photo.heading)
  altitude = photo.position.altitude
  reach = camera.reach(if @heading == :east_west { east_side } else { south_side }, altitude)
  x = @along(photo.position.point)
  "M{x} {-altitude}L{x - reach} 0H{x + reach}Z"
}

pub fn Slice.dots(self, photos: [Photo]) -> Text {
  photos.map(photo => "M{@along(photo.position.point)} {-photo.position.altitude}h0.01").join("")
}
