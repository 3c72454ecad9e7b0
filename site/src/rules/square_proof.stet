// A frame that holds a square's four corners holds all of it. The ground in the square is a blend
// of those corners, and a blend of two places that are in a frame is in it too.
import ./camera { Camera, Photo }
import ./geometry { Point, Position, decimeters_per_meter }
import ./ground { Ground, Spot, columns, fineness, point_of, rows, spot_spacing }
import ./surface { Place, height_in_cell, is_the_same_in_any_cell, spot_height }

pub proof fn frames_between_corners(
  camera: Camera,
  photo: Photo,
  ground: Ground,
  spot: Spot,
  place: Place,
) {
  require spot % columns < columns - 1 and spot / columns < rows - 1 and place.is_in_square(spot)
  require camera.frames(photo, ground.position_of(spot))
  require camera.frames(photo, ground.position_of(spot + 1))
  require camera.frames(photo, ground.position_of(spot + columns))
  require camera.frames(photo, ground.position_of(spot + columns + 1))
  claim camera.frames_place(photo, place, ground)

  (column, row) = (spot % columns, spot / columns)
  prove point_of(spot + 1) == Point { x: (column + 1) * spot_spacing, y: row * spot_spacing }
  prove point_of(spot + columns) == Point { x: column * spot_spacing, y: (row + 1) * spot_spacing }
  prove point_of(spot + columns + 1)
    == Point { x: (column + 1) * spot_spacing, y: (row + 1) * spot_spacing }
  frames_cell(camera, photo, ground, column, row, place)
}

// A direction from a camera: so many meters east and south for so many decimeters down.
spec data Ray { east: Int, south: Int, drop: Int }

spec fn ray_to_spot(from: Position, ground: Ground, column: Int, row: Int) -> Ray {
  require 0 <= column < columns and 0 <= row < rows

  Ray {
    east: column * spot_spacing - from.point.x,
    south: row * spot_spacing - from.point.y,
    drop: from.altitude - spot_height(ground, column, row),
  }
}

// Its parts are multiplied by the square of `place.side()`.
spec fn ray_to_place(from: Position, ground: Ground, place: Place) -> Ray {
  Ray {
    east: (place.x - from.point.x * place.scale) * fineness * place.scale,
    south: (place.y - from.point.y * place.scale) * fineness * place.scale,
    drop: from.altitude * place.side() * place.side() - surface.height(ground, place),
  }
}

spec fn Ray.blended(self, other: Ray, part: Int, whole: Int) -> Ray {
  Ray {
    east: @east * (whole - part) + other.east * part,
    south: @south * (whole - part) + other.south * part,
    drop: @drop * (whole - part) + other.drop * part,
  }
}

spec fn is_in_view(camera: Camera, photo: Photo, ray: Ray) -> Bool {
  (east_side, south_side) = camera.sides(photo.heading)
  scale = 2 * decimeters_per_meter * camera.focal_length.units
  ray.drop > 0
    and ray.east.abs() * scale <= east_side.units * ray.drop
    and ray.south.abs() * scale <= south_side.units * ray.drop
}

proof fn frames_cell(
  camera: Camera,
  photo: Photo,
  ground: Ground,
  column: Int,
  row: Int,
  place: Place,
) {
  spec (east, south) = (place.x - column * place.side(), place.y - row * place.side())

  require 0 <= column < columns - 1 and 0 <= east <= place.side()
  require 0 <= row < rows - 1 and 0 <= south <= place.side()

  spec northwest = ray_to_spot(photo.position, ground, column, row)
  spec northeast = ray_to_spot(photo.position, ground, column + 1, row)
  spec southwest = ray_to_spot(photo.position, ground, column, row + 1)
  spec southeast = ray_to_spot(photo.position, ground, column + 1, row + 1)

  require is_in_view(camera, photo, northwest) and is_in_view(camera, photo, northeast)
  require is_in_view(camera, photo, southwest) and is_in_view(camera, photo, southeast)

  claim camera.frames_place(photo, place, ground)

  north_edge = northwest.blended(northeast, east, place.side())
  south_edge = southwest.blended(southeast, east, place.side())
  blends_stay_in_view(camera, photo, northwest, northeast, east, place.side())
  blends_stay_in_view(camera, photo, southwest, southeast, east, place.side())
  blends_stay_in_view(camera, photo, north_edge, south_edge, south, place.side())
  is_a_blend(photo.position, ground, column, row, place)
  frames_what_is_in_view(camera, photo, ground, place)
}

proof fn is_a_blend(from: Position, ground: Ground, column: Int, row: Int, place: Place) {
  spec (east, south) = (place.x - column * place.side(), place.y - row * place.side())

  require 0 <= column < columns - 1 and 0 <= east <= place.side()
  require 0 <= row < rows - 1 and 0 <= south <= place.side()

  spec north_edge = ray_to_spot(from, ground, column, row)
    .blended(ray_to_spot(from, ground, column + 1, row), east, place.side())
  spec south_edge = ray_to_spot(from, ground, column, row + 1)
    .blended(ray_to_spot(from, ground, column + 1, row + 1), east, place.side())
  claim ray_to_place(from, ground, place) == north_edge.blended(south_edge, south, place.side())

  is_the_same_in_any_cell(ground, column, row, place)
}

proof fn frames_what_is_in_view(camera: Camera, photo: Photo, ground: Ground, place: Place) {
  require is_in_view(camera, photo, ray_to_place(photo.position, ground, place))
  claim camera.frames_place(photo, place, ground)
}

proof fn blends_stay_in_view(camera: Camera, photo: Photo, a: Ray, b: Ray, part: Int, whole: Int) {
  require is_in_view(camera, photo, a) and is_in_view(camera, photo, b)
  require 0 <= part <= whole and whole >= 1
  claim is_in_view(camera, photo, a.blended(b, part, whole))

  (east_side, south_side) = camera.sides(photo.heading)
  scale = 2 * decimeters_per_meter * camera.focal_length.units
  blends_stay_within(
    a.east,
    b.east,
    east_side.units * a.drop,
    east_side.units * b.drop,
    scale,
    whole - part,
    part,
  )
  blends_stay_within(
    a.south,
    b.south,
    south_side.units * a.drop,
    south_side.units * b.drop,
    scale,
    whole - part,
    part,
  )
}

proof fn blends_stay_within(
  a: Int,
  b: Int,
  a_limit: Int,
  b_limit: Int,
  scale: Int,
  a_weight: Int,
  b_weight: Int,
) {
  require scale >= 0 and a_weight >= 0 and b_weight >= 0
  require a.abs() * scale <= a_limit and b.abs() * scale <= b_limit
  claim (a * a_weight + b * b_weight).abs() * scale <= a_limit * a_weight + b_limit * b_weight
}
