// The outline of the ground that a photograph takes in. It's only for drawing, since the counting
// asks about each spot by itself.
import ./camera { Camera, Photo }
import ./geometry { Point }
import ./ground { Ground }
import ./layout { Layout }

// Rays go through the frame's edge at these places, clockwise, in thirds of the way from its
// center.
const rays = [
  (-3, -3), (-2, -3), (-1, -3), (0, -3), (1, -3), (2, -3),
  (3, -3), (3, -2), (3, -1), (3, 0), (3, 1), (3, 2),
  (3, 3), (2, 3), (1, 3), (0, 3), (-1, 3), (-2, 3),
  (-3, 3), (-3, 2), (-3, 1), (-3, 0), (-3, -1), (-3, -2),
]

// A ray is followed down in this many strides, before the last stride is searched.
const strides = 12

pub fn footprint(photo: Photo, camera: Camera, ground: Ground) -> List<Point> {
  rays.map(ray => ray_point(photo, camera, ray, drop_to_ground(photo, camera, ray, ground)))
}

// What the footprint would be on level ground that's `drop` decimeters below the camera.
pub fn level_footprint(photo: Photo, camera: Camera, drop: Size) -> List<Point> {
  [(-3, -3), (3, -3), (3, 3), (-3, 3)].map(ray => ray_point(photo, camera, ray, drop))
}

fn ray_point(photo: Photo, camera: Camera, ray: (Int, Int), drop: Size) -> Point {
  (east_side, south_side) = camera.sides(photo.heading)
  east = camera.reach(east_side, drop) * ray.0 / 3
  south = camera.reach(south_side, drop) * ray.1 / 3
  photo.position.point.moved(east, south)
}

// How far a ray has come down when it first meets the ground.
fn drop_to_ground(photo: Photo, camera: Camera, ray: (Int, Int), ground: Ground) -> Size {
  altitude = photo.position.altitude
  stride = altitude / strides + 1
  var drop = 0
  while drop + stride < altitude and is_in_air(photo, camera, ray, drop + stride, ground) {
    drop += stride
  }

  drop + stride.partition_point(more => is_in_air(photo, camera, ray, drop + more, ground))
}

fn is_in_air(photo: Photo, camera: Camera, ray: (Int, Int), drop: Size, ground: Ground) -> Bool {
  photo.position.altitude - drop > ground.height_at(ray_point(photo, camera, ray, drop))
}

// Photographs that are just far enough apart not to overlap on flat ground, at the block's height.
// Their footprints can be told apart, where all of them together would be a blur.
pub fn tiling_photos(layout: Layout, camera: Camera) -> List<Photo> {
  grid = layout.grid else return []
  photo_stride = stride_for(grid.along, camera.span(camera.sensor_height, layout.block.height))
  pass_stride = stride_for(grid.across, camera.span(camera.sensor_width, layout.block.height))
  var tiles = List<Photo>()
  for line in 0..grid.across.size by pass_stride {
    photos = layout.passes[line].photos
    for station in 0..photos.size by photo_stride {
      // Every second pass runs backward.
      tiles.push(photos[if line % 2 == 0 { station } else { photos.size - 1 - station }])
    }
  }

  tiles
}

fn stride_for(stations: [Int], span: Int) -> Int {
  max(stations.find_where(station => station - stations[0] >= span) else stations.size, 1)
}
