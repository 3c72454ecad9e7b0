// A flight block, and the passes that mow it.
//
// As in most drones' apps, a block's photographs are spaced as though the ground were flat. Hills
// break that for a level block, whose height is above the launch point. One that follows the ground
// takes each photograph at its height above what's straight below.
import ./camera { Camera, Heading, Measurement, Photo }
import ./geometry { Altitude, Point, Position, decimeters_per_meter, site_width }
import ./ground { Ground, Height }
import ./rectangle { Rectangle }

pub const max_blocks = 12
pub const max_overlap = 95

pub type BlockId = Int where 0 <= it < max_blocks
pub type FlyingHeight = Int where 20 <= it <= 500, "Enter 20 to 500 meters."
pub type Overlap = Int where 0 <= it <= max_overlap, "Enter 0 to 95 percent."

pub data Block {
  key id: BlockId,
  outline: Rectangle,
  heading: Heading = :east_west,
  height: FlyingHeight = 120,
  forward_overlap: Overlap = 70,
  side_overlap: Overlap = 60,
  follows_ground: Bool = false,
}

pub fn letter(id: BlockId) -> Text { "{Char(u8('A' + id))}" }

// One straight run across a block. Its photographs are in the order that they're taken, and at
// least a meter apart.
pub data Pass { block: BlockId, number: Int, photos: List<Photo>, follows_ground: Bool = false }
  where 2 <= photos.size <= site_width + 1
    and (follows_ground or photos.all(it => it.position.altitude == photos[0].position.altitude))

pub fn Pass.start(self) -> Position { @photos[0].position }
pub fn Pass.end(self) -> Position { @photos[@photos.size - 1].position }
pub fn Pass.name(self) -> Text { "{letter(@block)}{@number}" }
pub fn Pass.path(self) -> List<Position> { @photos.map(photo => photo.position) }

// Its height is measured from ground that's at `base`.
pub fn Block.altitude(self, base: Height) -> Altitude { base + @height * decimeters_per_meter }

// The most meters between two photographs at which they still overlap as much as was asked, on
// flat ground that's `height` below them.
fn widest_gap(camera: Camera, side: Measurement, height: FlyingHeight, overlap: Overlap) -> Int {
  claim result >= 0
  claim result * camera.focal_length.units * 100 <= height * side.units * (100 - overlap)

  height * side.units * (100 - overlap) / (camera.focal_length.units * 100)
}

// Evenly spread places from one edge of a block to the other, none more than `gap` from the next.
fn stations(from: Int, to: Int, gap: Int) -> List<Int> {
  require 0 <= from < to <= 10_000 and gap >= 1
  claim result.size >= 2 and result[0] == from and result[result.size - 1] == to
  claim every i in 1..result.size { 0 <= result[i] - result[i - 1] <= gap }
  claim every station in result { from <= station <= to }

  steps = (to - from).ceil_div(gap)
  List.filled_by(steps + 1, step => from + (to - from) * step / steps)
}

// Where a block's photographs are taken: at each of `along` on each of the lines at `across`.
pub data Grid { along: List<Int>, across: List<Int> } where along.size >= 2 and across.size >= 2

pub fn Grid.photo_count(self) -> Int { @along.size * @across.size }

// It runs from edge to edge of the block, and stays inside it.
pub spec fn Grid.spans(self, block: Block) -> Bool {
  Rectangle { west, north, east, south } = block.outline
  match block.heading {
    :east_west => run_between(@along, west, east) and run_between(@across, north, south)
    :north_south => run_between(@along, north, south) and run_between(@across, west, east)
  }
}

spec fn run_between(stations: [Int], from: Int, to: Int) -> Bool {
  stations.first() == from
    and stations.last() == to
    and every station in stations { from <= station <= to }
}

// Photographs that are `gap` meters apart overlap by this percent or more, from `height` meters up.
spec fn overlaps(camera: Camera, side: Measurement, height: Int, gap: Int, percent: Int) -> Bool {
  gap * camera.focal_length.units * 100 <= height * side.units * (100 - percent)
}

spec fn all_overlap(
  camera: Camera,
  side: Measurement,
  height: Int,
  stations: [Int],
  percent: Int,
) -> Bool {
  every i in 1..stations.size {
    overlaps(camera, side, height, (stations[i] - stations[i - 1]).abs(), percent)
  }
}

// It's none if the photographs would have to be less than a meter apart.
pub fn Block.grid(self, camera: Camera) -> Grid? {
  claim (result is not none)
    == (overlaps(camera, camera.sensor_height, @height, 1, @forward_overlap)
      and overlaps(camera, camera.sensor_width, @height, 1, @side_overlap))
  claim if result is some(grid) {
    grid.spans(self)
      and all_overlap(camera, camera.sensor_height, @height, grid.along, @forward_overlap)
      and all_overlap(camera, camera.sensor_width, @height, grid.across, @side_overlap)
  }

  forward_gap = widest_gap(camera, camera.sensor_height, @height, @forward_overlap)
  side_gap = widest_gap(camera, camera.sensor_width, @height, @side_overlap)
  if forward_gap == 0 or side_gap == 0 { return none }
  Rectangle { west, north, east, south } = @outline
  match @heading {
    :east_west => Grid {
      along: stations(west, east, forward_gap),
      across: stations(north, south, side_gap),
    }
    :north_south => Grid {
      along: stations(north, south, forward_gap),
      across: stations(west, east, side_gap),
    }
  }
}

// The passes begin at the northwest corner, and each runs the opposite way to the one before.
pub fn Block.passes(self, grid: Grid, launch_height: Height, ground: Ground) -> List<Pass> {
  claim result.size == grid.across.size
  claim every line, pass in result { is_pass_of(pass, self, grid, line, launch_height, ground) }

  List.filled_by(grid.across.size, line => {
    var photos = grid.along.map(along => @photo_at(along, grid.across[line], launch_height, ground))
    if line % 2 == 1 { photos.reverse() }
    Pass { block: @id, number: line + 1, photos, follows_ground: @follows_ground }
  })
}

// The pass takes a photograph at each station of one of the grid's lines, at the block's height.
pub spec fn is_pass_of(
  pass: Pass,
  block: Block,
  grid: Grid,
  line: Int,
  launch_height: Int,
  ground: Ground,
) -> Bool {
  require 0 <= line < grid.across.size

  pass.block == block.id
    and pass.number == line + 1
    and pass.follows_ground == block.follows_ground
    and pass.photos.size == grid.along.size
    and every i, photo in pass.photos {
      along = grid.along[if line % 2 == 0 { i } else { grid.along.size - 1 - i }]
      (x, y) = if block.heading == :east_west {
        (along, grid.across[line])
      } else {
        (grid.across[line], along)
      }

      base = if block.follows_ground {
        ground.height_at(photo.position.point)
      } else {
        launch_height
      }

      photo.position.point.x == x
        and photo.position.point.y == y
        and photo.position.altitude == base + block.height * decimeters_per_meter
        and photo.heading == block.heading
    }
}

fn Block.photo_at(self, along: Int, across: Int, launch_height: Height, ground: Ground) -> Photo {
  point = match @heading {
    :east_west => Point { x: along, y: across }
    :north_south => Point { x: across, y: along }
  }

  altitude = @altitude(if @follows_ground { ground.height_at(point) } else { launch_height })
  Photo { position: Position { point, altitude }, heading: @heading }
}

// The share of one photograph that the next one repeats, in percent, on ground that's `drop`
// decimeters below them. It's negative where they leave a strip between them unseen.
pub fn overlap_at(camera: Camera, side: Measurement, stations: [Int], drop: Int) -> Int {
  require stations.size >= 2 and drop > 0

  gap = (stations[stations.size - 1] - stations[0]).ceil_div(stations.size - 1)
  100 - (100 * gap * decimeters_per_meter * camera.focal_length.units).ceil_div(side.units * drop)
}
