// The picture of the land: its colors, its shadows and its contours.
import ../rules/geometry { decimeters_per_meter }
import ../rules/ground { Ground, columns, max_height, rows, spot_spacing }
import ./contours

// The picture has a pixel for each square between four spots.
pub const width = columns - 1
pub const height = rows - 1

// Ground that's lower than this is drawn as water.
pub const water_level = 3 * decimeters_per_meter
pub const contour_interval = 10 * decimeters_per_meter

data Tint { meters: F64, color: [F64; 3] }

const tints = [
  Tint { meters: 0.0, color: [178.0, 208.0, 164.0] },
  Tint { meters: 25.0, color: [208.0, 220.0, 172.0] },
  Tint { meters: 60.0, color: [234.0, 224.0, 178.0] },
  Tint { meters: 120.0, color: [216.0, 190.0, 150.0] },
  Tint { meters: 300.0, color: [246.0, 242.0, 236.0] },
]

// Red, green, blue and opacity for each pixel. The light comes from the northwest.
pub fn pixels(ground: Ground) -> List<u8> {
  heights = ground.heights.value
  var bytes = List<u8>()
  for row in 0..height {
    for corner in row * columns..row * columns + width {
      (northwest, southeast) = (heights[corner], heights[corner + columns + 1])
      meters = F64(northwest + southeast) / F64(2 * decimeters_per_meter)
      slope = F64(southeast - northwest) / F64(spot_spacing * decimeters_per_meter)
      add_pixel(edit bytes, meters, 1.0 + (slope * 0.3).clamp(-0.34, 0.1))
    }
  }

  bytes
}

fn add_pixel(edit bytes: List<u8>, meters: F64, light: F64) {
  above = tints.find_where(tint => tint.meters > meters) else tints.size - 1
  (low, high) = (tints[above - 1], tints[above])
  share = (meters - low.meters) / (high.meters - low.meters)
  for channel in 0..3 {
    color = low.color[channel] + (high.color[channel] - low.color[channel]) * share
    bytes.push(u8((color * light).to_int_clamped(0, 255)))
  }

  bytes.push(255)
}

pub data Contour { key level: Int, path: Text }

// Every fifth contour is drawn more heavily.
pub fn Contour.is_major(self) -> Bool { @level % (5 * contour_interval) == 0 }

pub fn contour_lines(ground: Ground) -> List<Contour> {
  heights = ground.heights.value
  (lowest, highest) = (heights.min() else 0, ground.highest)
  var lines = List<Contour>()
  for level in contour_interval..=max_height by contour_interval {
    if lowest < level <= highest {
      lines.push(Contour { level, path: contours.region(heights, level) })
    }
  }

  lines
}

pub fn water(ground: Ground) -> Text {
  contours.region(ground.heights.map(it => water_level - it), 1)
}

test "a slope has a contour every ten meters, and flat ground has none" {
  slope = Ground.shaped(point => 150 + point.x / 5)
  expect contour_lines(slope).map(line => line.level) == [200, 300, 400]
  expect contour_lines(Ground.flat(100)).is_empty()
}

test "only low ground is under water" {
  expect water(Ground.flat(30)) == ""
  expect water(Ground.flat(29)) != ""
}
