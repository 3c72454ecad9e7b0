// Plans to start from.
import ./block { Block }
import ./boundary { Boundary }
import ./camera { Camera, Interval, Measurement, Pixels }
import ./drone { Drone }
import ./geometry { Point, decimeters_per_meter }
import ./ground { Ground, Height, max_height }
import ./plan { Marker, Plan }
import ./rectangle { Rectangle }

// Cameras that are common on drones.
pub table Preset | label: Str | width: Measurement | height: Measurement | lens: Measurement
    | pixels: Pixels {
  small       | "1/2.3-inch, 12 MP"  | 6.17 | 4.55 | 4.49  | 4000
  one_inch    | "1-inch, 20 MP"      | 13.2 | 8.8  | 8.8   | 5472
  four_thirds | "Four Thirds, 20 MP" | 17.3 | 13   | 12.29 | 5280
  full_frame  | "Full frame, 45 MP"  | 35.9 | 24   | 35    | 8192
}

pub fn Preset.camera(self, seconds_per_photo: Interval) -> Camera {
  Camera {
    sensor_width: @width,
    sensor_height: @height,
    focal_length: @lens,
    image_width: @pixels,
    seconds_per_photo,
  }
}

const usual_drone = Drone {
  speed: 8,
  vertical_speed: 3,
  battery_minutes: 22,
  reserve: 25,
  batteries: 5,
}

// Flat ground with nothing planned on it.
pub fn blank() -> Plan {
  Plan {
    ground: Ground.flat(100),
    boundary: Boundary.through([(300, 250), (1300, 250), (1300, 750), (300, 750)]),
    launch: Point { x: 800, y: 850 },
    camera: Preset.one_inch.camera(2),
    drone: usual_drone,
    required_photos: 5,
    blocks: [],
    markers: [],
  }
}

// A river valley, whose blocks would do on flat ground but leave gaps on its hills.
pub fn valley() -> Plan {
  markers = [(230, 390), (420, 640), (610, 330), (860, 560), (1140, 660), (1370, 400)]
  Plan {
    ..blank(),
    ground: Ground.shaped(valley_height),
    boundary: Boundary.through([
      (150, 330), (470, 240), (790, 250), (1080, 330), (1420, 320), (1450, 640), (1180, 810),
      (800, 700), (480, 720), (170, 660),
    ]),
    launch: Point { x: 730, y: 560 },
    blocks: [
      Block { id: 0, outline: Rectangle { west: 130, north: 220, east: 880, south: 740 } },
      Block {
        id: 1,
        outline: Rectangle { west: 940, north: 280, east: 1470, south: 830 },
        heading: :north_south,
      },
    ],
    markers: List.filled_by(markers.size, i => Marker {
      number: i + 1,
      point: Point { x: markers[i].0, y: markers[i].1 },
    }),
  }
}

// Its measurements are in meters.
data Hill { x: F64, y: F64, radius: F64, height: F64 }

const hills = [
  Hill { x: 560.0, y: 250.0, radius: 170.0, height: 58.0 },
  Hill { x: 1150.0, y: 690.0, radius: 150.0, height: 66.0 },
  Hill { x: 1290.0, y: 790.0, radius: 120.0, height: 22.0 },
  Hill { x: 230.0, y: 930.0, radius: 230.0, height: 62.0 },
  Hill { x: 1130.0, y: 10.0, radius: 210.0, height: 70.0 },
  Hill { x: 120.0, y: 40.0, radius: 180.0, height: 36.0 },
  Hill { x: 720.0, y: 990.0, radius: 170.0, height: 40.0 },
]

fn valley_height(point: Point) -> Height {
  (x, y) = (F64(point.x), F64(point.y))
  river = 480.0 + 60.0 * (x / 190.0).sin() + 28.0 * (x / 71.0 + 1.0).sin() - x * 0.03
  from_river = (y - river).abs()
  banks = 7.0 * (1.0 - bell(from_river / 24.0))
  slopes = 46.0 * (from_river / 500.0).pow(1.8)
  summits = hills.sum(hill => hill.height * bell((x - hill.x).hypot(y - hill.y) / hill.radius))
  folds = (x / 53.0 + (y / 67.0).sin() * 1.7).sin() * (y / 47.0 + (x / 89.0).cos() * 1.3).cos()
  meters = banks + (slopes + summits) * (1.0 + 0.07 * folds) * (1.0 - bell(from_river / 90.0))
  (meters * F64(decimeters_per_meter)).to_int_clamped(0, max_height)
}

// It falls smoothly from 1, at 0, to almost nothing at 2.
fn bell(distance: F64) -> F64 { (-distance * distance).exp() }
