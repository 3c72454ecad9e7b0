// Everything that the volunteers enter. The rest is worked out from this, by survey.stet.
import json { Json }
import ./block { Block }
import ./boundary { Boundary }
import ./camera { Camera }
import ./conditions { Conditions }
import ./drone { Ceiling, Drone, ReturnHeight }
import ./geometry { Point, Position, decimeters_per_meter }
import ./ground { Ground }

pub const max_markers = 40

pub type MarkerNumber = Int where 1 <= it <= max_markers
pub type RequiredPhotos = Int where 1 <= it <= 30, "Enter 1 to 30 photographs."

pub data Marker { key number: MarkerNumber, point: Point }

pub data Plan {
  ground: Ground,
  boundary: Boundary,
  launch: Point,
  camera: Camera,
  drone: Drone,
  required_photos: RequiredPhotos,
  // They're flown in this order.
  blocks: List<Block>,
  markers: List<Marker>,
  ceiling: Ceiling? = none,
  return_height: ReturnHeight? = none,
}
  where are_distinct(blocks.map(it => Int(it.id)))
    and are_distinct(markers.map(it => Int(it.number)))

pub Plan is Json

fn are_distinct(numbers: [Int]) -> Bool { Set.of(numbers).size == numbers.size }

pub fn Plan.launch_position(self) -> Position { @ground.position_at(@launch) }

// Whether a height above the ground is over the ceiling. Exactly at it is allowed.
pub fn Plan.forbids(self, meters: Int?) -> Bool {
  claim if meters is some(height) {
    result == (height > (@ceiling else height))
  } else {
    not result
  }

  @ceiling is some(ceiling) and meters is some(height) and height > ceiling
}

pub fn Plan.conditions(self) -> Conditions {
  // The flights' claims are in terms of these, so they have to be the plan's own.
  claim result.drone == @drone and result.camera == @camera and identical(result.ground, @ground)
  claim result.launch.point == @launch and result.launch.altitude == @ground.height_at(@launch)
  claim result.ceiling == @ceiling
  claim if @return_height is some(meters) {
    result.return_altitude == result.launch.altitude + meters * decimeters_per_meter
  } else {
    result.return_altitude is none
  }

  launch = @launch_position()
  Conditions {
    drone: @drone,
    camera: @camera,
    ground: @ground,
    launch,
    ceiling: @ceiling,
    return_altitude: @return_height.map(meters => launch.altitude + meters * decimeters_per_meter),
  }
}

pub fn Plan.block(self, id: Int) -> Block? { @blocks.first_where(block => block.id == id) }

pub fn Plan.marker(self, number: Int) -> Marker? {
  @markers.first_where(marker => marker.number == number)
}
