// What would come of flying a plan. All that the page reports comes from here.
import ./block { Pass }
import ./camera { Photo, appears_in }
import ./coverage { Coverage, appearances, is_held_whole }
import ./flights { Flight, are_longest, is_round_trip, split_into_flights }
import ./geometry { Point }
import ./ground { Spot, point_of, spot_count, spot_spacing }
import ./layout { Layout, is_measured, is_mown, lay_out }
import ./plan { Marker, Plan }
import ./route { flight_height }

pub data Sighting { marker: Marker, photo_count: Int }

pub data Survey {
  layouts: List<Layout>,
  photos: List<Photo>,
  flights: List<Flight>,
  // Each flight's greatest height above the ground, in meters.
  flight_heights: List<Int>,
  sightings: List<Sighting>,
  // How many photographs each spot of the site appears in.
  counts: List<Int>,
  // Whether any one photograph holds each spot's whole square.
  is_whole: List<Bool>,
  // The spots of the area's squares, and those of them that aren't covered.
  area: List<Spot>,
  gaps: List<Spot>,
}
  where counts.size == spot_count
    and is_whole.size == spot_count
    and gaps.size <= area.size
    and flight_heights.size == flights.size

pub fn Survey.of(plan: Plan) -> Survey {
  // A spot counts as covered when it appears in the required number of photographs at its own
  // ground height, and one of them holds its whole square, and only then.
  claim every spot in 0..spot_count {
    result.counts[spot] == appearances(spot, result.photos, plan.camera, plan.ground)
  }

  claim every spot in 0..spot_count { result.area.has(spot) == plan.boundary.has_square(spot) }

  claim every spot in 0..spot_count {
    result.is_whole[spot] == is_held_whole(spot, result.photos, plan.camera, plan.ground)
  }

  claim result.gaps == result.area.filter(
    spot => result.counts[spot] < plan.required_photos or not result.is_whole[spot]
  )

  // Every pass belongs to exactly one flight, and the photographs that are counted are the ones
  // that those flights take.
  spec flown = result.flights.flat_map(flight => flight.passes)
  claim flown == result.layouts.flat_map(layout => layout.passes)
  claim result.photos == flown.flat_map(pass => pass.photos)
  claim every flight in result.flights { is_round_trip(flight, plan.conditions()) }
  claim every flight in result.flights { flight.fits(plan.drone) or flight.passes.size == 1 }
  claim are_longest(result.flights, flown, plan.conditions())

  claim result.flight_heights
    == result.flights.map(flight => flight_height(flight, plan.conditions()))

  // The passes are laid over their blocks, whose highest ground is known.
  claim result.layouts == lay_out(plan)
  claim every layout in result.layouts { is_measured(layout, plan) and is_mown(layout, plan) }

  // No block or marker is overlooked, and a marker is judged at its own ground height too.
  claim result.layouts.map(layout => layout.block) == plan.blocks
  claim result.sightings.map(sighting => sighting.marker) == plan.markers
  claim every sighting in result.sightings {
    sighting.photo_count == result.photos.count(
      photo => appears_in(photo, sighting.marker.point, plan.camera, plan.ground)
    )
  }

  layouts = lay_out(plan)
  passes = layouts.flat_map(layout => layout.passes)
  photos = passes.flat_map(pass => pass.photos)
  Coverage { counts, is_whole } = Coverage.of(photos, plan.camera, plan.ground)
  area = plan.boundary.spots()
  conditions = plan.conditions()
  flights = split_into_flights(passes, conditions)
  Survey {
    flight_heights: flights.map(flight => flight_height(flight, conditions)),
    sightings: plan.markers.map(marker => Sighting {
      marker,
      photo_count: photos_showing(marker.point, photos, plan).size,
    }),
    gaps: area.filter(spot => counts[spot] < plan.required_photos or not is_whole[spot]),
    layouts,
    flights,
    photos,
    counts,
    is_whole,
    area,
  }
}

// The photographs in which a point on the ground appears.
pub fn photos_showing(point: Point, photos: [Photo], plan: Plan) -> List<Photo> {
  claim result.size == photos.count(photo => appears_in(photo, point, plan.camera, plan.ground))

  photos.filter(photo => plan.camera.shows(photo, point, plan.ground))
}

// The gaps that have their number of photographs, and lack only one that holds their whole square.
pub fn Survey.split_squares(self, plan: Plan) -> List<Spot> {
  @gaps.filter(spot => @counts[spot] >= plan.required_photos)
}

pub spec fn Survey.is_under_ceiling(self, plan: Plan) -> Bool {
  (every it in @layouts { not plan.forbids(it.greatest_height) })
    and (every it in @flight_heights { not plan.forbids(it) })
}

// The share of the area that's covered, in tenths of a percent.
pub fn Survey.covered_per_mille(self) -> Int {
  // Rounding never hides a gap, however small.
  claim (result == 1000) == (@gaps.is_empty() and not @area.is_empty())
  claim if not @area.is_empty() {
    result * @area.size <= (@area.size - @gaps.size) * 1000 < (result + 1) * @area.size
  }

  if @area.is_empty() { return 0 }
  (@area.size - @gaps.size) * 1000 / @area.size
}

pub fn square_meters(spots: Int) -> Int { spots * spot_spacing * spot_spacing }
