// A daylight plane starts at some height over a lot line, or over a line inside it, and leans in
// over the lot. Whatever is above it shades the neighbors.
import ./building { Building, Spot, parts_per_inch }
import ./ground { Rect, Side }
import ./limits { Angle, Distance, Limit, degree }

// The angle is in tenths of a degree, up from level.
pub data DaylightPlane { side: Side, start_height: Limit, inset: Distance, angle: Angle }

// A plane's slope is kept in thousandths of a roof's pitch. Over 100 feet, that puts it within a
// twentieth of an inch of the true angle.
const fine = 1000
const rises: List<u32> = List.filled_by(limits.angles.most + 1, angle => rise_at(angle))

pub fn gradient_at(angle: Int) -> F64 { (F64(angle) / F64(degree)).to_radians().tan() }

fn rise_at(angle: Int) -> u32 {
  u32((gradient_at(angle) * F64(12 * fine)).round().to_int_clamped())
}

// How far the roof is above the plane at one spot, in thousandths of a part.
pub fn DaylightPlane.excess_at(self, lot: Rect, building: Building, spot: Spot) -> Int {
  run = spot.distance_inside(lot, @side) - 2 * @inset
  plane_height = fine * parts_per_inch * @start_height + Int(rises[@angle]) * run
  fine * building.height_at(spot) - plane_height
}

// How far the building rises through the plane within an area, rounded up to an inch. It's zero or
// less if the building stays under it.
pub fn DaylightPlane.intrusion(self, lot: Rect, building: Building, area: Rect) -> Int {
  require not area.is_empty()
  spec limit = result * fine * parts_per_inch

  // No point is further through the plane than is reported, and some point is within an inch of it.
  claim every spot: Spot {
    if spot.is_in(area) { @excess_at(lot, building, spot) <= limit }
  }

  claim any spot: Spot {
    spot.is_in(area) and @excess_at(lot, building, spot) > limit - fine * parts_per_inch
  }

  // Going in from the lot line, the roof climbs steadily and then stops climbing, while the plane
  // keeps on. So the worst spot is at one end of that climb.
  (foot, crest) = climb(building, area, @side)
  worst = max(@excess_at(lot, building, foot), @excess_at(lot, building, crest))
  prove every spot: Spot {
    if spot.is_in(area) { @excess_at(lot, building, spot) <= worst }
  } by {
    if spot.is_in(area) {
      excess_changes_steadily(self, lot, building, area, foot, spot)
      excess_changes_steadily(self, lot, building, area, foot, crest)
      one_end_is_worst(
        fine * building.pitch,
        Int(rises[@angle]),
        building.run_to(crest) - building.run_to(foot),
        building.run_to(spot) - building.run_to(foot),
        spot.distance_inside(area, @side),
      )
    }
  }

  worst.ceil_div(fine * parts_per_inch)
}

// Where the roof's silhouette begins on one side, and where it first reaches its full height.
fn climb(building: Building, area: Rect, side: Side) -> (Spot, Spot) {
  require not area.is_empty()
  spec start = result.0
  spec end = result.1
  claim start.is_in(area), end.is_in(area), start.distance_inside(area, side) == 0
  claim end.distance_inside(area, side) == building.run_to(end) - building.run_to(start)
  claim every spot: Spot {
    if spot.is_in(area) {
      building.run_to(spot) <= building.run_to(end)
        and building.run_to(spot) <= building.run_to(start) + spot.distance_inside(area, side)
    }
  }

  peak = building.peak(area)
  foot = step_inside(area, side, peak, 0)
  (foot, step_inside(area, side, peak, building.run_to(peak) - building.run_to(foot)))
}

// The spot that's in line with another, and this many half inches inside one side of the area.
fn step_inside(area: Rect, side: Side, in_line_with: Spot, distance: Int) -> Spot {
  match side {
    :front => Spot { ..in_line_with, y: 2 * area.front + distance }
    :rear => Spot { ..in_line_with, y: 2 * area.rear - distance }
    :left => Spot { ..in_line_with, x: 2 * area.left + distance }
    :right => Spot { ..in_line_with, x: 2 * area.right - distance }
  }
}

proof fn one_end_is_worst(
  roof_slope: Int,
  plane_slope: Int,
  whole_climb: Int,
  climbed: Int,
  gone: Int,
) {
  require roof_slope >= 0, plane_slope >= 0, gone >= 0, climbed <= gone, climbed <= whole_climb
  claim roof_slope * climbed - plane_slope * gone
    <= max(0, (roof_slope - plane_slope) * whole_climb)
}

proof fn excess_changes_steadily(
  plane: DaylightPlane,
  lot: Rect,
  building: Building,
  area: Rect,
  foot: Spot,
  spot: Spot,
) {
  require foot.distance_inside(area, plane.side) == 0
  claim plane.excess_at(lot, building, spot)
    == plane.excess_at(lot, building, foot)
      + fine * building.pitch * (building.run_to(spot) - building.run_to(foot))
      - Int(rises[plane.angle]) * spot.distance_inside(area, plane.side)
}
