// The wing in its place on the lot, with its roof joined to the house's.
import ./building { Building, Slopes, parts_per_inch, roof_thickness }
import ./ground { Rect, Side }
import ./property { House, WallWindow }
import ./wing { Wing }

// `building` is larger than `footprint` when the new roof runs back over the house, by `reach`.
pub type Addition {
  pub readonly wing: Wing,
  pub readonly footprint: Rect,
  pub readonly reach: Int,
  pub readonly building: Building,
}
  // The roof overhangs each of the wing's three outside walls by the amount that was entered.
  claim every side: Side {
    if side != @wing.side.opposite() { @footprint.gap_to(@building.eaves, side) == @wing.overhang }
  }
  claim @building.eaves.contains(@building.walls), @building.walls.contains(@footprint)
  claim not @footprint.is_empty()

pub fn Addition.new(house: House, wing: Wing) -> Addition {
  // The wing is the size that was entered, and stands against the house's wall.
  claim result.wing == wing, result.footprint.area() == wing.width * wing.depth
  claim house.footprint().gap_to(result.footprint, wing.side) == wing.depth
  claim result.footprint.overlap(house.footprint()).is_empty()

  existing = house.building()
  back = wing.side.opposite()
  footprint = house.wall(wing.side).ground(wing.offset, wing.end(), wing.depth)
  reach = reach_over(existing, wing)
  walls = footprint.pushed(back, reach)

  // A roof that's wholly above the house has nothing to join, so it's finished on all four sides.
  pitch = if wing.roof == :flat { 0 } else { wing.pitch }
  lowest_edge = wing.wall_height() - (wing.overhang * pitch).ceil_div(12) - roof_thickness
  stands_clear = lowest_edge >= existing.height()
  eaves = walls.grown(wing.overhang).pushed(back, if stands_clear { 0 } else { -wing.overhang })
  slopes = Slopes.where_true(side => match wing.roof {
    :gable => side != wing.side and side != back
    :hip => side != back or stands_clear
    :shed => side == wing.side
    :flat => false
  })

  building = Building { walls, eaves, wall_height: wing.wall_height(), pitch, slopes }
  Addition { wing, footprint, reach, building }
}

// How far the new roof runs back over the house before it meets the old one. It never passes the
// old ridge. It stops at the wall if there's no slope there to meet, or if the wing's walls are
// already above the ridge. It's rounded up to an inch, so that the roofs never leave a gap.
fn reach_over(house: Building, wing: Wing) -> Int {
  claim result >= 0

  if not house.slopes.has(wing.side) or house.pitch == 0 { return 0 }
  if wing.wall_height() >= house.height() { return 0 }
  to_ridge = house.run_to(house.peak(house.walls)) / 2

  // These are heights above the house's wall, in parts of an inch, where the wing touches it.
  wall_top = parts_per_inch * (wing.wall_height() - house.wall_height)
  ridge = wall_top + wing.pitch * wing.width
  slope = wall_top + wing.pitch * 2 * wing.depth
  ridge_meets = min(catch_up(ridge, house.pitch) else to_ridge, to_ridge)
  slope_meets = catch_up(slope, house.pitch - wing.pitch)
  reach = match wing.roof {
    :flat => min(catch_up(wall_top, house.pitch) else to_ridge, to_ridge)
    :gable => ridge_meets
    :hip => min(ridge_meets, slope_meets else to_ridge)
    // A shed roof that can't meet the old one would only go on climbing.
    :shed => if slope_meets is some(run) and run <= to_ridge { run } else { 0 }
  }

  max(reach, 0)
}

// How many inches the old roof needs to make up a lead, when it's steeper by `gain`.
fn catch_up(lead: Int, gain: Int) -> Int? {
  if lead <= 0 { return 0 }
  if gain > 0 { lead.ceil_div(2 * gain) } else { none }
}

// What a boundary distance or lot coverage is measured to.
pub fn Addition.outline(self, with_overhang: Bool) -> Rect {
  if with_overhang { @building.eaves } else { @footprint }
}

// Whether the wing stands in front of any part of one of the house's windows.
pub fn Addition.covers(self, house: House, window: WallWindow, with_overhang: Bool) -> Bool {
  if window.side != @wing.side { return false }

  in_front = house.wall(window.side).ground(window.offset, window.end(), 1)
  if @rises_past_sill(in_front.overlap(@footprint), window) { return true }

  // An overhang covers a window that it cuts across, and not one that it only shelters.
  under_roof = in_front.overlap(@building.eaves)
  with_overhang
    and @rises_past_sill(under_roof, window)
    and @building.lowest_along(under_roof) < (window.head() + roof_thickness) * parts_per_inch
}

fn Addition.rises_past_sill(self, strip: Rect, window: WallWindow) -> Bool {
  not strip.is_empty() and @building.height_at(@building.peak(strip)) > window.sill * parts_per_inch
}
