// The wing in its place on the lot, with its roof joined to the house's.
import ./building { Building, Slopes, Spot, parts_per_inch, roof_thickness }
import ./ground { Rect, Side }
import ./limits
import ./property { House, WallWindow }
import ./roof_join { has_met, is_join, is_on_slope, slope_goes_back }
import ./roofline { fits_wall, has_slope }
import ./wall { left_of }
import ./wing { Wing }

// `building` is larger than `footprint` when the new roof runs back over the house, by `reach`.
pub type Addition {
  pub readonly wing: Wing,
  pub readonly footprint: Rect,
  pub readonly reach: Int,
  pub readonly building: Building,
}
  // The roof overhangs each of the wing's three outside walls by the amount that was entered.
  claim every side: Side {
    if side != @wing.side.opposite() { @footprint.gap_to(@building.eaves, side) == @wing.overhang }
  }
  claim @building.eaves.contains(@building.walls), @building.walls.contains(@footprint)
  claim not @footprint.is_empty(), 0 <= @reach <= limits.house_sizes.most
  claim @building.pitch == (if @wing.roof == :flat { 0 } else { @wing.pitch })

pub fn Addition.new(house: House, wing: Wing) -> Addition {
  // The wing is the size that was entered, and stands against the house's wall.
  claim result.wing == wing, result.footprint.area() == wing.width * wing.depth
  claim house.footprint().gap_to(result.footprint, wing.side) == wing.depth
  claim result.footprint.overlap(house.footprint()).is_empty()
  claim if fits_wall(house, wing) { is_join(house, wing, result.reach) }

  existing = house.building()
  back = wing.side.opposite()
  footprint = house.wall(wing.side).ground(wing.offset, wing.end(), wing.depth)
  reach = reach_over(house, wing)
  walls = footprint.pushed(back, reach)

  // A roof that's wholly above the house has nothing to join, so it's finished on all four sides.
  pitch = wing.roof_pitch()
  lowest_edge = wing.wall_height() - (wing.overhang * pitch).ceil_div(12) - roof_thickness
  stands_clear = lowest_edge >= existing.height()
  eaves = walls.grown(wing.overhang).pushed(back, if stands_clear { 0 } else { -wing.overhang })
  slopes = Slopes.where_true(side => match wing.roof {
    :gable => side != wing.side and side != back
    :hip => side != back or stands_clear
    :shed => side == wing.side
    :flat => false
  })

  building = Building { walls, eaves, wall_height: wing.wall_height(), pitch, slopes }
  Addition { wing, footprint, reach, building }
}

// How far the new roof runs back over the house before it meets the old one. It never passes the
// old ridge or a hip. It stops at the wall if there's no slope there to meet, or if the wing's
// walls are already as high as the ridge. It's rounded up to an inch, so that roofs which meet
// leave no gap.
fn reach_over(house: House, wing: Wing) -> Int {
  claim 0 <= result <= limits.house_sizes.most
  claim if fits_wall(house, wing) { is_join(house, wing, result) }

  existing = house.building()
  if not existing.slopes.has(wing.side) or wing.wall_height() >= existing.height() { return 0 }
  to_crest = slope_length(house, wing)

  // These are heights above the house's wall, in parts of an inch, where the wing touches it.
  wall_top = parts_per_inch * (wing.wall_height() - house.wall_height)
  ridge = wall_top + wing.pitch * wing.width
  slope = wall_top + wing.pitch * 2 * wing.depth
  ridge_meets = min(catch_up(ridge, house.pitch) else to_crest, to_crest)
  slope_meets = catch_up(slope, house.pitch - wing.pitch)
  prove every back: Int {
    has_met(house, wing, back) == match wing.roof {
      :flat => wall_top <= 2 * house.pitch * back
      :gable => ridge <= 2 * house.pitch * back
      :hip => ridge <= 2 * house.pitch * back or slope <= 2 * (house.pitch - wing.pitch) * back
      :shed => slope <= 2 * (house.pitch - wing.pitch) * back
    }
  }

  reach = match wing.roof {
    :flat => min(catch_up(wall_top, house.pitch) else to_crest, to_crest)
    :gable => ridge_meets
    :hip => min(ridge_meets, slope_meets else to_crest)
    // A shed roof that can't meet the old one would only go on climbing.
    :shed => if slope_meets is some(run) and run <= to_crest { run } else { 0 }
  }

  prove if fits_wall(house, wing) and reach > 0 { slope_goes_back(house, wing, reach) }
  max(reach, 0)
}

// How far back the old slope goes behind the top of the new roof. Near the corner of a hip roof,
// that's only as far as the hip.
fn slope_length(house: House, wing: Wing) -> Int {
  claim if fits_wall(house, wing) and has_slope(house, wing.side) {
    result >= 0 and every back: Int { slope_goes_back(house, wing, back) == (0 <= back <= result) }
  }

  to_ridge = house.wall(left_of(wing.side)).length() / 2
  prove every back in 0..=to_ridge {
    if house.roof != :hip and has_slope(house, wing.side) {
      is_on_slope(house, wing, wing.offset + wing.end(), back)
    }
  }

  if house.roof != :hip { return to_ridge }

  // This is in half inches along the wall. A roof with no ridge is taken at the longest slope.
  length = house.wall(wing.side).length()
  top = match wing.roof {
    :gable | :hip => wing.offset + wing.end()
    :shed | :flat => length.clamp(2 * wing.offset, 2 * wing.end())
  }

  prove every back in 0..=min(to_ridge, min(top, 2 * length - top) / 2) {
    if fits_wall(house, wing) { is_on_slope(house, wing, top, back) }
  }

  min(to_ridge, min(top, 2 * length - top) / 2)
}

// How many inches the old roof needs to make up a lead, when it's steeper by `gain`.
fn catch_up(lead: Int, gain: Int) -> Int? {
  claim if result is some(run) { run >= 0 and lead <= 2 * gain * run }
  claim every back: Int {
    if back >= 0 and (result is none or back < (result else 0)) { lead > 2 * gain * back }
  }

  if lead <= 0 { return 0 }
  if gain > 0 { lead.ceil_div(2 * gain) } else { none }
}

// The top of the roof that's built, rounded up to an inch. `building` can be taller, since a shed
// or a hip goes on climbing inside the old roof, to the end of the inch in which they meet.
pub fn Addition.height(self, house: House) -> Int {
  is_climbing = @reach > 0 and @wing.roof is :shed | :hip
  if not is_climbing or house.pitch <= @wing.pitch or @ends_above_hip(house) {
    return @building.height()
  }

  min(@building.height(), meeting_height(house, @wing))
}

// The height at which the old slope overtakes the one from the wing's outer wall, rounded up to an
// inch.
pub fn meeting_height(house: House, wing: Wing) -> Int {
  require house.pitch > wing.pitch

  // The lead is in twelfths of an inch, at the house's wall.
  lead = 12 * (wing.wall_height() - house.wall_height) + wing.pitch * wing.depth
  house.wall_height + (lead * house.pitch).ceil_div(12 * (house.pitch - wing.pitch))
}

// The old roof falls away beyond a hip, so it may not bury the whole of a shed's top edge.
fn Addition.ends_above_hip(self, house: House) -> Bool {
  from_corner = min(@wing.offset, house.wall(@wing.side).length() - @wing.end()) - @wing.overhang
  top_edge = 12 * @wing.wall_height() + @wing.pitch * (@wing.depth + @reach)
  house.roof == :hip
    and @wing.roof == :shed
    and top_edge > 12 * house.wall_height + house.pitch * from_corner
}

// What a boundary distance is measured to.
pub fn Addition.outline(self, with_overhang: Bool) -> Rect {
  if with_overhang { @building.eaves } else { @footprint }
}

// What counts toward lot coverage. Where the roof runs back, the house already covers the ground,
// apart from that under an eave which sticks out past either end of the old roof.
pub fn Addition.ground(self, house: House, with_overhang: Bool) -> List<Rect> {
  if not with_overhang or @reach == 0 { return [@outline(with_overhang)] }

  (wall, back) = (house.wall(@wing.side), @wing.side.opposite())
  (start, end) = (@wing.offset - @wing.overhang, @wing.end() + @wing.overhang)
  var ground: List<Rect> = [wall.ground(start, end, @wing.depth + @wing.overhang)]
  if start < -house.overhang {
    run = @eave_reach(house, @wing.offset)
    ground.push(wall.ground(start, -house.overhang, 0).pushed(back, run))
  }

  if end > wall.length() + house.overhang {
    run = @eave_reach(house, wall.length() - @wing.end())
    ground.push(wall.ground(wall.length() + house.overhang, end, 0).pushed(back, run))
  }

  ground
}

// How far such an eave runs back before all of it is under the old slope, rounded up to an inch.
pub fn Addition.eave_reach(self, house: House, from_corner: Int) -> Int {
  if @wing.roof is :shed | :flat { return @reach }

  // It falls away from the wing, so it's highest where the old roof ends.
  wall_top = parts_per_inch * (@wing.wall_height() - house.wall_height)
  lead = wall_top - 2 * @wing.pitch * (from_corner + house.overhang)
  min(catch_up(lead, house.pitch) else @reach, @reach)
}

// Whether the wing stands in front of any part of one of the house's windows.
pub fn Addition.covers(self, house: House, window: WallWindow, with_overhang: Bool) -> Bool {
  if window.side != @wing.side { return false }

  in_front = house.wall(window.side).ground(window.offset, window.end(), 1)
  if @rises_past_sill(in_front.overlap(@footprint), window) { return true }

  // An overhang covers a window that it cuts across, and not one that it only shelters.
  under_roof = in_front.overlap(@building.eaves)
  with_overhang
    and @rises_past_sill(under_roof, window)
    and @building.lowest_along(under_roof) < (window.head() + roof_thickness) * parts_per_inch
}

fn Addition.rises_past_sill(self, strip: Rect, window: WallWindow) -> Bool {
  claim result
    == (not strip.is_empty() and any spot: Spot {
      spot.is_in(strip) and @building.height_at(spot) > window.sill * parts_per_inch
    })

  not strip.is_empty() and @building.height_at(@building.peak(strip)) > window.sill * parts_per_inch
}
