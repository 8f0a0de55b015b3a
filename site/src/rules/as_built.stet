// Which parts of the new roof are built, and the proofs that a height and coverage go by those.
// Places and heights are as in roofline.stet.
import ./addition { Addition, meeting_height }
import ./building { Spot, parts_per_inch }
import ./limits { Distance }
import ./property { House }
import ./roof_join { has_met, slope_goes_back, slope_height }
import ./roofline {
  along_wall, fits_wall, has_slope, is_above_house, is_under_wing, new_roof_height, old_roof_height,
  out_from_wall, shapes_are_as_entered, wall_length,
}
import ./wing { Wing }

// No part of the new roof is above its height, unless it's buried in the old one.
pub proof fn nothing_is_built_above_its_height(house: House, wing: Wing, spot: Spot) {
  require fits_wall(house, wing)

  spec addition = Addition(house, wing)
  spec along = along_wall(house, wing.side, spot)
  spec out = out_from_wall(house, wing.side, spot)
  spec surface = new_roof_height(house, wing, along, out)
  spec is_buried = out < 0 and surface <= old_roof_height(house, wing.side, along, out)
  claim if spot.is_in(addition.building.eaves) and not is_buried {
    surface <= addition.height(house) * parts_per_inch
  }

  // The spot is no higher than some place where the slope from the outer wall is still above the
  // old one. That place is `run` behind the house's wall.
  shapes_are_as_entered(house, wing, spot)
  if spot.is_in(addition.building.eaves)
      and not is_buried
      and addition.height(house) < addition.building.height() {
    spec from_corner = min(along, 2 * wall_length(house, wing.side) - along)
    spec run = max(0, if house.roof == :hip { min(-out, from_corner) } else { -out })
    prove addition.reach > 0 and house.pitch > wing.pitch and wing.roof is :shed | :hip
    prove has_slope(house, wing.side) and not is_above_house(house, wing)
    prove not has_met(house, wing, 0)
    prove outer_slope_height(wing, 0) > parts_per_inch * house.wall_height
    prove -out <= 2 * addition.reach
    prove slope_goes_back(house, wing, addition.reach)
    if out < 0 {
      prove old_roof_height(house, wing.side, along, out)
        == parts_per_inch * house.wall_height
          + house.pitch * (if house.roof == :hip { min(-out, from_corner) } else { -out })
      if wing.roof == :shed and house.roof == :hip {
        spec nearest = min(wing.offset, wall_length(house, wing.side) - wing.end()) - wing.overhang
        prove house.pitch * from_corner >= 2 * house.pitch * nearest
        prove surface <= outer_slope_height(wing, 2 * addition.reach)
        prove -out <= from_corner
      }
    }

    prove surface <= outer_slope_height(wing, run)
    slopes_meet_at_the_top(house, wing, run)
  }
}

// The height of the slope from the wing's outer wall, this many half inches behind the house's.
spec fn outer_slope_height(wing: Wing, run: Int) -> Int {
  parts_per_inch * wing.stories * wing.story_height + wing.pitch * (2 * wing.depth + run)
}

// Until the old slope overtakes it, that slope is no higher than where they meet.
proof fn slopes_meet_at_the_top(house: House, wing: Wing, run: Int) {
  require house.pitch > wing.pitch
  require outer_slope_height(wing, run) >= parts_per_inch * house.wall_height + house.pitch * run
  claim outer_slope_height(wing, run) <= meeting_height(house, wing) * parts_per_inch

  spec gain = house.pitch - wing.pitch
  spec lead = 12 * (wing.wall_height() - house.wall_height) + wing.pitch * wing.depth
  spec rise = meeting_height(house, wing) - house.wall_height
  prove lead * house.pitch <= 12 * gain * rise
  prove gain * (2 * lead + wing.pitch * run) <= gain * (24 * rise)
}

// Some of the eave beyond the end of the old roof is still above the old slope, this many inches
// back. `along` is a place under that eave.
spec fn eave_goes_past(house: House, wing: Wing, along: Int, back: Int) -> Bool {
  end = 2 * (wall_length(house, wing.side) + house.overhang)
  any other: Int {
    (if along < 0 { other <= -2 * house.overhang } else { other >= end })
      and new_roof_height(house, wing, other, -2 * back) > slope_height(house, back)
  }
}

// A square inch that the house doesn't already cover counts exactly when it's under the wing. Under
// an eave that runs back beside the old roof, it counts only if some of that eave is built so far.
pub proof fn ground_is_what_is_built(
  house: House,
  wing: Wing,
  with_overhang: Bool,
  x: Distance,
  y: Distance,
) {
  require fits_wall(house, wing), not house.building().outline(with_overhang).covers(x, y)

  spec addition = Addition(house, wing)
  spec middle = Spot { x: 2 * x + 1, y: 2 * y + 1 }
  spec along = along_wall(house, wing.side, middle)
  spec out = out_from_wall(house, wing.side, middle)
  claim addition.ground(house, with_overhang).any(part => part.covers(x, y))
    == (addition.outline(with_overhang).covers(x, y)
      and (out > 0 or addition.reach == 0 or eave_goes_past(house, wing, along, (-out - 1) / 2)))

  shapes_are_as_entered(house, wing, middle)
  if with_overhang and addition.reach > 0 {
    spec back = (-out - 1) / 2
    spec length = wall_length(house, wing.side)
    spec left_run = addition.eave_reach(house, wing.offset)
    spec right_run = addition.eave_reach(house, length - wing.end())
    prove has_slope(house, wing.side) and not is_above_house(house, wing)
    prove slope_goes_back(house, wing, addition.reach)
    prove 0 <= left_run <= addition.reach and 0 <= right_run <= addition.reach
    ground_is_in_three_parts(house, addition, x, y)
    if middle.is_in(addition.building.eaves) and out < 0 {
      prove along < -2 * house.overhang or along > 2 * (length + house.overhang)
      eave_ends_under_the_slope(house, addition, along, back)
    }
  }
}

// The parts are the roof in front of the house's wall, and an eave beyond each end of the old roof.
proof fn ground_is_in_three_parts(house: House, addition: Addition, x: Distance, y: Distance) {
  spec wing = addition.wing

  require addition.reach > 0, fits_wall(house, wing)

  spec middle = Spot { x: 2 * x + 1, y: 2 * y + 1 }
  spec along = along_wall(house, wing.side, middle)
  spec out = out_from_wall(house, wing.side, middle)
  spec length = wall_length(house, wing.side)
  spec back = if along < -2 * house.overhang {
    addition.eave_reach(house, wing.offset)
  } else if along > 2 * (length + house.overhang) {
    addition.eave_reach(house, length - wing.end())
  } else {
    0
  }

  claim addition.ground(house, true).any(part => part.covers(x, y))
    == is_under_wing(wing, along, out, wing.overhang, back)
}

proof fn eave_ends_under_the_slope(house: House, addition: Addition, along: Int, back: Int) {
  spec wing = addition.wing

  require fits_wall(house, wing), 0 <= back < addition.reach
  require not has_met(house, wing, back), not is_above_house(house, wing)

  spec length = wall_length(house, wing.side)
  spec from_corner = if along < 0 { wing.offset } else { length - wing.end() }
  claim eave_goes_past(house, wing, along, back) == (back < addition.eave_reach(house, from_corner))

  spec edge = if along < 0 { -2 * house.overhang } else { 2 * (length + house.overhang) }
  spec highest = new_roof_height(house, wing, edge, -2 * back)
  if wing.roof is :gable | :hip {
    prove highest
      == parts_per_inch * wing.wall_height() - 2 * wing.pitch * (from_corner + house.overhang)
  }

  prove (back < addition.eave_reach(house, from_corner)) == (highest > slope_height(house, back))
}
