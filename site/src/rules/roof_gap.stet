// A new roof that doesn't meet the old slope is allowed, and is pointed out. No verdict goes by
// this.
import ./addition { Addition }
import ./building { Spot, parts_per_inch }
import ./property { House }
import ./roof_join { has_met }
import ./roofline { has_slope }
import ./wing { Wing }

pub table RoofGap | note: Str {
  at_wall         | "The new roof doesn't meet the old slope, so rain will collect behind it."
  over_house      | "The new roof doesn't meet the old slope, so its end stands above the old roof."
}

pub fn gap_behind(house: House, wing: Wing) -> RoofGap? {
  spec reach = Addition(house, wing).reach
  claim (result is not none) == (has_slope(house, wing.side) and not has_met(house, wing, reach))
  claim if result is some(gap) { (gap == :at_wall) == (reach == 0) }

  if not house.building().slopes.has(wing.side) { return none }
  addition = Addition(house, wing)
  roof = addition.building

  // The top of the roof's end is in the middle of the wall under it.
  top = roof.height_at(Spot.middle_of(roof.walls, wing.side.opposite()))
  if top <= parts_per_inch * house.wall_height + 2 * house.pitch * addition.reach { return none }
  if addition.reach == 0 { :at_wall } else { :over_house }
}
