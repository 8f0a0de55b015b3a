// Where the new roof ends over the house, and the proof that it ends there. Places and heights are
// as in roofline.stet, and `back` is in whole inches from the house's wall.
import ./addition { Addition }
import ./building { Spot, parts_per_inch }
import ./property { House }
import ./roofline { fits_wall, has_slope, new_roof_height, old_roof_height }
import ./wing { Wing }

// A gable or a hip is highest along its middle, and a shed or a flat roof is as high all across.
spec fn is_at_top(wing: Wing, along: Int) -> Bool {
  if wing.roof is :gable | :hip {
    along == 2 * wing.offset + wing.width
  } else {
    2 * wing.offset <= along <= 2 * (wing.offset + wing.width)
  }
}

// The height that the old slope would have, if it never ended.
pub spec fn slope_height(house: House, back: Int) -> Int {
  parts_per_inch * house.wall_height + 2 * back * house.pitch
}

// This place is under the top of the new roof, and on the old slope that faces the wing.
pub spec fn is_on_slope(house: House, wing: Wing, along: Int, back: Int) -> Bool {
  is_at_top(wing, along)
    and old_roof_height(house, wing.side, along, -2 * back) == slope_height(house, back)
}

// The old slope goes back this far, without passing a ridge or a hip.
pub spec fn slope_goes_back(house: House, wing: Wing, back: Int) -> Bool {
  has_slope(house, wing.side)
    and back >= 0
    and any along: Int { is_on_slope(house, wing, along, back) }
}

// No part of the new roof is above the old slope, this far back.
pub spec fn has_met(house: House, wing: Wing, back: Int) -> Bool {
  new_roof_height(house, wing, 2 * wing.offset + wing.width, -2 * back) <= slope_height(house, back)
}

spec fn can_meet(house: House, wing: Wing) -> Bool {
  any back: Int {
    slope_goes_back(house, wing, back) and has_met(house, wing, back)
  }
}

spec fn stops_at_wall(house: House, wing: Wing) -> Bool {
  not has_slope(house, wing.side)
    or wing.stories * wing.story_height >= house.building().height()
    or (wing.roof == :shed and not can_meet(house, wing))
}

// `Addition.new` claims this of its `reach`.
pub spec fn is_join(house: House, wing: Wing, reach: Int) -> Bool {
  if stops_at_wall(house, wing) { return reach == 0 }

  // It runs back until it meets the old slope or the slope ends, whichever comes first.
  slope_goes_back(house, wing, reach)
    and (has_met(house, wing, reach) or not slope_goes_back(house, wing, reach + 1))
    and every back in 0..reach { not has_met(house, wing, back) }
}

// Nobody is shown a roof that ends in the air, where it could have been joined to the house.
pub proof fn no_gap_is_left(house: House, wing: Wing, along: Int) {
  require fits_wall(house, wing)
  require wing.stories * wing.story_height < house.building().height(), can_meet(house, wing)

  spec reach = Addition(house, wing).reach
  claim new_roof_height(house, wing, along, -2 * reach) <= slope_height(house, reach)
}

// Nor is a wing judged by a roof that runs back over anything but the near half of the house.
pub proof fn runs_back_over_the_house(house: House, wing: Wing, spot: Spot) {
  require fits_wall(house, wing)

  spec addition = Addition(house, wing)
  spec walls = house.footprint()
  claim if spot.is_in(addition.building.walls) and not spot.is_in(addition.footprint) {
    spot.is_in(walls)
      and spot.distance_inside(walls, wing.side)
        <= spot.distance_inside(walls, wing.side.opposite())
  }
}
