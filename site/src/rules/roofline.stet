// What the entries mean for the two roofs, as someone with a tape measure would put it, and the
// proof that the shapes which are reviewed agree. The code that builds them uses none of this.
//
// A place is some half inches `along` the wall that the wing stands against, from its left end, and
// some half inches `out` from that wall. Over the house, `out` is negative.
import ./addition { Addition }
import ./building { Spot, parts_per_inch, roof_thickness }
import ./ground { Side }
import ./property { House }
import ./wing { Wing }

pub spec fn along_wall(house: House, side: Side, spot: Spot) -> Int {
  match side {
    :front => spot.x - 2 * house.from_left
    :rear => 2 * (house.from_left + house.width) - spot.x
    :left => 2 * (house.from_front + house.depth) - spot.y
    :right => spot.y - 2 * house.from_front
  }
}

pub spec fn out_from_wall(house: House, side: Side, spot: Spot) -> Int {
  match side {
    :front => 2 * house.from_front - spot.y
    :rear => spot.y - 2 * (house.from_front + house.depth)
    :left => 2 * house.from_left - spot.x
    :right => spot.x - 2 * (house.from_left + house.width)
  }
}

pub spec fn wall_length(house: House, side: Side) -> Int {
  if side is :front | :rear { house.width } else { house.depth }
}

// The page sees to this, by `Wing.fitted_to`.
pub spec fn fits_wall(house: House, wing: Wing) -> Bool {
  wing.offset + wing.width <= wall_length(house, wing.side)
}

// Whether the old roof slopes up from this wall, where the others have a gable end or a flat roof.
pub spec fn has_slope(house: House, side: Side) -> Bool {
  house.roof == :hip
    or house.roof == (if side is :front | :rear { :side_gable } else { :front_gable })
}

// Heights are in parts of an inch.
pub spec fn old_roof_height(house: House, side: Side, along: Int, out: Int) -> Int {
  across = if side is :front | :rear { house.depth } else { house.width }
  from_wall = min(-out, 2 * across + out)
  from_corner = min(along, 2 * wall_length(house, side) - along)
  run = match house.roof {
    :flat => 0
    :hip => min(from_wall, from_corner)
    :side_gable | :front_gable => if has_slope(house, side) { from_wall } else { from_corner }
  }

  parts_per_inch * house.wall_height + house.pitch * run
}

pub spec fn new_roof_height(house: House, wing: Wing, along: Int, out: Int) -> Int {
  from_side = min(along - 2 * wing.offset, 2 * (wing.offset + wing.width) - along)
  from_outer_wall = 2 * wing.depth - out
  run = match wing.roof {
    :flat => 0
    :shed => from_outer_wall
    :gable => from_side
    :hip if is_above_house(house, wing) => min(min(from_side, from_outer_wall), out)
    :hip => min(from_side, from_outer_wall)
  }

  parts_per_inch * wing.stories * wing.story_height + wing.pitch * run
}

// Even the underside of the new eaves is as high as the top of the house.
pub spec fn is_above_house(house: House, wing: Wing) -> Bool {
  drop = if wing.roof == :flat { 0 } else { wing.overhang * wing.pitch }
  12 * (wing.stories * wing.story_height - roof_thickness) - drop >= 12 * house.building().height()
}

// Whether a place is under the wing, when that's taken `beyond` inches past its three outside walls
// and `back` inches over the house.
pub spec fn is_under_wing(wing: Wing, along: Int, out: Int, beyond: Int, back: Int) -> Bool {
  2 * (wing.offset - beyond) <= along <= 2 * (wing.offset + wing.width + beyond)
    and -2 * back <= out <= 2 * (wing.depth + beyond)
}

// Every verdict is about these outlines and heights.
pub proof fn shapes_are_as_entered(house: House, wing: Wing, spot: Spot) {
  spec addition = Addition(house, wing)
  spec along = along_wall(house, wing.side, spot)
  spec out = out_from_wall(house, wing.side, spot)
  spec eaves_back = if is_above_house(house, wing) { wing.overhang } else { addition.reach }

  claim spot.is_in(addition.footprint) == is_under_wing(wing, along, out, 0, 0)
  claim spot.is_in(addition.building.walls) == is_under_wing(wing, along, out, 0, addition.reach)
  claim spot.is_in(addition.building.eaves)
    == is_under_wing(wing, along, out, wing.overhang, eaves_back)

  claim addition.building.height_at(spot) == new_roof_height(house, wing, along, out)
  claim house.building().height_at(spot) == old_roof_height(house, wing.side, along, out)
}
