import ../rules/fixtures { garage, plain_property, plain_wing }
import ../rules/ground { Side }
import ../rules/guideline { Guideline }
import ../rules/limits
import ../rules/property { HouseRoof, Property }
import ../rules/review { review }
import ../rules/roof_gap { gap_behind }
import ../rules/wing { Wing, WingRoof }
import ./space { area }

const house = plain_property.house

fn new_roof(wing: Wing) -> List<Face> {
  addition_faces(house, Addition(house, wing)).filter(face => face.paint == :new_roof)
}

test "two gables meet in valleys" {
  // The roof is 19' by 13.5' outside the house, and a triangle 16' by 8' over it.
  plan_area = new_roof(plain_wing).sum(face => area(face.polygon) * face.plane.normal.z)
  expect plan_area.is_near((256.5 + 64.0) * 144.0, 0.01)
}

test "a new roof never stops short of an old one that's taller" {
  wing = Wing {
    ..plain_wing,
    roof: each(WingRoof.all),
    pitch: each(1, 2, 3),
    story_height: each(120, 125),
  }

  old_slope = shell.slope_from(house.footprint(), :rear, house.wall_height, 0.5)
  corners = new_roof(wing).flat_map(face => face.polygon)
  innermost = corners.min_by(corner => corner.y) else panic("the roof has corners")
  expect old_slope.distance_to(innermost).abs() < 0.01
}

test "each story has the windows that were asked for" {
  faces = addition_windows(Addition(house, Wing { ..plain_wing, stories: 2 }))
  panes = faces.filter(face => face.paint == :glass)
  expect panes.count(pane => pane.plane.normal == shell.outward(:rear)) == 2 * 2 * 2
  expect panes.count(pane => pane.plane.normal == shell.outward(:right)) == 2 * 2
  expect panes.size == 12
}

test "an upstairs window is a story above the one below it" {
  faces = addition_windows(Addition(house, Wing { ..plain_wing, stories: 2 }))
  sills = faces
    .filter(face => face.paint == :trim)
    .map(frame => frame.polygon[0].z.round().to_int_clamped())
  expect Set.of(sills) == Set.of([28, 148])
}

test "an eave at the house's corner stops there, and doesn't run on across the side windows" {
  // The eave is 7' to 9' up, and the ridge runs back 10' 6" over walls that are 18' high.
  tall_house = House { ..house, wall_height: 216, pitch: 4, overhang: each(0, 12) }
  wing = Wing { ..plain_wing, offset: 0, width: 300, story_height: 108, pitch: 12, overhang: 24 }
  corners = addition_faces(tall_house, Addition(tall_house, wing)).flat_map(face => face.polygon)
  beside_house = corners.filter(corner => corner.x > 600.01)
  expect beside_house.map(corner => corner.y.round()).min() == 660.0
}

// The height of the old roof over a point, or of the top of the wall that the point is beside.
fn skyline(existing: Building, point: space.Vector) -> F64 {
  is_over_roof = column_over(existing.eaves).all(edge => edge.distance_to(point) < 0.01)
  area = existing.outline(is_over_roof)
  spot = building.Spot {
    x: (2.0 * point.x).round().to_int_clamped(2 * area.left, 2 * area.right),
    y: (2.0 * point.y).round().to_int_clamped(2 * area.front, 2 * area.rear),
  }

  F64(existing.height_at(spot)) / F64(building.parts_per_inch)
}

// The review relies on this when it looks only at the windows in the wing's own wall.
test "behind the wall that it stands against, all of the addition is above the house" (
  any_house: House,
  any_wing: Wing,
  near_corner: limits.Overhang?,
) {
  set_time_limit(120s)
  wing = Wing { ..any_wing, offset: near_corner else any_wing.offset }.fitted_to(any_house)
  wall = side_plane(any_house.footprint(), wing.side)
  for face in addition_faces(any_house, Addition(any_house, wing)) {
    for corner in face.polygon.filter(it => wall.distance_to(it) < -0.01) {
      // The skyline is taken at the nearest half inch, where the steepest roof is 3/8" higher.
      expect corner.z > skyline(any_house.building(), corner) - 0.4
    }
  }
}

// A wing near a corner, and not much taller than the house's walls, so that the roofs often join.
data Join {
  house_roof: HouseRoof,
  pitches: (limits.RoofPitch, limits.RoofPitch),
  overhangs: (limits.Overhang, limits.Overhang),
  side: Side,
  from_corner: limits.Overhang,
  is_at_right_end: Bool,
  extra_width: u8,
  extra_depth: limits.Overhang,
  story_height: limits.StoryHeight,
}

fn Join.built(self, roof: WingRoof) -> (Property, Addition) {
  Join { side, story_height, .. } = self

  // Every wing stays on the lot, with the house this far from the left line.
  existing = House {
    ..house,
    from_left: 240,
    roof: @house_roof,
    pitch: @pitches.0,
    overhang: @overhangs.0,
  }

  (width, depth) = (72 + Int(@extra_width), 36 + @extra_depth)
  spare = existing.wall(side).length() - width
  offset = if @is_at_right_end { max(spare - @from_corner, 0) } else { min(@from_corner, spare) }
  (pitch, overhang) = (@pitches.1, @overhangs.1)
  wing = Wing { ..plain_wing, side, offset, width, depth, story_height, roof, pitch, overhang }
  (Property { ..plain_property, house: existing }, Addition(existing, wing))
}

fn figure(rule: Guideline, property: Property, addition: Addition) -> Int {
  review(property, addition, [rule])[0].measured else panic("the rule has a limit")
}

// The model's corners are only within a thousandth of an inch.
fn rounded_up(inches: F64) -> Int { (inches - 0.001).ceil().to_int_clamped() }

// The faces are cut by planes in floating point, and share no arithmetic with the verdicts.
test "a height is the top of the model, rounded up to an inch" (joins: [Join; 8]) {
  set_time_limit(120s)
  for join in joins {
    for roof in WingRoof.all {
      (property, addition) = join.built(roof)
      corners = addition_faces(property.house, addition).flat_map(face => face.polygon)
      top = corners.map(corner => rounded_up(corner.z)).max() else panic("the wing has corners")
      expect figure(Guideline { kind: :height, limit: 0 }, property, addition) == top
      expect figure(Guideline { kind: :ridge, limit: 0 }, property, addition)
        == property.house.building().height() - top
    }
  }
}

// The ground that the model's new roof adds to the old one's. An eave beside the house counts as a
// rectangle, as far back as any of it goes.
fn added_ground(existing: Building, side: Side, faces: [Face]) -> F64 {
  roof = faces.filter(face => face.paint == :new_roof)
  wall = side_plane(existing.walls, side)
  in_front = cut_away(coat(roof, [wall.flipped()], :new_roof), column_over(existing.eaves))
  var ground = in_front.sum(face => area(face.polygon) * face.plane.normal.z)
  for end in [left_of(side), left_of(side).opposite()] {
    edge = side_plane(existing.eaves, end)
    corners = coat(roof, [edge.flipped()], :new_roof).flat_map(face => face.polygon)
    width = corners.map(corner => rounded_up(edge.distance_to(corner))).max() else continue
    back = corners.map(corner => rounded_up(-wall.distance_to(corner))).max() else continue
    ground += F64(width * back)
  }

  ground
}

test "coverage with overhangs is the ground under the model's roofs" (joins: [Join; 8]) {
  set_time_limit(120s)
  for join in joins {
    for roof in WingRoof.all {
      (property, addition) = join.built(roof)
      existing = property.house.building()
      added = added_ground(existing, join.side, addition_faces(property.house, addition))
      expect figure(Guideline { kind: :coverage, limit: 0 }, property, addition)
        == existing.eaves.area() + added.round().to_int_clamped()
    }
  }
}

test "a roof has a note just when the model's end is above the old slope" (joins: [Join; 8]) {
  set_time_limit(120s)
  for join in joins {
    for roof in WingRoof.all {
      (property, addition) = join.built(roof)
      (existing, side) = (property.house.building(), join.side)
      slope = slope_from(existing.walls, side, existing.wall_height, F64(existing.pitch) / 12.0)
      end = side_plane(addition.building.walls, side.opposite())
      corners = addition_faces(property.house, addition).flat_map(face => face.polygon)
      is_above = corners.any(it => end.distance_to(it) > -0.001 and slope.distance_to(it) > 0.001)
      expect (gap_behind(property.house, addition.wing) is not none)
        == (existing.slopes.has(side) and is_above)
    }
  }
}

test "a structure over 3' high is drawn as a building, and not as a deck" {
  (wall_height, is_deck) = each((0, true), (36, true), (37, false), (48, false), (49, false))
  faces = structure_faces(Structure { ..garage, wall_height })
  expect faces.any(face => face.paint == :deck) == is_deck
  expect faces.any(face => face.paint == :old_roof and face.plane.normal.z < 1.0) != is_deck
}
