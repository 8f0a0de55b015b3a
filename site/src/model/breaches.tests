import ../rules/fixtures { plain_property, plain_wing }
import ../rules/limits { Angle, Overhang, RoofPitch, Stories }
import ../rules/property { HouseRoof }
import ../rules/review { review }
import ../rules/wing { Wing, WingRoof }
import ./buildings { addition_faces }
import ./space { area }

fn colored(
  rules: [Guideline],
  wing: Wing = plain_wing,
  property: Property = plain_property,
) -> List<Face> {
  addition = Addition(property.house, wing)
  faces = addition_faces(property.house, addition)
  breach_faces(property, addition, faces, review(property, addition, rules))
}

// The ground under the colored part of the roof, in square inches.
fn plan_area(coats: [Face]) -> F64 {
  coats.sum(face => area(face.polygon) * max(face.plane.normal.z, 0.0)).round()
}

test "just the part that's over a setback line is colored, with its overhang if that counts" {
  // The wall is 2' over the line. The wing is 192" wide, and its roof 228".
  rear = Guideline { kind: :setback, side: :rear, limit: 420 }
  expect plan_area(colored([rear])) == 228.0 * 42.0
  expect plan_area(colored([Guideline { ..rear, counts_overhang: false }])) == 192.0 * 24.0
  expect colored([Guideline { ..rear, limit: 378 }]) == []
}

test "just the part that's above a daylight plane is colored" {
  // The plane starts 4" above the eave's wall, 18" in. It catches up with the roof 30" further in.
  plane = Guideline { kind: :daylight, side: :left, limit: 105, inset: 360, counts_overhang: false }
  xs = colored([plane]).flat_map(face => face.polygon).map(corner => corner.x.round())
  expect (xs.min(), xs.max()) == (360.0, 390.0)
}

test "each limit on height colors what's above it" {
  rule = each(
    Guideline { kind: :height, limit: 120 },
    Guideline { kind: :ridge, limit: 90 },
    Guideline { kind: :stories, limit: 1 },
  )
  corners = colored([rule], wing: Wing { ..plain_wing, stories: 2 }).flat_map(face => face.polygon)
  expect corners.map(corner => corner.z.round()).min() == 120.0
}

test "only the upstairs windows that overlook a neighbor are colored" {
  privacy = Guideline { kind: :privacy, side: :right, limit: 500 }
  addition = Addition(plain_property.house, Wing { ..plain_wing, stories: 2 })
  faces = overlooking_windows(addition, review(plain_property, addition, [privacy]))
  panes = faces.filter(face => face.paint == :overlooking)
  expect panes.size == 2
  expect panes.flat_map(pane => pane.polygon).all(corner => corner.x == 552.0 and corner.z > 120.0)
}

test "a roof over the lot line is colored without any guideline" {
  expect plan_area(colored([], wing: Wing { ..plain_wing, side: :left })) == 228.0 * 42.0
}

test "a covered window is shown without any guideline" {
  var house = plain_property.house
  house.windows =
    [30, 300].map(offset => WallWindow { side: :rear, offset, sill: 36, width: 36, height: 48 })
  shown = covered_openings(house, Addition(house, plain_wing), [])
  expect shown.map(face => face.polygon[0]) == [space.point(570, 660, 36)]
}

data Case {
  house_roof: HouseRoof,
  house_pitch: RoofPitch,
  side: Side,
  offset: u8,
  extra_width: u8,
  extra_depth: u8,
  stories: Stories,
  roof: WingRoof,
  pitch: RoofPitch,
  overhang: Overhang,
  line: Side,
  angle: Angle,
  counts_overhang: Bool,
}

fn Case.built(self) -> (Property, Wing) {
  Case { side, stories, roof, pitch, overhang, .. } = self
  var property = plain_property
  (property.house.roof, property.house.pitch) = (@house_roof, @house_pitch)
  (offset, width, depth) = (Int(@offset), 72 + Int(@extra_width), 36 + Int(@extra_depth))
  wing = Wing { ..plain_wing, side, offset, width, depth, stories, roof, pitch, overhang }
  (property, wing.fitted_to(property.house))
}

test "a wing that just meets a limit isn't colored, and one that's an inch past it is" (
  case: Case,
) {
  var (property, wing) = case.built()

  // The lot is large enough that no wall is colored for crossing its line.
  (property.lot_width, property.lot_depth) = (1400, 1400)
  (property.house.from_left, property.house.from_front) = (400, 400)
  kind = each(guideline.Kind.setback, :height)
  rule = Guideline { kind, side: case.line, limit: 0, counts_overhang: case.counts_overhang }
  addition = Addition(property.house, wing)
  limit = review(property, addition, [rule])[0].measured else panic("the rule has a limit")
  stricter = if kind == :setback { limit + 1 } else { limit - 1 }

  expect colored([Guideline { ..rule, limit }], wing: wing, property: property) == []
  expect colored([Guideline { ..rule, limit: stricter }], wing: wing, property: property) != []
}

test "the inch of roof that's buried in the house adds nothing to its height" {
  // The roofs meet 37.3" back and 172.9" up. At 38" back, the shed roof would be 173.3" up.
  var property = plain_property
  (property.house.roof, property.house.pitch) = (:front_gable, 17)
  wing = Wing { ..plain_wing, side: :right, depth: 42, roof: :shed, pitch: 8 }
  addition = Addition(property.house, wing)
  expect (addition.reach, addition.height(property.house)) == (38, 173)
  corners = addition_faces(property.house, addition).flat_map(face => face.polygon)
  expect corners.map(corner => (corner.z * 10.0).round()).max() == 1729.0
}

// The faces are cut by planes in floating point, and share no arithmetic with the verdicts.
test "the figure for a daylight plane is that of the worst corner in the model" (case: Case) {
  Case { pitch, angle, counts_overhang, .. } = case
  (property, wing) = case.built()
  addition = Addition(property.house, wing)
  rule = Guideline { kind: :daylight, side: case.line, limit: 96, angle, counts_overhang }

  counted = column_over(addition.building.outline(counts_overhang))
  faces = coat(addition_faces(property.house, addition), counted, :too_shady)
  surface = daylight_surface(rule, 96, property.lot())
  excesses = faces
    .flat_map(face => face.polygon)
    .map(corner => surface.distance_to(corner) / surface.normal.z)
  worst = excesses.max() else panic("the wing has corners")
  measured = review(property, addition, [rule])[0].measured else panic("the rule has a limit")

  // The figure is rounded up. So is the reach, which can bury the last inch of roof in the house.
  buried_inch = if addition.reach > 0 { F64(pitch) / 12.0 + gradient_at(angle) } else { 0.0 }

  expect worst - 0.05 <= F64(measured) < worst + 1.05 + buried_inch
}

test "a window that only the overhang crosses is shown if a guideline counts overhangs" {
  var property = plain_property
  property.house.windows = [WallWindow { side: :rear, offset: 24, sill: 96, width: 24, height: 24 }]
  (addition, counts_overhang) = (Addition(property.house, plain_wing), each(false, true))
  findings = review(property, addition, [Guideline { kind: :windows, counts_overhang }])
  expect covered_windows(property.house, addition, findings).size
    == if counts_overhang { 1 } else { 0 }
}
