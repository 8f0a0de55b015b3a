// The house and the wing from ground level, with the lot lines and daylight planes on either side.
import ../rules/addition { Addition }
import ../rules/daylight { gradient_at }
import ../rules/ground { Rect, Side }
import ../rules/guideline { Guideline }
import ../rules/length { foot }
import ../rules/property { House, Property }
import ../rules/wall { left_of, right_of }
import ./camera { Camera, bearing_of, far_away }
import ./dimensions { Dimension }
import ./drawings { Drawing, Framing, LimitLine, border, extent, fitting_scale }
import ./shell { center_of, middle_of, outward }
import ./space { up }

// The wing from in front of its outer wall, and from whichever side is nearer a lot line.
pub fn elevations(
  property: Property,
  addition: Addition,
  guidelines: [Guideline],
) -> List<Drawing> {
  (outer, lot) = (addition.wing.side, property.lot())
  (one, other) = (left_of(outer), right_of(outer))
  nearer = if addition.footprint.gap_to(lot, one) <= addition.footprint.gap_to(lot, other) {
    one
  } else {
    other
  }

  [outer, nearer].map(from => elevation(property, addition, guidelines, from))
}

fn elevation(
  property: Property,
  addition: Addition,
  guidelines: [Guideline],
  from: Side,
) -> Drawing {
  top = F64(max(property.house.building().height(), addition.building.height()) + foot)
  framing = framing_for(property, addition, from, top)
  dimensions = wing_dimensions(framing.camera, property.house, addition, from)
  limit_lines = [left_of(from), right_of(from)].flat_map(
    side => limits_on(framing.camera, property.lot(), guidelines, side, top)
  )
  Drawing("{from.label} elevation", framing, dimensions, limit_lines: limit_lines)
}

// `top` is the height that's drawn, in inches.
fn framing_for(property: Property, addition: Addition, from: Side, top: F64) -> Framing {
  (width, height, house) = (560.0, 286.0, property.house.building())
  shown = extent(property.lot(), addition).overlap(house.walls.grown(50 * foot)).joined(house.eaves)
  across = F64(if from is :front | :rear { shown.width() } else { shown.depth() })
  scale = fitting_scale(width, height, across, top)
  camera = Camera(center_of(shown).moved(up, top / 2.0), bearing_of(from), 0.0, far_away, scale)
  Framing { width, height, camera, key_top: top * scale / 2.0 + border }
}

// One side's lot line, and its daylight planes.
fn limits_on(
  camera: Camera,
  lot: Rect,
  guidelines: [Guideline],
  side: Side,
  top: F64,
) -> List<LimitLine> {
  base = middle_of(lot, side)
  (from, to) = (camera.project(base), camera.project(base.moved(up, top)))
  var lines: List<LimitLine> = [LimitLine { kind: :lot_line, from, to, label: "{side.label} line" }]
  for rule in guidelines.filter(it => it.kind == :daylight and it.side == side) {
    lines.append(daylight_lines(camera, rule, lot, top))
  }

  lines
}

// A plane is drawn straight up to its start, and sloping from there.
fn daylight_lines(camera: Camera, rule: Guideline, lot: Rect, top: F64) -> List<LimitLine> {
  start_height = F64(rule.limit else return [])
  base = middle_of(lot.pushed(rule.side, -rule.inset), rule.side)
  start = base.moved(up, start_height)
  rise = max(top - start_height, 0.0)
  end = start.moved(up, rise).moved(outward(rule.side), -rise / gradient_at(rule.angle))
  [
    LimitLine { kind: :daylight, from: camera.project(base), to: camera.project(start) },
    LimitLine { kind: :daylight, from: camera.project(start), to: camera.project(end) },
  ]
}

// In the picture's units, the wing's length is this far under the ground, and its height is this
// far beside its eaves.
const under_ground = 20.0
const beside_eaves = 16.0

fn wing_dimensions(
  camera: Camera,
  house: House,
  addition: Addition,
  from: Side,
) -> List<Dimension> {
  (start, end) = (left_of(from), right_of(from))
  footprint = addition.footprint
  under = middle_of(footprint, start).moved(up, -under_ground / camera.scale)
  clear_side = if start == addition.wing.side { start } else { end }
  beside = middle_of(addition.building.eaves, clear_side)
    .moved(outward(clear_side), beside_eaves / camera.scale)
  along = middle_of(footprint, end).minus(middle_of(footprint, start))
  length_name = if from == addition.wing.side { "Addition's width" } else { "Addition's depth" }
  [
    Dimension(camera, under, along, length_name),
    Dimension(camera, beside, up.times(F64(addition.height(house))), "Addition's height"),
  ]
}
