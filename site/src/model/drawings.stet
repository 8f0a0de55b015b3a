// The measured drawings of a submission. They're the model itself, seen without perspective.
import ../rules/addition { Addition }
import ../rules/daylight { gradient_at }
import ../rules/ground { Rect, Side }
import ../rules/guideline { Guideline }
import ../rules/length { foot }
import ../rules/property { House, Property }
import ../rules/wall { left_of }
import ./camera { Camera, Pixel, bearing_of, far_away }
import ./dimensions { Area, Dimension, place_figures }
import ./shell { center_of, middle_of, outward }
import ./space { Vector, point, up }

// `key_lines` are the figures that had no room in the picture. They're named, and listed under it.
pub data Drawing {
  title: Text,
  width: F64,
  height: F64,
  camera: Camera,
  limit_lines: List<LimitLine>,
  dimensions: List<Dimension> = [],
  key_lines: List<KeyLine> = [],
}

// A lot line or a daylight plane, seen edge on.
pub data LimitLine { kind: LimitKind, from: Pixel, to: Pixel, label: Text? = none }

pub type LimitKind = lot_line | daylight

pub data KeyLine { key text: Text, baseline: F64 }

const key_line_height = 21.0

// A long key makes a drawing taller, and never changes its scale.
pub fn Drawing.height_with_key(self) -> F64 {
  last = @key_lines.last() else return @height
  max(@height, @height / 2.0 + last.baseline + key_line_height / 2.0)
}

// Adds each dimension, with its figure where there's room for it. The key starts at `key_top`.
fn Drawing.with_dimensions(self, dimensions: [Dimension], key_top: F64) -> Drawing {
  frame = Area { left: -@width / 2.0, top: -@height / 2.0, right: @width / 2.0, bottom: key_top }
  placed = place_figures(dimensions, frame)
  listed = placed.filter(it => it.place == :in_key)
  key_lines = List.filled_by(listed.size, index => KeyLine {
    text: "{listed[index].name}: {listed[index].figure}",
    baseline: key_top + F64(index + 1) * key_line_height,
  })

  Drawing { ..self, dimensions: placed, key_lines }
}

// The room round a drawing for its dimensions, in the picture's units.
const border = 34.0

fn limit_line(
  camera: Camera,
  kind: LimitKind,
  from: Vector,
  to: Vector,
  label: Text? = none,
) -> LimitLine {
  LimitLine { kind, from: camera.project(from), to: camera.project(to), label }
}

fn fitting_scale(width: F64, height: F64, across: F64, down: F64) -> F64 {
  min((width - 2.0 * border) / across, (height - 2.0 * border) / down)
}

// Everything that a drawing has to take in.
fn extent(lot: Rect, addition: Addition) -> Rect { lot.joined(addition.building.eaves) }

pub fn site_plan(property: Property, addition: Addition) -> Drawing {
  (width, height, lot) = (440.0, 600.0, property.lot())
  shown = extent(lot, addition).grown(5 * foot).pushed(:front, 14 * foot)
  scale = fitting_scale(width, height, F64(shown.width()), F64(shown.depth()))
  camera = Camera(center_of(shown), 0.0, 90.0, far_away, scale)
  beside = border / 2.0 / scale
  var dimensions: List<Dimension> = [
    Dimension(
      camera,
      point(0, shown.rear, 0).moved(outward(:rear), beside),
      point(lot.width(), 0, 0),
      "Lot width",
    ),
    Dimension(
      camera,
      point(shown.right, 0, 0).moved(outward(:right), beside),
      point(0, lot.depth(), 0),
      "Lot depth",
    ),
  ]

  for side in addition.wing.facings() {
    gap = addition.footprint.gap_to(lot, side)
    start = middle_of(addition.footprint, side)
    if gap > 0 {
      name = "Addition to {side.name} line"
      dimensions.push(Dimension(camera, start, outward(side).times(F64(gap)), name))
    }
  }

  title = "Site plan, with distances from the addition's walls"
  Drawing { title, width, height, camera, limit_lines: [] }.with_dimensions(
    dimensions + plan_dimensions(camera, property.house, addition),
    F64(shown.depth()) * scale / 2.0,
  )
}

// The wing's width is over the house, far enough back to clear the depth's label if that's no
// further than the house's middle. Its depth is in line with the distance from its outer wall, so
// their labels go on opposite sides.
fn plan_dimensions(camera: Camera, house: House, addition: Addition) -> List<Dimension> {
  (wing, footprint) = (addition.wing, addition.footprint)
  (start, back) = (left_of(wing.side), wing.side.opposite())
  clear = max(F64(wing.depth) / 2.0 + 20.0 / camera.scale, 42.0 / camera.scale)
  behind = min(clear, F64(wing.depth + house.wall(start).length()) / 2.0)
  over_house = middle_of(footprint, start).moved(outward(back), behind)
  along = outward(start.opposite()).times(F64(wing.width))
  out = outward(wing.side).times(F64(wing.depth))
  width = Dimension(camera, over_house, along, "Addition's width")
  depth = Dimension(camera, middle_of(footprint, back), out, "Addition's depth")
  [width, Dimension { ..depth, place: :under }]
}

// The wing from in front of its outer wall, and from whichever side is nearer a lot line.
pub fn elevations(
  property: Property,
  addition: Addition,
  guidelines: [Guideline],
) -> List<Drawing> {
  (outer, lot) = (addition.wing.side, property.lot())
  (one, other) = (left_of(outer), left_of(outer).opposite())
  nearer = if addition.footprint.gap_to(lot, one) <= addition.footprint.gap_to(lot, other) {
    one
  } else {
    other
  }

  [outer, nearer].map(from => elevation(property, addition, guidelines, from))
}

fn elevation(
  property: Property,
  addition: Addition,
  guidelines: [Guideline],
  from: Side,
) -> Drawing {
  (width, height, lot) = (560.0, 286.0, property.lot())
  house = property.house.building()
  shown = extent(lot, addition).overlap(house.walls.grown(50 * foot)).joined(house.eaves)
  across = F64(if from is :front | :rear { shown.width() } else { shown.depth() })
  top = F64(max(house.height(), addition.building.height()) + foot)
  scale = fitting_scale(width, height, across, top)
  camera = Camera(center_of(shown).moved(up, top / 2.0), bearing_of(from), 0.0, far_away, scale)

  var limit_lines = List<LimitLine>()
  for side in [left_of(from), left_of(from).opposite()] {
    line = middle_of(lot, side)
    limit_lines.push(
      limit_line(camera, :lot_line, line, line.moved(up, top), label: "{side.label} line")
    )
    for rule in guidelines.filter(it => it.kind == :daylight and it.side == side) {
      limit_lines.append(daylight_lines(camera, rule, lot, top))
    }
  }

  Drawing { title: "{from.label} elevation", width, height, camera, limit_lines }.with_dimensions(
    wing_dimensions(camera, property.house, addition, from),
    top * scale / 2.0 + border,
  )
}

// A daylight plane seen edge on.
fn daylight_lines(camera: Camera, rule: Guideline, lot: Rect, top: F64) -> List<LimitLine> {
  start_height = F64(rule.limit else return [])
  base = middle_of(lot.pushed(rule.side, -rule.inset), rule.side)
  start = base.moved(up, start_height)
  rise = max(top - start_height, 0.0)
  end = start.moved(up, rise).moved(outward(rule.side), -rise / gradient_at(rule.angle))
  [limit_line(camera, :daylight, base, start), limit_line(camera, :daylight, start, end)]
}

// The wing's length under it, and its height beside it.
fn wing_dimensions(
  camera: Camera,
  house: House,
  addition: Addition,
  from: Side,
) -> List<Dimension> {
  (start, end) = (left_of(from), left_of(from).opposite())
  footprint = addition.footprint
  under = middle_of(footprint, start).moved(up, -20.0 / camera.scale)
  clear_side = if start == addition.wing.side { start } else { end }
  beside =
    middle_of(addition.building.eaves, clear_side).moved(outward(clear_side), 16.0 / camera.scale)
  along = middle_of(footprint, end).minus(middle_of(footprint, start))
  length_name = if from == addition.wing.side { "Addition's width" } else { "Addition's depth" }
  [
    Dimension(camera, under, along, length_name),
    Dimension(camera, beside, up.times(F64(addition.height(house))), "Addition's height"),
  ]
}
