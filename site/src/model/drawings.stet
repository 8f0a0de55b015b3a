// The measured drawings of a submission. They're the model itself, seen without perspective.
import ../rules/addition { Addition }
import ../rules/daylight { gradient_at }
import ../rules/ground { Rect, Side }
import ../rules/guideline { Guideline }
import ../rules/length { foot, length_text }
import ../rules/property { House, Property }
import ../rules/wall { left_of }
import ./camera { Camera, bearing_of, far_away }
import ./marks { Area, Mark, Purpose, move_crowded_figures }
import ./shell { center_of, middle_of, outward }
import ./space { Vector, point, up }

// `key_lines` are the figures that had no room in the picture. They're named, and listed under it.
pub data Drawing {
  title: Text,
  width: F64,
  height: F64,
  camera: Camera,
  marks: List<Mark>,
  key_lines: List<KeyLine> = [],
}

pub data KeyLine { key text: Text, baseline: F64 }

const key_line_height = 21.0

// A long key makes a drawing taller, and never changes its scale.
pub fn Drawing.height_with_key(self) -> F64 {
  last = @key_lines.last() else return @height
  max(@height, @height / 2.0 + last.baseline + key_line_height / 2.0)
}

// Adds each dimension, with its figure where there's room for it. The key starts at `key_top`.
fn Drawing.with_dimensions(self, take dimensions: List<Mark>, key_top: F64) -> Drawing {
  frame = Area { left: -@width / 2.0, top: -@height / 2.0, right: @width / 2.0, bottom: key_top }
  named = move_crowded_figures(edit dimensions, frame)
  key_lines = List.filled_by(named.size, index => KeyLine {
    text: named[index],
    baseline: key_top + F64(index + 1) * key_line_height,
  })

  Drawing { ..self, marks: @marks + dimensions, key_lines }
}

// The room round a drawing for its dimensions, in the picture's units.
const border = 34.0

fn mark(camera: Camera, purpose: Purpose, from: Vector, to: Vector, label: Str) -> Mark {
  Mark { purpose, from: camera.project(from), to: camera.project(to), label }
}

// The label is read off the line itself, so the two can't disagree.
fn dimension(camera: Camera, from: Vector, step: Vector, name: Str) -> Mark {
  inches = step.length().round().to_int_clamped()
  Mark { ..mark(camera, :dimension, from, from.plus(step), length_text(inches)), name }
}

fn fitting_scale(width: F64, height: F64, across: F64, down: F64) -> F64 {
  min((width - 2.0 * border) / across, (height - 2.0 * border) / down)
}

// Everything that a drawing has to take in.
fn extent(lot: Rect, addition: Addition) -> Rect { lot.joined(addition.building.eaves) }

pub fn site_plan(property: Property, addition: Addition) -> Drawing {
  (width, height, lot) = (440.0, 600.0, property.lot())
  shown = extent(lot, addition).grown(5 * foot).pushed(:front, 14 * foot)
  scale = fitting_scale(width, height, F64(shown.width()), F64(shown.depth()))
  camera = Camera(center_of(shown), 0.0, 90.0, far_away, scale)
  beside = border / 2.0 / scale
  var marks: List<Mark> = [
    dimension(
      camera,
      point(0, shown.rear, 0).moved(outward(:rear), beside),
      point(lot.width(), 0, 0),
      "Lot width",
    ),
    dimension(
      camera,
      point(shown.right, 0, 0).moved(outward(:right), beside),
      point(0, lot.depth(), 0),
      "Lot depth",
    ),
  ]

  for side in addition.wing.facings() {
    gap = addition.footprint.gap_to(lot, side)
    start = middle_of(addition.footprint, side)
    if gap > 0 {
      name = "Addition to {side.name} line"
      marks.push(dimension(camera, start, outward(side).times(F64(gap)), name))
    }
  }

  title = "Site plan, with distances from the addition's walls"
  Drawing { title, width, height, camera, marks: [] }.with_dimensions(
    marks + plan_dimensions(camera, property.house, addition),
    F64(shown.depth()) * scale / 2.0,
  )
}

// The wing's width is over the house, far enough back to clear the depth's label if that's no
// further than the house's middle. Its depth is in line with the distance from its outer wall, so
// their labels go on opposite sides.
fn plan_dimensions(camera: Camera, house: House, addition: Addition) -> List<Mark> {
  (wing, footprint) = (addition.wing, addition.footprint)
  (start, back) = (left_of(wing.side), wing.side.opposite())
  clear = max(F64(wing.depth) / 2.0 + 20.0 / camera.scale, 42.0 / camera.scale)
  behind = min(clear, F64(wing.depth + house.wall(start).length()) / 2.0)
  over_house = middle_of(footprint, start).moved(outward(back), behind)
  along = outward(start.opposite()).times(F64(wing.width))
  out = outward(wing.side).times(F64(wing.depth))
  width = dimension(camera, over_house, along, "Addition's width")
  depth = dimension(camera, middle_of(footprint, back), out, "Addition's depth")
  [width, Mark { ..depth, is_label_under: true }]
}

// The wing from in front of its outer wall, and from whichever side is nearer a lot line.
pub fn elevations(
  property: Property,
  addition: Addition,
  guidelines: [Guideline],
) -> List<Drawing> {
  (outer, lot) = (addition.wing.side, property.lot())
  (one, other) = (left_of(outer), left_of(outer).opposite())
  nearer = if addition.footprint.gap_to(lot, one) <= addition.footprint.gap_to(lot, other) {
    one
  } else {
    other
  }

  [outer, nearer].map(from => elevation(property, addition, guidelines, from))
}

fn elevation(
  property: Property,
  addition: Addition,
  guidelines: [Guideline],
  from: Side,
) -> Drawing {
  (width, height, lot) = (560.0, 286.0, property.lot())
  house = property.house.building()
  shown = extent(lot, addition).overlap(house.walls.grown(50 * foot)).joined(house.eaves)
  across = F64(if from is :front | :rear { shown.width() } else { shown.depth() })
  top = F64(max(house.height(), addition.building.height()) + foot)
  scale = fitting_scale(width, height, across, top)
  camera = Camera(center_of(shown).moved(up, top / 2.0), bearing_of(from), 0.0, far_away, scale)

  var marks = List<Mark>()
  for side in [left_of(from), left_of(from).opposite()] {
    line = middle_of(lot, side)
    marks.push(mark(camera, :lot_line, line, line.moved(up, top), "{side.label} line"))
    for rule in guidelines.filter(it => it.kind == :daylight and it.side == side) {
      marks.append(daylight_marks(camera, rule, lot, top))
    }
  }

  Drawing { title: "{from.label} elevation", width, height, camera, marks }.with_dimensions(
    wing_dimensions(camera, property.house, addition, from),
    top * scale / 2.0 + border,
  )
}

// A daylight plane seen edge on.
fn daylight_marks(camera: Camera, rule: Guideline, lot: Rect, top: F64) -> List<Mark> {
  start_height = F64(rule.limit else return [])
  base = middle_of(lot.pushed(rule.side, -rule.inset), rule.side)
  start = base.moved(up, start_height)
  rise = max(top - start_height, 0.0)
  end = start.moved(up, rise).moved(outward(rule.side), -rise / gradient_at(rule.angle))
  [mark(camera, :daylight, base, start, ""), mark(camera, :daylight, start, end, "")]
}

// The wing's length under it, and its height beside it.
fn wing_dimensions(camera: Camera, house: House, addition: Addition, from: Side) -> List<Mark> {
  (start, end) = (left_of(from), left_of(from).opposite())
  footprint = addition.footprint
  under = middle_of(footprint, start).moved(up, -20.0 / camera.scale)
  clear_side = if start == addition.wing.side { start } else { end }
  beside =
    middle_of(addition.building.eaves, clear_side).moved(outward(clear_side), 16.0 / camera.scale)
  along = middle_of(footprint, end).minus(middle_of(footprint, start))
  length_name = if from == addition.wing.side { "Addition's width" } else { "Addition's depth" }
  [
    dimension(camera, under, along, length_name),
    dimension(camera, beside, up.times(F64(addition.height(house))), "Addition's height"),
  ]
}
