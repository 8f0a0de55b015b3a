// The lot from above, with its size, the wing's, and the wing's distances to the lot lines.
import ../rules/addition { Addition }
import ../rules/ground { Rect }
import ../rules/length { foot }
import ../rules/property { House, Property }
import ../rules/wall { left_of, right_of }
import ../rules/wing { Wing }
import ./camera { Camera, far_away }
import ./dimensions { Dimension }
import ./drawings { Drawing, Framing, border, extent, fitting_scale }
import ./shell { center_of, middle_of, outward }
import ./space { point }

pub fn site_plan(property: Property, addition: Addition) -> Drawing {
  lot = property.lot()
  shown = extent(lot, addition).grown(5 * foot).pushed(:front, 14 * foot)
  framing = framing_for(shown)
  dimensions = lot_dimensions(framing.camera, lot, shown)
    + distances_to_lines(framing.camera, lot, addition)
    + wing_dimensions(framing.camera, property.house, addition)
  Drawing("Site plan, with distances from the addition's walls", framing, dimensions)
}

fn framing_for(shown: Rect) -> Framing {
  (width, height) = (440.0, 600.0)
  scale = fitting_scale(width, height, F64(shown.width()), F64(shown.depth()))
  camera = Camera(center_of(shown), 0.0, 90.0, far_away, scale)
  Framing { width, height, camera, key_top: F64(shown.depth()) * scale / 2.0 }
}

// These run down the middle of the border.
fn lot_dimensions(camera: Camera, lot: Rect, shown: Rect) -> List<Dimension> {
  beside = border / 2.0 / camera.scale
  behind_lot = point(0, shown.rear, 0).moved(outward(:rear), beside)
  right_of_lot = point(shown.right, 0, 0).moved(outward(:right), beside)
  [
    Dimension(camera, behind_lot, point(lot.width(), 0, 0), "Lot width"),
    Dimension(camera, right_of_lot, point(0, lot.depth(), 0), "Lot depth"),
  ]
}

fn distances_to_lines(camera: Camera, lot: Rect, addition: Addition) -> List<Dimension> {
  addition.wing.facings().filter_map(side => {
    gap = addition.footprint.gap_to(lot, side)
    if gap <= 0 { return none }
    start = middle_of(addition.footprint, side)
    Dimension(camera, start, outward(side).times(F64(gap)), "Addition to {side.name} line")
  })
}

// The depth is in line with the outer wall's distance, so their figures go on opposite sides.
fn wing_dimensions(camera: Camera, house: House, addition: Addition) -> List<Dimension> {
  (wing, footprint) = (addition.wing, addition.footprint)
  (start, back) = (left_of(wing.side), wing.side.opposite())
  behind_middle = inches_to_width_line(camera, house, wing)
  over_house = middle_of(footprint, start).moved(outward(back), behind_middle)
  along = outward(right_of(wing.side)).times(F64(wing.width))
  out = outward(wing.side).times(F64(wing.depth))
  width = Dimension(camera, over_house, along, "Addition's width")
  depth = Dimension(camera, middle_of(footprint, back), out, "Addition's depth")
  [width, Dimension { ..depth, place: :under }]
}

// In the picture's units, the width's line is at least this far behind the house's wall, which is
// room for its own figure, and this far from the wing's middle, where the depth's figure is.
const clear_of_house_wall = 20.0
const clear_of_depth_figure = 42.0

// How far back from the wing's middle its width is drawn, which is never past the house's middle.
// This only places the line. Its figure is placed later, with the others, by `place_figures`.
fn inches_to_width_line(camera: Camera, house: House, wing: Wing) -> F64 {
  behind_wall = F64(wing.depth) / 2.0 + clear_of_house_wall / camera.scale
  house_middle = F64(wing.depth + house.wall(left_of(wing.side)).length()) / 2.0
  min(max(behind_wall, clear_of_depth_figure / camera.scale), house_middle)
}
