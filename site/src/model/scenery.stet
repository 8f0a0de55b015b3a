// The ground, which is drawn in this order under everything else.
import ../rules/ground { Rect, Side }
import ../rules/length { foot }
import ../rules/property { Property }
import ./paint { Face, Paint, sun }
import ./shell { column_over, level, side_plane }
import ./space { Polygon, clip, parallelogram, point, section }

const margin = 5 * foot
const sidewalk_width = 5 * foot
const street_width = 14 * foot
const soil_depth = 2 * foot

// The lot, with a little of the neighbors' land and of the street.
fn base(lot: Rect) -> Rect {
  lot.grown(margin).pushed(:front, sidewalk_width + street_width - margin)
}

pub fn flat(area: Rect, paint: Paint) -> Face {
  corner = point(area.left, area.front, 0)
  polygon = parallelogram(corner, point(area.width(), 0, 0), point(0, area.depth(), 0))
  Face { polygon, plane: level(0), paint }
}

// The strip just inside one side of an area.
pub fn strip_inside(area: Rect, side: Side, width: Int) -> Rect {
  across = if side is :front | :rear { area.depth() } else { area.width() }
  area.pushed(side.opposite(), min(width - across, 0))
}

pub fn ground_faces(property: Property) -> List<Face> {
  (lot, house) = (property.lot(), property.house.footprint())
  land = base(lot)
  door = (house.left + house.right) / 2
  var faces = Side.all.map(side => soil(land, side))
  faces.append([
    flat(land, :verge),
    flat(lot, :lawn),
    flat(Rect { ..land, rear: 0 }, :paving),
    flat(strip_inside(land, :front, street_width), :street),
    flat(
      Rect { left: door - 24, right: door + 24, front: 0, rear: house.front }.overlap(lot),
      :paving,
    ),
  ])
  faces
}

pub fn lot_lines(lot: Rect) -> List<Face> {
  Side.all.map(side => flat(strip_inside(lot, side, 3), :lot_line))
}

// Where each structure that's to be removed has its walls. This paint has no fill.
pub fn removed_outlines(property: Property) -> List<Face> {
  property.structures.filter(it => it.is_to_be_removed).map(it => flat(it.footprint(), :removed))
}

fn soil(land: Rect, side: Side) -> Face {
  plane = side_plane(land, side)
  polygon = section(plane, column_over(land) + [level(0), level(-soil_depth).flipped()])
  Face { polygon, plane, paint: :earth }
}

// These all wind the same way, so they can be filled as one shape that's no darker where they
// overlap.
pub fn shadows(lot: Rect, faces: [Face]) -> List<Polygon> {
  land = column_over(base(lot))
  sunny = faces.filter(face => face.plane.normal.dot(sun) > 0.0)
  sunny.map(face => clip(face.polygon.map(corner => corner.moved(sun, -corner.z / sun.z)), land))
}
