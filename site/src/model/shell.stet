// Turns a Building into the faces of its walls and roof.
import ../rules/building { Building, roof_thickness }
import ../rules/ground { Rect, Side }
import ./paint { Face, Paint }
import ./space { Plane, Vector, clip, lies_in, point, section, subtract, up }

pub table outward(side: Side) -> Vector {
  :front => point(0, -1, 0)
  :rear  => point(0, 1, 0)
  :left  => point(-1, 0, 0)
  :right => point(1, 0, 0)
}

// The point at ground level that's in the middle of one side.
pub fn middle_of(area: Rect, side: Side) -> Vector {
  half = F64(if side is :front | :rear { area.depth() } else { area.width() }) / 2.0
  center_of(area).moved(outward(side), half)
}

pub fn center_of(area: Rect) -> Vector {
  point(area.left + area.right, area.front + area.rear, 0).times(0.5)
}

pub fn side_plane(area: Rect, side: Side) -> Plane {
  Plane.through(middle_of(area, side), outward(side))
}

// The region that's straight above or below an area.
pub fn column_over(area: Rect) -> List<Plane> { Side.all.map(side => side_plane(area, side)) }

pub fn level(height: Int) -> Plane { Plane.through(point(0, 0, height), up) }

// A plane that starts at some height over one side of an area, and rises going in.
pub fn slope_from(area: Rect, side: Side, height: Int, gradient: F64) -> Plane {
  Plane.through(middle_of(area, side).moved(up, F64(height)), up.moved(outward(side), gradient))
}

// The region under a roof's surface, or under a surface that's `lower` inches below it.
pub fn under_roof(building: Building, lower: Int = 0) -> List<Plane> {
  height = building.wall_height - lower
  if building.pitch == 0 { return [level(height)] }
  sloping = Side.all.filter(side => building.slopes.has(side))
  sloping.map(side => slope_from(building.walls, side, height, F64(building.pitch) / 12.0))
}

pub fn faces_of(building: Building, wall_paint: Paint, roof_paint: Paint) -> List<Face> {
  walls = column_over(building.walls)
  inside = walls + under_roof(building, lower: roof_thickness) + [level(0).flipped()]
  var faces = walls.map(plane => Face { polygon: section(plane, inside), plane, paint: wall_paint })

  edges = column_over(building.eaves)
  slopes = under_roof(building)
  under_slopes = edges + slopes
  for plane in slopes {
    top = Face { polygon: section(plane, under_slopes), plane, paint: roof_paint }
    faces.push(top)
    faces.append(trim_under(top, edges))
  }

  faces.filter(face => not face.polygon.is_empty())
}

// The underside of one slope of a roof, and the boards along its outer edges.
fn trim_under(top: Face, edges: [Plane]) -> List<Face> {
  lowered = top.polygon.map(corner => corner.moved(up, -F64(roof_thickness)))
  first = lowered.first() else return []
  underside = Plane.through(first, top.plane.normal).flipped()
  var faces: List<Face> = [Face { polygon: lowered.reversed(), plane: underside, paint: :trim }]
  for index, corner in top.polygon {
    next = (index + 1) % lowered.size
    board: List<Vector> = [corner, lowered[index], lowered[next], top.polygon[next]]
    plane = edges.first_where(edge => lies_in(board, edge)) else continue
    faces.push(Face { polygon: board, plane, paint: :trim })
  }

  faces
}

pub fn cut_away(faces: [Face], region: [Plane]) -> List<Face> {
  faces.flat_map(face => subtract(face.polygon, region).map(polygon => Face { ..face, polygon }))
}

// A coat of paint over the parts of these faces that are in a region.
pub fn coat(faces: [Face], region: [Plane], paint: Paint) -> List<Face> {
  coats = faces.map(face => Face { polygon: clip(face.polygon, region), plane: face.plane, paint })
  coats.filter(face => not face.polygon.is_empty())
}
