// Points, planes and convex polygons, for drawing. Lengths are in inches, x and y are the lot's,
// and z is up. No verdict comes from here.

pub data Vector { x: F64, y: F64, z: F64 }

pub const up = Vector { x: 0.0, y: 0.0, z: 1.0 }

pub fn point(x: Int, y: Int, z: Int) -> Vector { Vector { x: F64(x), y: F64(y), z: F64(z) } }

pub fn Vector.plus(self, other: Vector) -> Vector {
  Vector { x: @x + other.x, y: @y + other.y, z: @z + other.z }
}

pub fn Vector.minus(self, other: Vector) -> Vector { @plus(other.times(-1.0)) }

pub fn Vector.times(self, factor: F64) -> Vector {
  Vector { x: @x * factor, y: @y * factor, z: @z * factor }
}

pub fn Vector.moved(self, direction: Vector, distance: F64) -> Vector {
  @plus(direction.times(distance))
}

pub fn Vector.toward(self, other: Vector, share: F64) -> Vector { @moved(other.minus(self), share) }
pub fn Vector.dot(self, other: Vector) -> F64 { @x * other.x + @y * other.y + @z * other.z }
pub fn Vector.length(self) -> F64 { @dot(self).sqrt() }
pub fn Vector.unit(self) -> Vector { @times(1.0 / @length()) }

pub fn Vector.cross(self, other: Vector) -> Vector {
  Vector {
    x: @y * other.z - @z * other.y,
    y: @z * other.x - @x * other.z,
    z: @x * other.y - @y * other.x,
  }
}

// The normal points outward. So a list of planes also describes the convex region inside them all.
pub data Plane { normal: Vector, offset: F64 }

pub fn Plane.through(at: Vector, outward: Vector) -> Plane {
  normal = outward.unit()
  Plane { normal, offset: normal.dot(at) }
}

pub fn Plane.distance_to(self, at: Vector) -> F64 { @normal.dot(at) - @offset }
pub fn Plane.flipped(self) -> Plane { Plane { normal: @normal.times(-1.0), offset: -@offset } }

// A point that's this near a plane is on it.
const tolerance = 0.001

pub type Polygon = List<Vector>

pub fn lies_in(polygon: [Vector], plane: Plane) -> Bool {
  polygon.all(corner => plane.distance_to(corner).abs() <= tolerance)
}

// The parts inside and outside a plane, either of which may be empty. What's on it is inside.
pub fn split(polygon: [Vector], plane: Plane) -> (Polygon, Polygon) {
  distances = polygon.map(corner => plane.distance_to(corner))
  if distances.all(distance => distance <= tolerance) { return (polygon, []) }
  if distances.all(distance => distance >= -tolerance) { return ([], polygon) }

  var inside = List<Vector>(), outside = List<Vector>()
  for index, corner in polygon {
    next = (index + 1) % polygon.size
    (here, there) = (distances[index], distances[next])
    if here <= tolerance { inside.push(corner) }
    if here >= -tolerance { outside.push(corner) }
    if min(here, there) < -tolerance and max(here, there) > tolerance {
      crossing = corner.toward(polygon[next], here / (here - there))
      inside.push(crossing)
      outside.push(crossing)
    }
  }

  (inside, outside)
}

pub fn clip(polygon: [Vector], region: [Plane]) -> Polygon {
  var rest: Polygon = polygon
  for plane in region { rest = split(rest, plane).0 }

  rest
}

// The pieces of a polygon that are outside a region.
pub fn subtract(polygon: [Vector], region: [Plane]) -> List<Polygon> {
  if clip(polygon, region).is_empty() { return [polygon] }

  var pieces = List<Polygon>(), rest: Polygon = polygon
  for plane in region {
    (inside, outside) = split(rest, plane)
    if not outside.is_empty() { pieces.push(outside) }
    rest = inside
  }

  pieces
}

// The part of a plane that's in a region, going counterclockwise as seen from outside.
pub fn section(plane: Plane, region: [Plane]) -> Polygon {
  beyond_any_lot = 100_000.0
  across = if plane.normal.z.abs() > 0.999 { point(1, 0, 0) } else { up.cross(plane.normal).unit() }
  along = plane.normal.cross(across)
  center = plane.normal.times(plane.offset)
  sheet = [(-1.0, -1.0), (1.0, -1.0), (1.0, 1.0), (-1.0, 1.0)].map(
    ((a, b)) => center.moved(across, a * beyond_any_lot).moved(along, b * beyond_any_lot)
  )
  clip(sheet, region)
}

pub fn parallelogram(corner: Vector, one_way: Vector, other_way: Vector) -> Polygon {
  [corner, corner.plus(one_way), corner.plus(one_way).plus(other_way), corner.plus(other_way)]
}

pub fn area(polygon: [Vector]) -> F64 {
  var twice = point(0, 0, 0)
  for index, corner in polygon {
    twice = twice.plus(corner.cross(polygon[(index + 1) % polygon.size]))
  }

  twice.length() / 2.0
}
