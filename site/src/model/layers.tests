import ./paint { Paint }
import ./space { parallelogram, point }

// An upright wall along the ground between two points, which faces the street.
fn wall(from: Vector, to: Vector, paint: Paint) -> Face {
  along = to.minus(from)
  plane = Plane.through(from, along.cross(space.up))
  Face { polygon: parallelogram(from, along, point(0, 0, 10)), plane, paint }
}

const street = point(5, -100, 5)

test "walls that cross are each drawn partly over the other" {
  rising = wall(point(0, 0, 0), point(10, 10, 0), :old_wall)
  falling = wall(point(0, 10, 0), point(10, 0, 0), :new_wall)
  seen = Layers([rising, falling]).seen_from(street)
  expect seen.map(face => face.paint) == [:new_wall, :old_wall, :new_wall]
  expect seen[0].polygon.all(corner => corner.x <= 5.001)
}

test "paint stays on top of its wall, and only glassy things are seen from behind" {
  faces = [Paint.old_wall, :too_near, :daylight].map(
    paint => wall(point(0, 0, 0), point(10, 0, 0), paint)
  )
  expect Layers(faces).seen_from(street) == faces
  expect Layers(faces).seen_from(point(5, 100, 5)).map(face => face.paint) == [:daylight]
}
