const square = parallelogram(point(0, 0, 0), point(10, 0, 0), point(0, 10, 0))

fn upright(x: Int, y: Int, outward_x: Int, outward_y: Int) -> Plane {
  Plane.through(point(x, y, 0), point(outward_x, outward_y, 0))
}

test "a split keeps every bit of a polygon" (x: i8, y: i8, lean: i8) {
  (inside, outside) = split(square, upright(x, y, 1, lean))
  expect (area(inside) + area(outside)).is_near(100.0, 1e-6)
}

test "a polygon that only touches a plane isn't split" {
  expect split(square, upright(10, 0, 1, 0)) == (square, [])
  expect split(square, upright(0, 0, 1, 0)) == ([], square)
  expect split(square, Plane.through(point(0, 0, 0), up)) == (square, [])
}

test "clipping and subtracting share a polygon between them" {
  region = [upright(6, 0, 1, 0), upright(2, 0, -1, 0), upright(0, 5, 0, 1)]
  expect area(clip(square, region)).is_near(20.0, 1e-6)
  expect subtract(square, region).map(piece => area(piece).round()) == [40.0, 20.0, 20.0]
}

test "a sloping section is larger than the ground under it" {
  box = [upright(4, 0, 1, 0), upright(0, 0, -1, 0), upright(0, 2, 0, 1), upright(0, 0, 0, -1)]
  expect area(section(Plane.through(point(0, 0, 9), point(-3, 0, 4)), box)).is_near(10.0, 1e-6)
}
