const lot = Rect { left: 0, front: 0, right: 100, rear: 100 }

fn square(left: Int, front: Int, size: Int) -> Rect {
  Rect { left, front, right: left + size, rear: front + size }
}

test "footprints that only touch are added up" {
  expect covered_area(lot, []) == 0
  expect covered_area(lot, [square(0, 0, 10), square(10, 0, 20)]) == 500
}

test "ground under two or three footprints counts once" {
  expect covered_area(lot, [square(0, 0, 10), square(5, 5, 10)]) == 175
  expect covered_area(lot, [square(0, 0, 10), square(2, 2, 3)]) == 100
  expect covered_area(lot, [square(0, 0, 10), square(0, 0, 10), square(0, 0, 10)]) == 100
}

test "ground beyond the lot line isn't the lot's" {
  expect covered_area(lot, [square(95, -2, 10)]) == 40
}

type Small = Int where -2 <= it <= 10

test "coverage agrees with painting a grid" (corners: [(Small, Small, Small, Small); 5]) {
  footprints = corners.map(((left, front, right, rear)) => Rect { left, front, right, rear })
  var painted = Set<(Int, Int)>()
  for footprint in footprints {
    for x in max(footprint.left, 0)..min(footprint.right, 8) {
      for y in max(footprint.front, 0)..min(footprint.rear, 8) { _ = painted.add((x, y)) }
    }
  }

  expect covered_area(square(0, 0, 8), footprints) == painted.size
}
