import ./space { point }

fn seen(bearing: F64, tilt: F64, distance: F64 = far_away) -> Text {
  Camera(point(100, 100, 0), bearing, tilt, distance, 2.0).outline([point(110, 120, 30)])
}

test "the street view, the side view and the plan each drop one axis" {
  expect seen(bearing_of(:front), 0.0) == "20.0,-60.0 "
  expect seen(bearing_of(:right), 0.0) == "40.0,-60.0 "
  expect seen(bearing_of(:rear), 0.0) == "-20.0,-60.0 "
  expect seen(bearing_of(:front), 90.0) == "20.0,-40.0 "
}

test "what's farther is smaller, and what's behind the eye isn't drawn" {
  expect seen(bearing_of(:front), 0.0, distance: 80.0) == "16.0,-48.0 "
  expect seen(bearing_of(:rear), 0.0, distance: 15.0) == ""
}
