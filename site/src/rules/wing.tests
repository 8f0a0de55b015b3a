import ./fixtures { plain_property, plain_wing }

test "a wing that's moved to a shorter wall slides back, and then narrows" {
  slid = Wing { ..plain_wing, side: :left, offset: 240 }.fitted_to(plain_property.house)
  expect (slid.offset, slid.width) == (168, 192)
  narrowed = Wing { ..plain_wing, side: :left, width: 400 }.fitted_to(plain_property.house)
  expect (narrowed.offset, narrowed.width) == (0, 360)
}

test "windows are named for the lot line that they face" {
  // From the back yard, the wall on your left faces the right lot line.
  expect Side.all.map(side => plain_wing.window_count(side)) == [0, 2, 0, 1]
}

test "a wall gets only the windows that fit" {
  expect Wing { ..plain_wing, width: 108 }.window_count(:rear) == 2
  expect Wing { ..plain_wing, width: 107 }.window_count(:rear) == 1
  expect Wing { ..plain_wing, depth: 59 }.window_count(:right) == 0
}

test "a wall that's pulled snaps to a half foot, and stops at the house's corner" {
  pulls = [(Side.rear, 10), (:right, 10), (:right, 500), (:left, 500), (:left, -500)]
  wings = pulls.map(((facing, inches)) => plain_wing.pulled(facing, inches, plain_property.house))
  expect wings.map(it => (Int(it.offset), Int(it.width), Int(it.depth)))
    == [(48, 192, 156), (36, 204, 144), (0, 240, 144), (48, 432, 144), (48, 72, 144)]
}
