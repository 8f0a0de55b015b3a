import ./fixtures { plain_property, plain_wing }
import ./ground { Side }
import ./wing { WingRoof }

const house = plain_property.house

// Says whether a 2' window in the rear wall is covered by the walls, and then with the overhang.
fn covering(offset: Int, sill: Int, roof: WingRoof = :gable) -> List<Bool> {
  window = WallWindow { side: :rear, offset, sill, width: 24, height: 24 }
  addition = Addition(house, Wing { ..plain_wing, roof })
  [false, true].map(with_overhang => addition.covers(house, window, with_overhang))
}

test "a window is covered by an inch of wall, but not by a wall that only touches it" {
  expect covering(25, 36) == [true, true]
  expect covering(24, 36) == [false, false]
  expect covering(239, 36) == [true, true]
  expect covering(240, 36) == [false, false]
}

test "an upstairs window is covered only where the roof rises past its sill" {
  expect covering(48, 132) == [false, false]
  expect covering(49, 132) == [true, true]
  expect covering(132, 168) == [false, false]
  expect covering(132, 120, roof: :flat) == [false, false]
}

test "an overhang covers a window that it cuts across" {
  // The eave drops from 120" to 111", and its underside to 105".
  expect covering(24, 82) == [false, true]
  expect covering(24, 81) == [false, false]
  expect covering(24, 120) == [false, false]
  expect covering(6, 100) == [false, false]
}

test "a window in another wall is never covered" {
  window = WallWindow { side: :right, offset: 336, sill: 100, width: 24, height: 24 }
  expect not Addition(house, Wing { ..plain_wing, offset: 0 }).covers(house, window, true)
}

test "the wing covers the same stretch of whichever wall it stands against" {
  side = each(Side.all)
  addition = Addition(house, Wing { ..plain_wing, side })
  windows =
    [24, 25, 239, 240].map(offset => WallWindow { side, offset, sill: 36, width: 24, height: 24 })
  expect windows.map(window => addition.covers(house, window, true)) == [false, true, true, false]
}
