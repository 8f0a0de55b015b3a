import ./fixtures { plain_property }

test "a house is as tall as its roof makes it" {
  heights = HouseRoof.all.map(roof => House { ..plain_property.house, roof }.building().height())
  expect heights == [210, 240, 210, 120]
}

test "each wall is measured from its left end, as seen from outside" {
  grounds = Side.all.map(side => plain_property.house.wall(side).ground(10, 30, 50))
  expect grounds == [
    Rect { left: 130, right: 150, front: 250, rear: 300 },
    Rect { left: 570, right: 590, front: 660, rear: 710 },
    Rect { left: 70, right: 120, front: 630, rear: 650 },
    Rect { left: 600, right: 650, front: 310, rear: 330 },
  ]
}

test "a window may be up in a gable, but not above an eave or past a corner" {
  house = plain_property.house
  attic = WallWindow { side: :left, offset: 168, sill: 150, width: 24, height: 36 }
  expect house.has_room_for(attic)
  expect not house.has_room_for(WallWindow { ..attic, offset: 120 })
  expect not house.has_room_for(WallWindow { ..attic, side: :rear })
  expect house.has_room_for(WallWindow { ..attic, sill: 36, offset: 336 })
  expect not house.has_room_for(WallWindow { ..attic, sill: 36, offset: 337 })
}

test "entries that contradict each other are pointed out" {
  var property = plain_property
  expect property.conflicts() == []
  property.lot_width = 599
  property.house.windows = [WallWindow { side: :rear, offset: 470, sill: 0, width: 24, height: 24 }]
  property.structures = [
    Structure {
      name: "Shed",
      from_left: 0,
      from_front: 1150,
      width: 60,
      depth: 60,
      wall_height: 84,
      overhang: 0,
    },
  ]
  expect property.conflicts() == [
    "The house runs past the lot line.",
    "Window 1 doesn't fit on its wall.",
    "Shed runs past the lot line.",
  ]
}
