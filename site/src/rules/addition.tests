import ./fixtures { plain_property, plain_wing }

const house = plain_property.house

fn joined(wing: Wing) -> (Int, Int) {
  addition = Addition(house, wing)
  (addition.reach, addition.height(house))
}

test "a gable runs back until its ridge meets the old roof" {
  // The ridge is 4' above the walls, and the old roof takes 8' to climb that far.
  addition = Addition(house, plain_wing)
  expect addition.footprint == Rect { left: 360, front: 660, right: 552, rear: 804 }
  expect addition.building.eaves == Rect { left: 342, front: 564, right: 570, rear: 822 }
  expect joined(plain_wing) == (96, 168)
}

test "a roof that stays under the eave, or is against a gable end, stops at the wall" {
  expect joined(Wing { ..plain_wing, story_height: 96, pitch: 3 }) == (0, 120)
  expect joined(Wing { ..plain_wing, side: :left }) == (0, 168)
}

test "a roof that's taller than the old one stops at the old ridge" {
  expect joined(Wing { ..plain_wing, pitch: 12 }) == (180, 216)
}

test "a shed roof joins a steeper one, and otherwise stops at the wall" {
  // It's 2' above the wall at the house, and the old roof gains 4" on it in each foot.
  expect joined(Wing { ..plain_wing, roof: :shed, pitch: 2 }) == (72, 156)
  expect joined(Wing { ..plain_wing, roof: :shed }) == (0, 192)
}

test "a shed roof that would meet the old slope only past the ridge stops at the wall" {
  // At 3 in 12 the old roof gains an inch in every 4, so each inch of depth is an inch of reach.
  shed = Wing { ..plain_wing, roof: :shed, pitch: 3 }
  expect joined(Wing { ..shed, depth: 180 }) == (180, 210)
  expect joined(Wing { ..shed, depth: 181 }) == (0, 166)
}

test "a wing whose walls are as high as the old ridge stops at the wall" {
  // The old ridge is 210" up.
  flat = Wing { ..plain_wing, roof: :flat, stories: 2 }
  expect joined(Wing { ..flat, story_height: 104 }) == (176, 208)
  expect joined(Wing { ..flat, story_height: 105 }) == (0, 210)
}

const hip_house = House { ..house, roof: :hip, wall_height: 108, pitch: 5 }
const steep_wing = Wing { ..plain_wing, story_height: 108, pitch: 9 }

fn reach_at(offset: Int, wing: Wing) -> Int { Addition(hip_house, Wing { ..wing, offset }).reach }

test "a gable near the corner of a hip roof stops at the hip" {
  // Its ridge is 8' from its side and 6' above the walls, which the old roof needs 172.8" to climb.
  expect [0, 48, 76, 77, 144, 288].map(offset => reach_at(offset, steep_wing))
    == [96, 144, 172, 173, 173, 96]

  // At the corner, that leaves a gable end that stands 2' 8" above the hip.
  end = building.Spot { x: 2 * 504, y: 2 * 564 }
  wing = Addition(hip_house, Wing { ..steep_wing, offset: 0 }).building
  expect wing.walls.front == 564
  expect wing.height_at(end) - hip_house.building().height_at(end) == 32 * parts_per_inch
}

test "a wing that matches a hip roof makes an L with it at the corner" {
  expect reach_at(0, Wing { ..steep_wing, roof: :hip, pitch: 5 }) == 96
}

test "a flat or shed roof at the corner of a hip roof meets what slope there is behind it" {
  // The flat roof is 4' above the walls. The shed is 2', and the old roof gains 3" in each foot.
  flat = Wing { ..steep_wing, roof: :flat, story_height: 156 }
  expect (reach_at(0, flat), reach_at(0, Wing { ..flat, width: 72 })) == (116, 72)
  shed = Wing { ..steep_wing, roof: :shed, pitch: 2 }
  expect (reach_at(0, Wing { ..shed, width: 96 }), reach_at(0, Wing { ..shed, width: 95 }))
    == (96, 0)
}

test "a shallow hip meets the old roof before it reaches its own ridge" {
  expect joined(Wing { ..plain_wing, roof: :hip, depth: 36, pitch: 3 }) == (36, 138)
}

test "a roof that's above the whole house stays over its own walls, and overhangs all round" {
  addition = Addition(house, Wing { ..plain_wing, roof: :hip, stories: 2 })
  expect addition.building.eaves == addition.footprint.grown(18)
  expect addition.building.slopes == Slopes.where_true(_ => true)
}

test "a roof that's level with the old one has no overhang buried in it" {
  addition = Addition(House { ..house, roof: :flat }, Wing { ..plain_wing, roof: :flat })
  expect addition.building.eaves.front == addition.footprint.front
}

test "a shed's last inch counts toward its height only where it comes out past a hip" {
  // The roofs meet 91.2" back and 184" up. At 92" back the shed is 184.3" up, as the old roof is
  // 91.6" from its corner.
  steep = House { ..hip_house, pitch: 10 }
  shed = Wing { ..plain_wing, depth: 120, story_height: 96, roof: :shed, pitch: 5, overhang: 12 }
  heights =
    [103, 104, 184, 185].map(offset => Addition(steep, Wing { ..shed, offset }).height(steep))
  expect heights == [185, 184, 184, 185]
}
