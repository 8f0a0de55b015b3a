import ./fixtures { ranch, ranch_wing }
import ./wing { WingRoof }

const house = ranch.house

test "a gable has a note once its ridge is above the old one" {
  // At 9 in 12 the two ridges are level.
  gaps = [6, 9, 10, 12].map(pitch => gap_behind(house, Wing { ..ranch_wing, pitch }))
  expect gaps == [none, none, :over_house, :over_house]
}

test "any roof on walls that are above the old ridge leaves a trough" {
  expect gap_behind(house, Wing { ..ranch_wing, stories: 2, roof: each(WingRoof.all) }) == :at_wall
}

test "there's no note against a gable end or a flat roof" {
  tall = Wing { ..ranch_wing, stories: 2 }
  expect gap_behind(house, Wing { ..tall, side: :left, depth: 96 }) is none
  expect gap_behind(House { ..house, roof: :flat }, tall) is none
}

test "a roof that stops at the wall has no note unless it's above the old slope" {
  // A shed at 6 in 12 never meets the old slope. This one is level with the old wall at 4' deep.
  shed = Wing { ..ranch_wing, roof: :shed, story_height: 84 }
  expect [47, 48, 49].map(depth => gap_behind(house, Wing { ..shed, depth }))
    == [none, none, :at_wall]
}

test "a roof that stops at a hip stands above it" {
  // The ridge is 10' from the wing's side, and the old roof needs 11' 8" to climb to it.
  (hip_house, wing) = (House { ..house, roof: :hip }, Wing { ..ranch_wing, pitch: 7 })
  expect [19, 20].map(offset => gap_behind(hip_house, Wing { ..wing, offset }))
    == [:over_house, none]
}
