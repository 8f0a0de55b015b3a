import ../rules/fixtures { plain_property, plain_wing }

const lot = plain_property.lot()

test "a setback line is drawn at its distance from the lot line" {
  line = setback_faces(lot, [Guideline { kind: :setback, side: :rear, limit: 300 }])[1]
  expect line.paint == :setback_line
  expect line.polygon.map(corner => corner.y) == [900.0, 900.0, 902.0, 902.0]
}

test "a daylight plane is drawn from its start, at its angle" {
  rule = Guideline { kind: :daylight, side: :right, limit: 96, inset: 24 }
  sheet = daylight_faces(lot, Addition(plain_property.house, plain_wing), [rule])[0]
  corners = sheet.polygon.map(corner => (corner.x.round(), corner.z.round()))
  expect corners.has((936.0, 96.0)) and corners.has((828.0, 204.0))
}

test "a guideline with no limit draws nothing" {
  rules = [Guideline { kind: :setback }, Guideline { kind: :daylight }]
  expect setback_faces(lot, rules) == []
  expect daylight_faces(lot, Addition(plain_property.house, plain_wing), rules) == []
}
