import ../rules/fixtures { plain_property, plain_wing }
import ../rules/limits { degree }
import ../rules/wing { Wing }
import ./space { point }

test "an elevation shows a daylight plane where the guideline puts it" {
  rule = Guideline { kind: :daylight, side: :left, limit: 96, inset: 24, angle: 30 * degree }
  rear = elevations(plain_property, Addition(plain_property.house, plain_wing), [rule])[0]
  slope = rear.limit_lines.last_where(it => it.kind == :daylight) else panic("the plane is drawn")

  // The drawing is 222" tall, so the plane climbs 126" over a run of 218".
  expect slope.from.distance_to(rear.framing.camera.project(point(24, 0, 96))) < 0.2
  expect slope.to.distance_to(rear.framing.camera.project(point(242, 0, 222))) < 0.2
}

test "an elevation draws a plane's angle to the tenth" {
  rule = Guideline { kind: :daylight, side: :left, limit: 96, angle: 634 }
  rear = elevations(plain_property, Addition(plain_property.house, plain_wing), [rule])[0]
  slope = rear.limit_lines.last_where(it => it.kind == :daylight) else panic("the plane is drawn")
  step = slope.to.minus(slope.from)
  expect step.y.abs().atan2(step.x.abs()).to_degrees().is_near(63.4, 1e-4)
}

test "an elevation names a length that's too short to draw" {
  house = House { ..plain_property.house, from_left: 600, width: 1800, depth: 1800 }
  property = Property { ..plain_property, lot_width: 6000, lot_depth: 6000, house }
  drawings = elevations(property, Addition(house, Wing { ..plain_wing, depth: 36 }), [])
  expect drawings.map(it => it.key_lines.map(line => line.text).join(""))
    == ["", "Addition's depth: 3'"]
}
