import ../rules/fixtures { plain_property, plain_wing }
import ../rules/limits { degree }

test "an elevation shows a daylight plane where the guideline puts it" {
  rule = Guideline { kind: :daylight, side: :left, limit: 96, inset: 24, angle: 30 * degree }
  rear = elevations(plain_property, Addition(plain_property.house, plain_wing), [rule])[0]
  slope = rear.marks.last_where(it => it.purpose == :daylight) else panic("the plane is drawn")

  // The drawing is 222" tall, so the plane climbs 126" over a run of 218".
  expect slope.from.distance_to(rear.camera.project(point(24, 0, 96))) < 0.2
  expect slope.to.distance_to(rear.camera.project(point(242, 0, 222))) < 0.2
}

test "an elevation draws a plane's angle to the tenth" {
  rule = Guideline { kind: :daylight, side: :left, limit: 96, angle: 634 }
  rear = elevations(plain_property, Addition(plain_property.house, plain_wing), [rule])[0]
  slope = rear.marks.last_where(it => it.purpose == :daylight) else panic("the plane is drawn")
  step = slope.to.minus(slope.from)
  expect step.y.abs().atan2(step.x.abs()).to_degrees().is_near(63.4, 1e-4)
}
