import ../rules/fixtures { drawn_site, plain_property, plain_wing }
import ../rules/length { length_text }
import ../rules/limits { degree }
import ../rules/wing { Wing }

test "an elevation shows a daylight plane where the guideline puts it" {
  rule = Guideline { kind: :daylight, side: :left, limit: 96, inset: 24, angle: 30 * degree }
  rear = elevations(plain_property, Addition(plain_property.house, plain_wing), [rule])[0]
  slope = rear.limit_lines.last_where(it => it.kind == :daylight) else panic("the plane is drawn")

  // The drawing is 222" tall, so the plane climbs 126" over a run of 218".
  expect slope.from.distance_to(rear.camera.project(point(24, 0, 96))) < 0.2
  expect slope.to.distance_to(rear.camera.project(point(242, 0, 222))) < 0.2
}

test "an elevation draws a plane's angle to the tenth" {
  rule = Guideline { kind: :daylight, side: :left, limit: 96, angle: 634 }
  rear = elevations(plain_property, Addition(plain_property.house, plain_wing), [rule])[0]
  slope = rear.limit_lines.last_where(it => it.kind == :daylight) else panic("the plane is drawn")
  step = slope.to.minus(slope.from)
  expect step.y.abs().atan2(step.x.abs()).to_degrees().is_near(63.4, 1e-4)
}

test "the site plan's last two dimensions span the wing's walls, on any side" {
  side = each(Side.all)
  addition = Addition(plain_property.house, Wing { ..plain_wing, side })
  plan = site_plan(plain_property, addition)
  [width, depth] = plan.dimensions[plan.dimensions.size - 2..] else panic("there are two")
  expect (width.figure[..], depth.figure[..]) == ("16'", "12'")
  expect width.place != :in_key and depth.place != :in_key

  Rect { left, front, right, rear } = addition.footprint
  near = plan.camera.project(point(left, rear, 0))
  far = plan.camera.project(point(right, front, 0))
  (across, down) = if side is :front | :rear { (width, depth) } else { (depth, width) }
  expect min(across.from.x, across.to.x).is_near(near.x, 1e-4)
  expect max(across.from.x, across.to.x).is_near(far.x, 1e-4)
  expect min(down.from.y, down.to.y).is_near(near.y, 1e-4)
  expect max(down.from.y, down.to.y).is_near(far.y, 1e-4)
}

test "each of the site plan's figures is on its own line, or else named under the plan" (
  seed: u32,
) {
  (property, wing) = drawn_site(seed)
  addition = Addition(property.house, wing)
  var lengths = [
    ("Lot width", Int(property.lot_width)),
    ("Lot depth", Int(property.lot_depth)),
  ].map(((name, inches)) => (Text(name), inches))
  for side in wing.facings() {
    gap = addition.footprint.gap_to(property.lot(), side)
    if gap > 0 { lengths.push(("Addition to {side.name} line", gap)) }
  }

  lengths.append([("Addition's width", wing.width), ("Addition's depth", wing.depth)])
  plan = site_plan(property, addition)
  var named = List<Text>()
  expect plan.dimensions.size == lengths.size
  for index, (name, inches) in lengths {
    line = plan.dimensions[index]
    expect line.from.distance_to(line.to).is_near(F64(inches) * plan.camera.scale, 1e-4)
    expect line.figure == length_text(inches)
    if line.place == :in_key { named.push("{name}: {length_text(inches)}") }
  }

  expect plan.key_lines.map(it => it.text) == named
}

test "an ordinary lot has room for every figure" {
  addition = Addition(plain_property.house, Wing { ..plain_wing, side: each(Side.all) })
  plan = site_plan(plain_property, addition)
  expect plan.key_lines.is_empty() and plan.height_with_key() == 600.0
}

test "an elevation names a length that's too short to draw" {
  house = House { ..plain_property.house, from_left: 600, width: 1800, depth: 1800 }
  property = Property { ..plain_property, lot_width: 6000, lot_depth: 6000, house }
  drawings = elevations(property, Addition(house, Wing { ..plain_wing, depth: 36 }), [])
  expect drawings.map(it => it.key_lines.map(line => line.text).join(""))
    == ["", "Addition's depth: 3'"]
}
