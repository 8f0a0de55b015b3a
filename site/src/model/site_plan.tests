import ../rules/fixtures { drawn_site, plain_property, plain_wing }
import ../rules/ground { Side }
import ../rules/length { length_text }

test "the site plan's last two dimensions span the wing's walls, on any side" {
  side = each(Side.all)
  addition = Addition(plain_property.house, Wing { ..plain_wing, side })
  plan = site_plan(plain_property, addition)
  [width, depth] = plan.dimensions[plan.dimensions.size - 2..] else panic("there are two")
  expect (width.figure[..], depth.figure[..]) == ("16'", "12'")
  expect width.place != :in_key and depth.place != :in_key

  Rect { left, front, right, rear } = addition.footprint
  near = plan.framing.camera.project(point(left, rear, 0))
  far = plan.framing.camera.project(point(right, front, 0))
  (across, down) = if side is :front | :rear { (width, depth) } else { (depth, width) }
  expect min(across.from.x, across.to.x).is_near(near.x, 1e-4)
  expect max(across.from.x, across.to.x).is_near(far.x, 1e-4)
  expect min(down.from.y, down.to.y).is_near(near.y, 1e-4)
  expect max(down.from.y, down.to.y).is_near(far.y, 1e-4)
}

test "each of the site plan's figures is on its own line, or else named under the plan" (
  seed: u32,
) {
  (property, wing) = drawn_site(seed)
  addition = Addition(property.house, wing)
  var lengths = [
    ("Lot width", Int(property.lot_width)),
    ("Lot depth", Int(property.lot_depth)),
  ].map(((name, inches)) => (Text(name), inches))
  for side in wing.facings() {
    gap = addition.footprint.gap_to(property.lot(), side)
    if gap > 0 { lengths.push(("Addition to {side.name} line", gap)) }
  }

  lengths.append([("Addition's width", wing.width), ("Addition's depth", wing.depth)])
  plan = site_plan(property, addition)
  var named = List<Text>()
  expect plan.dimensions.size == lengths.size
  for index, (name, inches) in lengths {
    line = plan.dimensions[index]
    expect line.from.distance_to(line.to).is_near(F64(inches) * plan.framing.camera.scale, 1e-4)
    expect line.figure == length_text(inches)
    if line.place == :in_key { named.push("{name}: {length_text(inches)}") }
  }

  expect plan.key_lines.map(it => it.text) == named
}

test "an ordinary lot has room for every figure" {
  addition = Addition(plain_property.house, Wing { ..plain_wing, side: each(Side.all) })
  plan = site_plan(plain_property, addition)
  expect plan.key_lines.is_empty() and plan.height_with_key() == 600.0
}
