import ../rules/example { example }
import ../rules/ground { Side }
import ../rules/wing { Wing }
import ./camera { Pixel }
import ./space { point }

fn lot_corners(property: Property, wing: Wing) -> List<Pixel> {
  camera = portrait_camera(property, Addition(property.house, wing.fitted_to(property.house)))
  (width, depth) = (property.lot_width, property.lot_depth)
  corners = [point(0, 0, 0), point(width, 0, 0), point(0, depth, 0), point(width, depth, 0)]
  expect corners.all(corner => corner.minus(camera.eye()).dot(camera.toward_eye) < 0.0)
  corners.map(corner => camera.project(corner))
}

test "every corner of any lot is in the picture" (property: Property, wing: Wing) {
  set_time_limit(120s)
  expect lot_corners(property, wing)
    .all(it => it.x.abs() < portrait_width / 2.0 and it.y.abs() < portrait_height / 2.0)
}

test "an ordinary lot fills most of the picture's width" {
  across =
    lot_corners(example.property, Wing { ..example.wing, side: each(Side.all) }).map(it => it.x)
  expect across.any(left => across.any(right => right - left > 0.7 * portrait_width))
}
