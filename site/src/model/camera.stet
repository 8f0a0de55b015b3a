// Where the model is seen from. A picture's origin is in its middle, and its y runs down.
import ../rules/ground { Side }
import ./space { Plane, Vector, clip }

pub data Pixel { x: F64, y: F64 }

pub fn Pixel.minus(self, other: Pixel) -> Pixel { Pixel { x: @x - other.x, y: @y - other.y } }
pub fn Pixel.distance_to(self, other: Pixel) -> F64 { (@x - other.x).hypot(@y - other.y) }

// From this far away there's no perspective, which suits a drawing that's to be measured.
pub const far_away = 100_000_000.0

// `scale` is how many of the picture's units an inch takes up, at the target.
pub data Camera {
  target: Vector,
  toward_eye: Vector,
  rightward: Vector,
  upward: Vector,
  distance: F64,
  scale: F64,
}

// A bearing is in degrees. It's 0 from the street, and grows as you walk round to the right.
pub table bearing_of(side: Side) -> F64 {
  :front => 0.0
  :right => 90.0
  :rear  => 180.0
  :left  => 270.0
}

// The tilt is in degrees too, from 0 for a level view to 90 for one from above.
pub fn Camera.new(target: Vector, bearing: F64, tilt: F64, distance: F64, scale: F64) -> Camera {
  (around, above) = (bearing.to_radians(), tilt.to_radians())
  toward_eye = Vector {
    x: around.sin() * above.cos(),
    y: -around.cos() * above.cos(),
    z: above.sin(),
  }

  rightward = Vector { x: around.cos(), y: around.sin(), z: 0.0 }
  Camera { target, toward_eye, rightward, upward: toward_eye.cross(rightward), distance, scale }
}

pub fn Camera.eye(self) -> Vector { @target.moved(@toward_eye, @distance) }

pub fn Camera.is_overhead(self) -> Bool { @toward_eye.z > 0.999 }

pub fn Camera.project(self, at: Vector) -> Pixel {
  from_target = at.minus(@target)
  depth = max(1.0 - from_target.dot(@toward_eye) / @distance, 0.01)
  Pixel {
    x: from_target.dot(@rightward) * @scale / depth,
    y: -from_target.dot(@upward) * @scale / depth,
  }
}

// How far something at a place moves in the picture when it takes a step.
pub fn Camera.step_at(self, place: Vector, step: Vector) -> Pixel {
  @project(place.plus(step)).minus(@project(place))
}

// The corners of a polygon, as SVG lists them. Whatever is behind the eye is cut off first.
pub fn Camera.outline(self, polygon: [Vector]) -> Text {
  nearest = Plane.through(@target.moved(@toward_eye, @distance * 0.95), @toward_eye)
  var points = ""
  for corner in clip(polygon, [nearest]) {
    pixel = @project(corner)
    points.add("{pixel.x.to_fixed(1)},{pixel.y.to_fixed(1)} ")
  }

  points
}

pub fn Camera.path_round(self, polygon: [Vector]) -> Text {
  points = @outline(polygon)
  if points.is_empty() { "" } else { "M{points}Z" }
}
