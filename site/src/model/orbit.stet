// Where the person stands as they walk round the model.
import ../rules/length { foot }
import ../rules/property { Property }
import ../rules/ground { Side }
import ../rules/guideline { Guideline }
import ../rules/wall { left_of }
import ./camera { Camera, bearing_of }
import ./shell { center_of }
import ./space { up }

// The size of the picture, in its own units. It's scaled to fit wherever it's shown.
pub const picture_width = 840.0
pub const picture_height = 720.0

// On a large lot, only the ground within this distance of the house is framed.
const framed_yard = 50 * foot

// The angles are a camera's.
pub data Orbit { bearing: F64 = 205.0, tilt: F64 = 26.0, zoom: F64 = 1.0 }

// The eye stays above the ground.
pub fn Orbit.turned(self, around: F64, above: F64) -> Orbit {
  Orbit {
    ..self,
    bearing: (@bearing + around).floor_mod(360.0),
    tilt: (@tilt + above).clamp(3.0, 90.0),
  }
}

pub fn Orbit.zoomed(self, factor: F64) -> Orbit {
  Orbit { ..self, zoom: (@zoom * factor).clamp(0.3, 4.0) }
}

// Some share of the way to another place, going round the shorter way.
pub fn Orbit.toward(self, goal: Orbit, share: F64) -> Orbit {
  around = (goal.bearing - @bearing + 180.0).floor_mod(360.0) - 180.0
  @turned(around * share, (goal.tilt - @tilt) * share).zoomed((goal.zoom / @zoom).pow(share))
}

// The framing doesn't depend on the wing, so the model holds still while that's being changed.
pub fn Orbit.camera(self, property: Property) -> Camera {
  house = property.house.footprint()
  yard = house.grown(framed_yard).overlap(property.lot())
  framed = if yard.contains(house) { yard } else { house.grown(framed_yard / 2) }
  height = F64(property.house.building().height())
  span = max(F64(framed.width()).hypot(F64(framed.depth())), 2.0 * height)
  target = center_of(framed).moved(up, height * 0.15)

  // Perspective fades out overhead, where it would shift the roofs off the lines on the ground.
  distance = span * 2.4 / max(@tilt.to_radians().cos(), 0.01)
  Camera(target, @bearing, @tilt, distance, @zoom * picture_width * 1.12 / span)
}

// A limit on one side is clearest from the corner between its lot line and the wing.
pub fn best_view(rule: Guideline, wing_side: Side) -> Orbit {
  if not rule.kind.has_side() { return view_of(wing_side) }
  swing = if wing_side == left_of(rule.side) { -50.0 } else { 50.0 }
  Orbit { bearing: bearing_of(rule.side), zoom: 1.15 }.turned(swing, 0.0)
}

// A three-quarter view of one side of the house.
pub fn view_of(side: Side) -> Orbit {
  Orbit { bearing: bearing_of(side), zoom: 1.1 }.turned(-30.0, 0.0)
}
