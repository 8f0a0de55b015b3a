import ../rules/addition { Addition }
import ../rules/fixtures { ranch }
import ../rules/property { Property }
import ../rules/wing { Wing }
import ./orbit { Orbit }
import ./portrait { portrait_camera }
import ./site_plan { site_plan }

test "labels are hidden from low down, and shown from higher up, all the way round" {
  (tilt, count) = each((3.0, 0), (5.0, 0), (8.0, 0), (16.0, 4), (26.0, 4), (90.0, 4))
  zoom = each(0.3, 4.0)
  for bearing in 0..360 by 5 {
    camera = Orbit { bearing: F64(bearing), tilt, zoom }.camera(ranch)
    expect signs_round(ranch.lot(), camera).size == count
  }
}

test "the submission's pictures of any lot have all four labels" (property: Property, wing: Wing) {
  set_time_limit(120s)
  addition = Addition(property.house, wing.fitted_to(property.house))
  for camera in [
    site_plan(property, addition).framing.camera,
    portrait_camera(property, addition),
  ] {
    expect signs_round(property.lot(), camera).size == 4
  }
}
