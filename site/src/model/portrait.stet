// Frames the submission's picture of the model, so that the whole lot is in it.
import ../rules/addition { Addition }
import ../rules/property { Property }
import ./buildings { addition_faces, house_faces, structure_faces }
import ./camera { Camera }
import ./orbit { view_of }
import ./scenery { ground_faces, removed_outlines }
import ./shell { center_of }
import ./space { Vector }

// These are in the picture's own units.
pub const portrait_width = 840.0
pub const portrait_height = 576.0
const border = 8.0

// It looks from the corner that best shows the wing.
pub fn portrait_camera(property: Property, addition: Addition) -> Camera {
  faces = ground_faces(property)
    + removed_outlines(property)
    + house_faces(property.house)
    + addition_faces(property.house, addition)
    + property.structures.flat_map(structure => structure_faces(structure))
  corners = faces.flat_map(face => face.polygon)

  // The eye is well outside everything, however large the lot is.
  (middle, orbit) = (center_of(property.lot()), view_of(addition.wing.side))
  distance = 5.0 * largest(corners, corner => corner.minus(middle).length())
  camera = centered(Camera(middle, orbit.bearing, orbit.tilt, distance, 1.0), corners)
  scale = min(
    (portrait_width / 2.0 - border) / largest(corners, corner => camera.project(corner).x.abs()),
    (portrait_height / 2.0 - border) / largest(corners, corner => camera.project(corner).y.abs()),
  )

  Camera { ..camera, scale }
}

// What's near looks larger, so the middle of the lot isn't the middle of its picture.
fn centered(camera: Camera, corners: [Vector]) -> Camera {
  right = largest(corners, it => camera.project(it).x)
  left = largest(corners, it => -camera.project(it).x)
  below = largest(corners, it => camera.project(it).y)
  above = largest(corners, it => -camera.project(it).y)
  across = camera.target.moved(camera.rightward, (right - left) / 2.0)
  Camera { ..camera, target: across.moved(camera.upward, (above - below) / 2.0) }
}

fn largest(corners: [Vector], measure: fn(Vector) -> F64) -> F64 {
  var most = 0.0
  for corner in corners { most = max(most, measure(corner)) }

  most
}
