// A whole model, ready to be seen from anywhere, and the picture that a camera makes of it.
import ../rules/addition { Addition }
import ../rules/property { Property }
import ./buildings { addition_faces, existing_faces, shingles }
import ./camera { Camera }
import ./layers { Layers }
import ./paint { Face, Paint }
import ./scenery { ground_faces, shadows }
import ./space { Polygon }

pub type Scene { ground: List<Face>, shadows: List<Polygon>, standing: Layers }

pub fn Scene.new(property: Property, addition: Addition) -> Scene {
  solid = existing_faces(property) + addition_faces(property.house, addition)
  courses = shingles(solid, property.house.building(), :old_roof, :old_shingles)
    + shingles(solid, addition.building, :new_roof, :new_shingles)
  Scene {
    ground: ground_faces(property),
    shadows: shadows(property.lot(), solid),
    standing: Layers(solid + courses),
  }
}

// `path` is in SVG's notation, and `color` is red, green and blue.
pub data Shape { path: Text, paint: Paint, color: (Int, Int, Int) }

// The shapes are in the order to draw them.
pub fn Scene.shapes(self, camera: Camera) -> List<Shape> {
  eye = camera.eye()
  ground = @ground.filter(face => face.plane.distance_to(eye) > 0.0)
  shade = @shadows.map(polygon => camera.outline(polygon))
  ground.map(face => shape_of(face, camera))
    + [Shape { path: joined(shade), paint: :shadow, color: (31, 51, 36) }]
    + @standing.seen_from(eye).map(face => shape_of(face, camera))
}

fn shape_of(face: Face, camera: Camera) -> Shape {
  Shape { path: joined([camera.outline(face.polygon)]), paint: face.paint, color: face.color() }
}

fn joined(outlines: [Text]) -> Text {
  outlines.filter(outline => not outline.is_empty()).map(outline => "M{outline}Z").join("")
}
