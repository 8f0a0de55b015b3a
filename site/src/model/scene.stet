// A whole model, ready to be seen from anywhere, and the picture that a camera makes of it.
import ../rules/addition { Addition }
import ../rules/guideline { Guideline }
import ../rules/property { Property }
import ../rules/review { Finding }
import ./bounds { daylight_faces, setback_faces }
import ./breaches { breach_faces, covered_openings, overlooking_windows }
import ./buildings { addition_faces, addition_windows, house_faces, shingles, structure_faces }
import ./camera { Camera }
import ./layers { Layers }
import ./paint { Face, Paint }
import ./scenery { ground_faces, lot_lines, removed_outlines, shadows }
import ./space { Polygon, Vector }

pub type Scene {
  ground: List<Face>,
  shadows: List<Polygon>,
  removed: List<Face>,
  standing: Layers,
  covered_windows: List<Face>,
  pub readonly breach_paints: List<Paint>,
}

// `shown_limits` are the guidelines whose lines and planes are drawn.
pub fn Scene.new(
  property: Property,
  addition: Addition,
  findings: [Finding],
  shown_limits: [Guideline],
) -> Scene {
  (lot, house) = (property.lot(), property.house)
  wing = addition_faces(house, addition)
  existing = house_faces(house)
  solid = existing + wing + property.structures.flat_map(structure => structure_faces(structure))
  courses = shingles(existing, house.building(), :old_roof, :old_shingles)
    + shingles(wing, addition.building, :new_roof, :new_shingles)
  breaches = breach_faces(property, addition, wing, findings)
  covered_windows = covered_openings(house, addition, findings)

  // Windows go over a wall's warning color, and their own warning colors go over them.
  on_top = overlooking_windows(addition, findings)
    + covered_windows.map(face => Face { ..face, paint: :covering })

  // Walls go first, so that they're seldom split, since a seam across a window would show.
  walls_first = solid.sorted_by(face => face.paint is not :old_wall | :new_wall)
  built = walls_first + courses + breaches + addition_windows(addition) + on_top
  warnings = breaches + on_top + covered_windows

  // The daylight planes go first, so that they split the buildings and aren't split by them.
  Scene {
    ground: ground_faces(property) + setback_faces(lot, shown_limits) + lot_lines(lot),
    shadows: shadows(lot, solid),
    removed: removed_outlines(property),
    standing: Layers(daylight_faces(lot, addition, shown_limits) + built),
    covered_windows,
    breach_paints: Paint.all.filter(paint => warnings.any(face => face.paint == paint)),
  }
}

// `path` is in SVG's notation, and `color` is red, green and blue.
pub data Shape { path: Text, paint: Paint, color: (Int, Int, Int) }

// Shapes are in the order to draw them, and the ground's go under all the others.
pub fn Scene.ground_shapes(self, camera: Camera) -> List<Shape> {
  var shapes = List<Shape>()
  for face in facing(@ground, camera.eye()) { draw(edit shapes, face, camera) }

  shade = @shadows.map(polygon => camera.path_round(polygon)).join("")
  shapes.push(Shape { path: shade, paint: :shadow, color: Paint.shadow.channels() })
  if not camera.is_overhead() {
    for face in @removed { draw(edit shapes, face, camera) }
  }

  shapes
}

pub fn Scene.standing_shapes(self, camera: Camera) -> List<Shape> {
  var faces = @standing.seen_from(camera.eye()) + facing(@covered_windows, camera.eye())

  // A plan has to show what's to be removed, even where the wing takes its place.
  if camera.is_overhead() { faces.extend(@removed) }

  var shapes = List<Shape>()
  for face in faces { draw(edit shapes, face, camera) }

  shapes
}

fn facing(faces: [Face], eye: Vector) -> List<Face> {
  faces.filter(face => face.plane.distance_to(eye) > 0.0)
}

// A run of faces in one solid color becomes one shape, which leaves the browser far less to do.
fn draw(edit shapes: List<Shape>, face: Face, camera: Camera) {
  shape = Shape { path: camera.path_round(face.polygon), paint: face.paint, color: face.color() }
  if shapes.last() is some(last)
      and (last.paint, last.color) == (shape.paint, shape.color)
      and shape.paint.is_opaque() {
    shapes[shapes.size - 1].path.add(shape.path)
  } else {
    shapes.push(shape)
  }
}
