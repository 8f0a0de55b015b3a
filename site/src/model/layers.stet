// SVG has no depth: what's drawn later covers what was drawn before. No order of whole faces is
// right for roofs that pass through each other, so the faces are split along each other's planes,
// in a tree. That's built once for a design, and gives a correct order from any viewpoint.
import ./paint { Face }
import ./space { Plane, Vector, lies_in, split }

// `inside` and `outside` are places in the list of nodes.
data Node { plane: Plane, faces: List<Face>, inside: Int?, outside: Int? }

pub type Layers { nodes: List<Node>, root: Int? }

// Faces in the same plane keep their order, so a window or a coat of paint goes after its wall.
pub fn Layers.new(faces: [Face]) -> Layers {
  var nodes = List<Node>()
  root = add_nodes(edit nodes, faces)
  Layers { nodes, root }
}

fn add_nodes(edit nodes: List<Node>, faces: [Face]) -> Int? {
  first = try faces.first()
  var level: List<Face> = [first], inner = List<Face>(), outer = List<Face>()
  for face in faces[1..] {
    if lies_in(face.polygon, first.plane) {
      level.push(face)
      continue
    }

    (inside, outside) = split(face.polygon, first.plane)
    if not inside.is_empty() {
      inner.push(Face { polygon: inside, plane: face.plane, paint: face.paint })
    }

    if not outside.is_empty() {
      outer.push(Face { polygon: outside, plane: face.plane, paint: face.paint })
    }
  }

  inside = add_nodes(edit nodes, inner)
  outside = add_nodes(edit nodes, outer)
  nodes.push(Node { plane: first.plane, faces: level, inside, outside })
  nodes.size - 1
}

// The faces that are turned toward the eye, with the farthest first.
pub fn Layers.seen_from(self, eye: Vector) -> List<Face> {
  var seen = List<Face>()
  @gather(@root, eye, edit seen)
  seen
}

fn Layers.gather(self, place: Int?, eye: Vector, edit seen: List<Face>) {
  node = @nodes[place else return]
  is_eye_outside = node.plane.distance_to(eye) > 0.0
  @gather(if is_eye_outside { node.inside } else { node.outside }, eye, edit seen)
  for face in node.faces {
    if not face.paint.is_opaque() or face.plane.distance_to(eye) > 0.0 { seen.push(face) }
  }

  @gather(if is_eye_outside { node.outside } else { node.inside }, eye, edit seen)
}
