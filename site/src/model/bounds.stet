// Draws the limits themselves: setback lines on the ground, and daylight planes in the air.
import ../rules/addition { Addition }
import ../rules/ground { Rect }
import ../rules/guideline { Guideline }
import ../rules/length { foot }
import ../rules/wall { left_of, right_of }
import ./breaches { daylight_surface }
import ./paint { Face }
import ./scenery { flat, strip_inside }
import ./shell { coat, level, side_plane }
import ./space { Plane, section }

// How far a daylight plane is drawn beyond the addition, along the lot line and upward.
const overrun = 3 * foot
const rib_count = 5
const rib_width = 1.5

pub fn setback_faces(lot: Rect, guidelines: [Guideline]) -> List<Face> {
  var faces = List<Face>()
  for rule in guidelines.filter(it => it.kind == :setback) {
    yard = strip_inside(lot, rule.side, rule.limit else continue)
    faces.push(flat(yard, :kept_clear))
    faces.push(flat(strip_inside(yard, rule.side.opposite(), 2), :setback_line))
  }

  faces
}

// A plane is only drawn beside the addition, since that's all that is held to it.
pub fn daylight_faces(lot: Rect, addition: Addition, guidelines: [Guideline]) -> List<Face> {
  around = addition.building.eaves.grown(overrun)
  top = level(addition.building.height() + overrun)
  var faces = List<Face>()
  for rule in guidelines.filter(it => it.kind == :daylight) {
    start_height = rule.limit else continue
    ends = [side_plane(around, left_of(rule.side)), side_plane(around, right_of(rule.side))]
    foot_line = side_plane(lot.pushed(rule.side, -rule.inset), rule.side)
    slope = daylight_surface(rule, start_height, lot)
    region =
      ends[..] + [top, level(0).flipped(), foot_line, slope, side_plane(lot, rule.side.opposite())]
    sheet = Face { polygon: section(slope, region), plane: slope, paint: :daylight }
    fence = Face { polygon: section(foot_line, region), plane: foot_line, paint: :daylight }
    if not sheet.polygon.is_empty() { faces.push(sheet) }
    faces.append(ribs([sheet, fence], ends[0], ends[1]))
  }

  faces
}

// Evenly spaced lines up some sheets, from one of their ends to the other.
fn ribs(sheets: [Face], one_end: Plane, other_end: Plane) -> List<Face> {
  spacing = (one_end.offset + other_end.offset - rib_width) / F64(rib_count - 1)
  offsets = List.filled_by(rib_count, index => one_end.offset - F64(index) * spacing)
  offsets.flat_map(offset => {
    edges = [Plane { ..one_end, offset }, Plane { ..one_end, offset: offset - rib_width }.flipped()]
    coat(sheets, edges, :daylight_rib)
  })
}
