// Colors the parts of the addition that break a guideline.
import ../rules/addition { Addition }
import ../rules/daylight { gradient_at }
import ../rules/ground { Rect, Side }
import ../rules/guideline { Guideline }
import ../rules/property { House, Property, WallWindow }
import ../rules/review { Finding }
import ./glazing { opening, wing_windows }
import ./paint { Face, Paint }
import ./shell { coat, column_over, level, side_plane, slope_from }
import ./space { Plane }

// The color that shows a broken guideline, for the kinds that are broken in some one place.
pub table paint_for(kind: guideline.Kind) -> Paint? {
  :setback                      => :too_near
  :daylight                     => :too_shady
  :height or :ridge or :stories => :too_tall
  :privacy                      => :overlooking
  :windows                      => :covered
  else                          => none
}

// How much of the wing is colored in front of a window that it covers, in inches.
const depth_at_window = 18

// `faces` are the addition's. The coats are in the order to paint them, with the gravest last.
pub fn breach_faces(
  property: Property,
  addition: Addition,
  faces: [Face],
  findings: [Finding],
) -> List<Face> {
  broken = findings.filter(finding => finding.status == :broken).map(finding => finding.guideline)
  var coats = broken.flat_map(rule => breach_of(rule, property, addition, faces))
  for side in Side.all {
    if addition.building.eaves.gap_to(property.lot(), side) < 0 {
      coats.append(coat(faces, [side_plane(property.lot(), side).flipped()], :too_near))
    }
  }

  for window in covered_windows(property.house, addition, findings) {
    coats.append(coat(faces, space_before(property.house, window), :covering))
  }

  coats.sorted_by(face => Int(face.paint))
}

fn breach_of(rule: Guideline, property: Property, addition: Addition, faces: [Face]) -> List<Face> {
  paint = paint_for(rule.kind) else return []
  limit = rule.limit else return []
  (lot, wing) = (property.lot(), addition.wing)
  match rule.kind {
    :setback => {
      beyond = side_plane(lot.pushed(rule.side, -limit), rule.side).flipped()
      coat(faces, column_over(addition.outline(rule.counts_overhang)) + [beyond], paint)
    }
    :daylight => {
      above = daylight_surface(rule, limit, lot).flipped()
      coat(faces, column_over(addition.building.outline(rule.counts_overhang)) + [above], paint)
    }
    :height => coat_above(faces, limit)
    :ridge => coat_above(faces, property.house.building().height() - limit)
    :stories => coat_above(faces, limit * wing.story_height)
    else => []
  }
}

fn coat_above(faces: [Face], height: Int) -> List<Face> {
  coat(faces, [level(height).flipped()], :too_tall)
}

pub fn daylight_surface(rule: Guideline, start_height: Int, lot: Rect) -> Plane {
  gradient = gradient_at(rule.angle)
  slope_from(lot.pushed(rule.side, -rule.inset), rule.side, start_height, gradient)
}

// The upstairs windows that are too near a neighbor.
pub fn overlooking_windows(addition: Addition, findings: [Finding]) -> List<Face> {
  var faces = List<Face>()
  for finding in findings.filter(it => it.status == :broken and it.guideline.kind == :privacy) {
    for story in 1..addition.wing.stories {
      faces.append(wing_windows(addition, finding.guideline.side, story, :overlooking))
    }
  }

  faces
}

// A covered window is always shown, even where no guideline forbids it.
pub fn covered_windows(house: House, addition: Addition, findings: [Finding]) -> List<WallWindow> {
  with_overhang = findings.any(it => it.guideline.kind == :windows and it.guideline.counts_overhang)
  house.windows.filter(window => addition.covers(house, window, with_overhang))
}

// These are drawn over everything else, since the wing would hide them.
pub fn covered_openings(house: House, addition: Addition, findings: [Finding]) -> List<Face> {
  covered_windows(house, addition, findings)
    .map(window => opening(house.wall(window.side), window, :covered))
}

fn space_before(house: House, window: WallWindow) -> List<Plane> {
  ground = house.wall(window.side).ground(window.offset, window.end(), depth_at_window)
  column_over(ground) + [level(window.head()), level(window.sill).flipped()]
}
