// The faces of everything that stands on the lot.
import ../rules/addition { Addition }
import ../rules/building { Building, Slopes }
import ../rules/property { House, Structure }
import ../rules/wall { left_of, right_of }
import ./glazing { front_door, house_windows, wing_windows }
import ./paint { Face, Paint }
import ./shell { coat, column_over, cut_away, faces_of, level, side_plane, slope_from, under_roof }
import ./space { Plane }

const most_courses = 12

pub fn house_faces(house: House) -> List<Face> {
  faces_of(house.building(), :old_wall, :old_roof) + [front_door(house)] + house_windows(house)
}

pub fn structure_faces(structure: Structure) -> List<Face> {
  if structure.is_to_be_removed { return [] }

  is_deck = structure.is_deck()
  shape = Building {
    walls: structure.footprint(),
    eaves: structure.outline(true),
    wall_height: max(structure.wall_height, building.roof_thickness),
    pitch: if is_deck { 0 } else { 4 },
    slopes: Slopes.where_true(_ => true),
  }

  if is_deck { faces_of(shape, :deck, :deck) } else { faces_of(shape, :old_wall, :old_roof) }
}

// What runs back into the house is cut away, which leaves the valleys where the roofs meet.
pub fn addition_faces(house: House, addition: Addition) -> List<Face> {
  (existing, wing) = (house.building(), addition.wing)
  behind_wall = side_plane(existing.walls, wing.side)
  in_house = [behind_wall] + under_roof(existing) + column_over(existing.eaves)
  var faces = cut_away(faces_of(addition.building, :new_wall, :new_roof), in_house)
  if addition.reach == 0 { return faces }

  // An eave that sticks out past the old roof's end runs back only while it's above the old slope.
  slope = slope_from(existing.walls, wing.side, house.wall_height, F64(house.pitch) / 12.0)
  for end in [left_of(wing.side), right_of(wing.side)] {
    faces = cut_away(faces, [behind_wall, slope, side_plane(existing.eaves, end).flipped()])
  }

  faces
}

pub fn addition_windows(addition: Addition) -> List<Face> {
  var faces = List<Face>()
  for facing in addition.wing.facings() {
    for story in 0..addition.wing.stories {
      faces.append(wing_windows(addition, facing, story, :glass))
    }
  }

  faces.sorted_by(face => Int(face.paint))
}

// Level lines across a roof, like courses of shingles, which make its slopes easier to read.
pub fn shingles(faces: [Face], building: Building, roof: Paint, paint: Paint) -> List<Face> {
  slopes = faces.filter(face => face.paint == roof)
  if building.pitch == 0 { return [] }

  var courses = List<Face>()
  spacing =
    max(2 * building.pitch, (building.height() - building.wall_height).ceil_div(most_courses))
  var height = building.wall_height
  while height < building.height() {
    top = level(height)
    bottom = Plane { ..top, offset: top.offset - F64(building.pitch) / 16.0 }
    courses.append(coat(slopes, [top, bottom.flipped()], paint))
    height += spacing
  }

  courses
}
