// Windows and doors, which are painted flat on their walls.
import ../rules/addition { Addition }
import ../rules/ground { Side }
import ../rules/property { House, WallWindow }
import ../rules/wall { Wall, left_of, right_of }
import ./paint { Face, Paint }
import ./shell { middle_of, outward, side_plane }
import ./space { Vector, parallelogram, up }

const frame_width = 4.0

// The point that's some way along a wall from its left end, and some way up it.
pub fn point_on(wall: Wall, along: F64, height: F64) -> Vector {
  leftward = outward(left_of(wall.side))
  middle_of(wall.of, wall.side).moved(leftward, F64(wall.length()) / 2.0 - along).moved(up, height)
}

// A rectangle on a wall, by its lower left corner and its size.
fn patch(wall: Wall, along: F64, height: F64, size: (F64, F64), paint: Paint) -> Face {
  rightward = outward(right_of(wall.side))
  polygon = parallelogram(point_on(wall, along, height), rightward.times(size.0), up.times(size.1))
  Face { polygon, plane: side_plane(wall.of, wall.side), paint }
}

pub fn opening(wall: Wall, window: WallWindow, paint: Paint) -> Face {
  patch(wall, F64(window.offset), F64(window.sill), (F64(window.width), F64(window.height)), paint)
}

// A frame, with two panes in it.
fn glazed(wall: Wall, window: WallWindow, glass: Paint) -> List<Face> {
  pane = ((F64(window.width) - 3.0 * frame_width) / 2.0, F64(window.height) - 2.0 * frame_width)
  (left, bottom) = (F64(window.offset) + frame_width, F64(window.sill) + frame_width)
  [
    opening(wall, window, :trim),
    patch(wall, left, bottom, pane, glass),
    patch(wall, left + pane.0 + frame_width, bottom, pane, glass),
  ]
}

pub fn house_windows(house: House) -> List<Face> {
  fitting = house.windows.filter(window => house.has_room_for(window))
  fitting
    .flat_map(window => glazed(house.wall(window.side), window, :glass))
    .sorted_by(face => Int(face.paint))
}

// The door isn't entered or checked. It's only there to show which side is the front.
pub fn front_door(house: House) -> Face {
  patch(house.wall(:front), F64(house.width) / 2.0 - 18.0, 0.0, (36.0, 76.0), :door)
}

// The windows in one of the wing's walls, evenly spaced, on one story, where the ground floor is 0.
pub fn wing_windows(addition: Addition, facing: Side, story: Int, glass: Paint) -> List<Face> {
  (wing, wall) = (addition.wing, Wall { of: addition.footprint, side: facing })
  (style, count) = (wing.windows.style, wing.window_count(facing))
  spare = wall.length() - count * style.width
  windows = List.filled_by(count, index => WallWindow {
    side: facing,
    offset: spare * (index + 1) / (count + 1) + index * style.width,
    sill: story * wing.story_height + style.sill,
    width: style.width,
    height: style.height,
  })

  windows.flat_map(window => glazed(wall, window, glass))
}
