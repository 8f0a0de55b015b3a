// The addition, as its owner chooses it.
import json { Json }

import ./building { Pitch }
import ./ground { Side }
import ./limits {
  Distance, Overhang, RoofPitch, Stories, StoryHeight, WindowCount, WingDepth, WingWidth,
}
import ./property { House }
import ./wall { left_of, right_of }

// A gable's ridge runs out from the house, and a shed roof falls away from it.
pub table WingRoof | label: Str {
  gable            | "Gable"
  hip              | "Hip"
  shed             | "Shed"
  flat             | "Flat"
}

// `sill` is from the floor of the window's story. They all fit under the lowest ceiling.
pub table WindowStyle | label: Str | width: Int | height: Int | sill: Int {
  standard            | "Standard" | 36         | 48          | 28
  tall                | "Tall"     | 30         | 66          | 10
  wide                | "Wide"     | 60         | 48          | 28
  high                | "High"     | 42         | 20          | 56
}

// How many windows each story has in each wall, named as you face the house from outside.
pub data WingWindows {
  style: WindowStyle,
  left: WindowCount,
  outer: WindowCount,
  right: WindowCount,
}

// The least wall between two windows, and between a window and a corner.
const window_spacing = 12

// `offset` and `width` are along the house's wall, and `depth` is out from it.
pub data Wing {
  side: Side,
  offset: Distance,
  width: WingWidth,
  depth: WingDepth,
  stories: Stories,
  story_height: StoryHeight,
  roof: WingRoof,
  pitch: RoofPitch,
  overhang: Overhang,
  windows: WingWindows,
}

pub Wing is Json
pub WingRoof is Json
pub WingWindows is Json
pub WindowStyle is Json

pub fn Wing.end(self) -> Int { @offset + @width }
pub fn Wing.wall_height(self) -> Int { @stories * @story_height }
pub fn Wing.floor_area(self) -> Int { @width * @depth * @stories }

// A flat roof keeps the `pitch` that it had, for when it's given a slope again.
pub fn Wing.roof_pitch(self) -> Pitch {
  if @roof == :flat { 0 } else { @pitch }
}

// Slides the wing back along its wall, and narrows it if it must, so that it doesn't pass a corner.
pub fn Wing.fitted_to(self, house: House) -> Wing {
  spec wall_length = house.wall(@side).length()
  claim result.end() <= wall_length
  claim if @end() <= wall_length { result == self }

  length = house.wall(@side).length()
  width = min(@width, length)
  Wing { ..self, width, offset: min(@offset, length - width) }
}

// Moves one of the wing's walls out, to the nearest half foot, and leaves the others where they
// are.
pub fn Wing.pulled(self, facing: Side, inches: Int, house: House) -> Wing {
  claim if @end() <= house.wall(@side).length() { result.end() <= house.wall(@side).length() }
  claim if facing == left_of(@side) { result.end() == @end() } else { result.offset == @offset }

  if inches == 0 { return self }
  if facing == @side {
    return Wing { ..self, depth: snapped(@depth + inches, limits.wing_depths) }
  }

  is_left_end = facing == left_of(@side)
  room = if is_left_end { @end() } else { max(house.wall(@side).length() - @offset, @width) }
  width = min(snapped(@width + inches, limits.wing_widths), room)
  Wing { ..self, width, offset: if is_left_end { @end() - width } else { @offset } }
}

fn snapped(inches: Int, range: limits.Limits) -> Int {
  ((inches + 3).floor_div(6) * 6).clamp(range.least, range.most)
}

// The three sides of the lot that the wing's own walls face.
pub fn Wing.facings(self) -> List<Side> { [left_of(@side), @side, right_of(@side)] }

pub fn Wing.windows_asked_for(self, facing: Side) -> WindowCount {
  if facing == @side { return @windows.outer }
  if facing == left_of(@side) { return @windows.left }
  if facing == @side.opposite() { 0 } else { @windows.right }
}

pub fn Wing.ask_for_windows(edit self, facing: Side, count: WindowCount) {
  if facing == @side {
    @windows.outer = count
  } else if facing == left_of(@side) {
    @windows.left = count
  } else {
    @windows.right = count
  }
}

pub fn Wing.room_for_windows(self, facing: Side) -> Int {
  length = if facing == @side { @width } else { @depth }
  (length - window_spacing) / (@windows.style.width + window_spacing)
}

// How many windows each story has on one side. A short wall gets only as many as fit.
pub fn Wing.window_count(self, facing: Side) -> Int {
  min(@windows_asked_for(facing), @room_for_windows(facing))
}
