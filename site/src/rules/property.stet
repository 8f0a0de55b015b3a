// The lot, and what stands on it today.
import json { Json }

import ./building { Building, Pitch, Slopes, parts_per_inch }
import ./ground { Rect, Side }
import ./length { foot, length_text }
import ./limits {
  Distance, Height, HouseSize, LotSize, Overhang, RoofPitch, Stories, StructureSize, WallHeight,
  WindowSize,
}
import ./wall { Wall }

// Measuring coverage can take twice as long for each footprint that overlaps all the others.
pub const most_structures = 6

pub table HouseRoof | label: Str {
  side_gable        | "Gable, ridge along the street"
  front_gable       | "Gable, end facing the street"
  hip               | "Hip"
  flat              | "Flat"
}

// `offset` is from the left end of the wall, and `sill` is from the ground.
pub data WallWindow {
  side: Side,
  offset: Distance,
  sill: Height,
  width: WindowSize,
  height: WindowSize,
}

// `windowless` has the walls that are marked as having no windows. A wall with a window is never
// marked, so no mark is left to come back when the window goes.
pub data House {
  from_left: Distance,
  from_front: Distance,
  width: HouseSize,
  depth: HouseSize,
  stories: Stories,
  wall_height: WallHeight,
  roof: HouseRoof,
  pitch: RoofPitch,
  overhang: Overhang,
  windows: List<WallWindow>,
  windowless: List<Side> = [],
} where windows.all(window => not windowless.has(window.side))

// A garage, a shed, a deck or anything else that counts toward lot coverage. One that's to be
// removed stands today, and will be gone when the wing is built.
pub data Structure {
  name: Text,
  from_left: Distance,
  from_front: Distance,
  width: StructureSize,
  depth: StructureSize,
  wall_height: Height,
  overhang: Overhang,
  is_to_be_removed: Bool = false,
}

pub type Structures = List<Structure> where it.size <= most_structures

pub data Property { lot_width: LotSize, lot_depth: LotSize, house: House, structures: Structures }

pub Property is Json
pub House is Json
pub HouseRoof is Json
pub WallWindow is Json
pub Structure is Json

pub fn Property.lot(self) -> Rect {
  Rect { left: 0, front: 0, right: @lot_width, rear: @lot_depth }
}

fn placed(left: Int, front: Int, width: Int, depth: Int) -> Rect {
  Rect { left, front, right: left + width, rear: front + depth }
}

pub fn House.footprint(self) -> Rect { placed(@from_left, @from_front, @width, @depth) }
pub fn House.wall(self, side: Side) -> Wall { Wall { of: @footprint(), side } }
pub fn House.floor_area(self) -> Int { @width * @depth * @stories }

pub fn House.roof_pitch(self) -> Pitch {
  if @roof == :flat { 0 } else { @pitch }
}

// The walls grow or shrink with the number of stories, as a first guess at their height.
pub fn House.set_stories(edit self, stories: Stories) {
  height = @wall_height * stories / @stories
  @wall_height = height.clamp(limits.wall_heights.least, limits.wall_heights.most)
  @stories = stories
}

pub fn House.has_window_in(self, side: Side) -> Bool { @windows.any(window => window.side == side) }

// Only a wall with no windows entered can be marked.
pub fn House.set_windowless(edit self, side: Side, is_marked: Bool) {
  claim @windowless.has(side) == (is_marked and not @has_window_in(side))
  claim every other: Side {
    other == side or @windowless.has(other) == old @windowless.has(other)
  }

  @windowless.retain(wall => wall != side)
  if is_marked and not @has_window_in(side) { @windowless.push(side) }
}

pub fn House.add_window(edit self, window: WallWindow) {
  @set_windowless(window.side, false)
  @windows.push(window)
}

pub fn House.replace_window(edit self, index: Int, window: WallWindow) {
  @set_windowless(window.side, false)
  @windows[index] = window
}

// A new structure starts in the rear left corner of the lot.
pub fn Property.add_shed(edit self) {
  require @structures.size < most_structures

  @structures.push(Structure {
    name: "Structure {@structures.size + 1}",
    from_left: 24,
    from_front: @lot_depth - 144,
    width: 96,
    depth: 120,
    wall_height: 84,
    overhang: 0,
  })
}

table HouseRoof.slopes_from(self, side: Side) -> Bool {
  :side_gable  | :front or :rear => true
  :front_gable | :left or :right => true
  :hip         | _               => true
  _            | _               => false
}

pub fn House.building(self) -> Building {
  Building {
    walls: @footprint(),
    eaves: @footprint().grown(@overhang),
    wall_height: @wall_height,
    pitch: @roof_pitch(),
    slopes: Slopes.where_true(side => @roof.slopes_from(side)),
  }
}

pub fn Structure.footprint(self) -> Rect { placed(@from_left, @from_front, @width, @depth) }

pub fn Structure.outline(self, with_overhang: Bool) -> Rect {
  @footprint().grown(if with_overhang { @overhang } else { 0 })
}

// A deck has no roof, and can be built over.
pub fn Structure.is_deck(self) -> Bool { @wall_height <= 3 * foot }

pub fn WallWindow.end(self) -> Int { @offset + @width }
pub fn WallWindow.head(self) -> Int { @sill + @height }

pub fn House.has_room_for(self, window: WallWindow) -> Bool {
  wall = @wall(window.side)
  headroom = @building().lowest_along(wall.ground(window.offset, window.end(), 0))
  window.end() <= wall.length() and window.head() * parts_per_inch <= headroom
}

// Entries that can't all be true. They're accepted, since someone who is typing in a new lot has to
// pass through them, but the page points them out until they're mended.
pub fn Property.conflicts(self) -> List<Text> {
  var found = List<Text>()
  if not @lot().contains(@house.footprint()) { found.push("The house runs past the lot line.") }

  var misfits = List<Text>()
  for index, window in @house.windows {
    if not @house.has_room_for(window) { misfits.push("{index + 1}") }
  }

  if misfits.size == 1 { found.push("Window {misfits[0]} doesn't fit on its wall.") }
  if misfits.size > 1 {
    found.push("Windows {misfits.join(", ")} don't fit on their walls.")
  }

  for structure in @structures {
    if not @lot().contains(structure.footprint()) {
      found.push("{structure.title()} runs past the lot line.")
    }
  }

  found
}

pub fn Structure.title(self) -> Text {
  if @name.is_blank() { "Structure" } else { @name }
}

pub fn Structure.summary(self) -> Text {
  size = "{length_text(@width)} × {length_text(@depth)}"
  if @is_to_be_removed { "{size} (to be removed)" } else { size }
}
