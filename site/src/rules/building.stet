// The shape of a building: a box under a roof that slopes up from some of its walls. A shed roof
// slopes from one wall, a gable from two, and a hip from all of them.
import ./ground { Inches, Rect, Side }

// Inches of rise in a foot of run.
pub type Pitch = Int where 0 <= it <= 18

// A ridge runs down the middle of a roof, so places on a roof are in half inches. A pitch is in
// twelfths, so heights on a roof are exact in twenty-fourths of an inch.
pub const parts_per_inch = 24

// The thickness of a roof, in inches. It hangs below the surface whose height is measured.
pub const roof_thickness = 6

// This is farther than any roof slopes, so a wall that has no slope never decides a height.
const endless_run = 1_000_000

pub type HalfInches = Int where -200_000 <= it <= 200_000

// A place on the lot.
pub data Spot { x: HalfInches, y: HalfInches }

pub fn Spot.is_in(self, area: Rect) -> Bool {
  2 * area.left <= @x <= 2 * area.right and 2 * area.front <= @y <= 2 * area.rear
}

pub fn Spot.middle_of(area: Rect, side: Side) -> Spot {
  middle = Spot { x: area.left + area.right, y: area.front + area.rear }
  match side {
    :front => Spot { ..middle, y: 2 * area.front }
    :rear => Spot { ..middle, y: 2 * area.rear }
    :left => Spot { ..middle, x: 2 * area.left }
    :right => Spot { ..middle, x: 2 * area.right }
  }
}

// How many half inches the spot is inside one side of an area.
pub fn Spot.distance_inside(self, area: Rect, side: Side) -> Int {
  match side {
    :front => @y - 2 * area.front
    :rear => 2 * area.rear - @y
    :left => @x - 2 * area.left
    :right => 2 * area.right - @x
  }
}

// The walls from which a roof slopes up.
pub data Slopes { front: Bool, rear: Bool, left: Bool, right: Bool }

pub fn Slopes.where_true(test: fn(Side) -> Bool) -> Slopes {
  Slopes { front: test(:front), rear: test(:rear), left: test(:left), right: test(:right) }
}

pub fn Slopes.has(self, side: Side) -> Bool {
  match side {
    :front => @front
    :rear => @rear
    :left => @left
    :right => @right
  }
}

// `eaves` is the outline of the roof, and `wall_height` is where its surface passes over the walls.
pub data Building { walls: Rect, eaves: Rect, wall_height: Inches, pitch: Pitch, slopes: Slopes }

pub fn Building.outline(self, with_overhang: Bool) -> Rect {
  if with_overhang { @eaves } else { @walls }
}

// The height of the roof's surface, in parts of an inch.
pub fn Building.height_at(self, spot: Spot) -> Int {
  parts_per_inch * @wall_height + @pitch * @run_to(spot)
}

// How many half inches the roof has been climbing for, when it reaches this spot.
pub fn Building.run_to(self, spot: Spot) -> Int {
  min(
    min(@run_from(:front, spot), @run_from(:rear, spot)),
    min(@run_from(:left, spot), @run_from(:right, spot)),
  )
}

fn Building.run_from(self, side: Side, spot: Spot) -> Int {
  if @slopes.has(side) { spot.distance_inside(@walls, side) } else { endless_run }
}

// A spot in the area where the roof is highest.
pub fn Building.peak(self, area: Rect) -> Spot {
  require not area.is_empty()
  claim result.is_in(area)
  claim every spot: Spot {
    if spot.is_in(area) { @run_to(spot) <= @run_to(result) }
  }

  Spot {
    x: top_between(area.left, area.right, @walls.left + @walls.right, @slopes.left, @slopes.right),
    y: top_between(area.front, area.rear, @walls.front + @walls.rear, @slopes.front, @slopes.rear),
  }
}

fn top_between(
  low: Int,
  high: Int,
  ridge: Int,
  slopes_from_low: Bool,
  slopes_from_high: Bool,
) -> Int {
  if slopes_from_low and slopes_from_high { return ridge.clamp(2 * low, 2 * high) }
  if slopes_from_low { 2 * high } else { 2 * low }
}

// The height of the highest point, rounded up to an inch.
pub fn Building.height(self) -> Int {
  require not @eaves.is_empty()
  claim every spot: Spot {
    if spot.is_in(@eaves) { @height_at(spot) <= result * parts_per_inch }
  }

  claim any spot: Spot {
    spot.is_in(@eaves) and @height_at(spot) > (result - 1) * parts_per_inch
  }

  @height_at(@peak(@eaves)).ceil_div(parts_per_inch)
}

// The lowest that the roof is over a straight line. A roof never dips, so that's at one of its
// ends.
pub fn Building.lowest_along(self, line: Rect) -> Int {
  claim every spot: Spot {
    if spot.is_in(line) { result <= @height_at(spot) }
  }

  claim line.is_empty() or any spot: Spot { spot.is_in(line) and result == @height_at(spot) }

  min(
    @height_at(Spot { x: 2 * line.left, y: 2 * line.front }),
    @height_at(Spot { x: 2 * line.right, y: 2 * line.rear }),
  )
}
