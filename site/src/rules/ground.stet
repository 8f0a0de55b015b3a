// Places on the lot, in inches. Seen from the street, x runs from the left lot line to the right,
// and y runs from the front lot line to the rear.
import json { Json }

pub table Side | label: Str {
  front        | "Front"
  rear         | "Rear"
  left         | "Left"
  right        | "Right"
}

pub Side is Json

pub table Side.opposite(self) -> Side {
  :front => :rear
  :rear  => :front
  :left  => :right
  :right => :left
}

// This is far beyond anything that can be entered, and small enough that no product overflows.
pub type Inches = Int where -100_000 <= it <= 100_000

// A rectangle is empty unless left < right and front < rear.
pub data Rect { left: Inches, front: Inches, right: Inches, rear: Inches }

pub fn Rect.width(self) -> Int { @right - @left }
pub fn Rect.depth(self) -> Int { @rear - @front }
pub fn Rect.is_empty(self) -> Bool { @right <= @left or @rear <= @front }

pub fn Rect.area(self) -> Int {
  if @is_empty() { 0 } else { @width() * @depth() }
}

// Whether the square inch that begins at this point is in the rectangle.
pub fn Rect.covers(self, x: Int, y: Int) -> Bool { @left <= x < @right and @front <= y < @rear }

pub fn Rect.contains(self, inner: Rect) -> Bool {
  Side.all.all(side => inner.gap_to(self, side) >= 0)
}

pub fn Rect.overlap(self, other: Rect) -> Rect {
  Rect {
    left: max(@left, other.left),
    front: max(@front, other.front),
    right: min(@right, other.right),
    rear: min(@rear, other.rear),
  }
}

// The smallest rectangle that holds both.
pub fn Rect.joined(self, other: Rect) -> Rect {
  Rect {
    left: min(@left, other.left),
    front: min(@front, other.front),
    right: max(@right, other.right),
    rear: max(@rear, other.rear),
  }
}

pub fn Rect.grown(self, by: Int) -> Rect {
  Rect { left: @left - by, front: @front - by, right: @right + by, rear: @rear + by }
}

// Moves one side outward.
pub fn Rect.pushed(self, side: Side, by: Int) -> Rect {
  match side {
    :front => Rect { ..self, front: @front - by }
    :rear => Rect { ..self, rear: @rear + by }
    :left => Rect { ..self, left: @left - by }
    :right => Rect { ..self, right: @right + by }
  }
}

// How far a point is inside one side. It's negative for a point that's beyond that side.
pub fn Rect.distance_from(self, side: Side, x: Int, y: Int) -> Int {
  match side {
    :front => y - @front
    :rear => @rear - y
    :left => x - @left
    :right => @right - x
  }
}

// How near this rectangle comes to one side of another that's around it.
pub fn Rect.gap_to(self, outer: Rect, side: Side) -> Int {
  match side {
    :front | :left => outer.distance_from(side, @left, @front)
    :rear | :right => outer.distance_from(side, @right, @rear)
  }
}
