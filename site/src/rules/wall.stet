// One outside wall. People measure along a wall from its left end, as they face it from outside.
import ./ground { Rect, Side }

pub data Wall { of: Rect, side: Side }

pub fn Wall.length(self) -> Int {
  if @side is :front | :rear { @of.width() } else { @of.depth() }
}

// The ground from `start` to `end` along the wall, reaching `depth` out from it.
pub fn Wall.ground(self, start: Int, end: Int, depth: Int) -> Rect {
  Rect { left, front, right, rear } = @of
  match @side {
    :front => Rect { left: left + start, right: left + end, front: front - depth, rear: front }
    :rear => Rect { left: right - end, right: right - start, front: rear, rear: rear + depth }
    :left => Rect { front: rear - end, rear: rear - start, left: left - depth, right: left }
    :right => Rect { front: front + start, rear: front + end, left: right, right: right + depth }
  }
}

// The side of the lot that's on your left as you face this wall.
pub table left_of(wall: Side) -> Side {
  :front => :left
  :rear  => :right
  :left  => :rear
  :right => :front
}

pub fn right_of(wall: Side) -> Side { left_of(wall).opposite() }
