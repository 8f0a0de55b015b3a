// The measured lines on a drawing, and where there's room for their figures. A figure keeps its
// size however small the drawing's scale is.
import ../rules/length { length_text }
import ./camera { Camera, Pixel }
import ./space { Vector }

// A figure is at the middle of its line, or else is listed in the key under the drawing. For an
// upright line, above is to the left.
pub type Place = above | under | in_key

// A line that's level or upright. `name` is what it measures, and `figure` is how long that is.
pub data Dimension { name: Text, figure: Text, from: Pixel, to: Pixel, place: Place = :above }

// The figure is read off the line itself, so the two can't disagree.
pub fn Dimension.new(camera: Camera, start: Vector, step: Vector, name: Str) -> Dimension {
  figure = length_text(step.length().round().to_int_clamped())
  Dimension { name, figure, from: camera.project(start), to: camera.project(start.plus(step)) }
}

// These are in the picture's units, and go with the lettering in views/drawings.css. The letters
// lie between the first two distances from their line.
const letters_start = 4.0
const letters_end = 16.0
const white_edge = 2.0

// Letters stand on the lower side of that band. Under a line, they leave a unit of it to spare.
pub const baseline_above = -letters_start
pub const baseline_under = letters_end - 1.0

// A line that's shorter than one digit is too small to show what its figure measures.
const shortest_line = 10.0

// No common font is wider than this.
table letter_width(letter: u8) -> F64 {
  ' ' or '\'' => 5.0
  '"'         => 8.0
  else        => 10.0
}

// Each figure stays where it is if there's room, or else goes to the other side of its line, or
// else to the key. Where two would touch, the earlier stays.
pub fn place_figures(dimensions: [Dimension], frame: Area) -> List<Dimension> {
  var placed = List<Dimension>()
  for dimension in dimensions {
    flipped = Dimension {
      ..dimension,
      place: if dimension.place == :above { :under } else { :above },
    }

    with_room = [dimension, flipped].first_where(it => it.has_room(frame, dimensions, placed))
    placed.push(with_room else Dimension { ..dimension, place: :in_key })
  }

  placed
}

// A figure has to be clear of every line, but only of the figures that are already placed.
fn Dimension.has_room(self, frame: Area, lines: [Dimension], placed: [Dimension]) -> Bool {
  @length() >= shortest_line
    and frame.holds(@letters())
    and not lines.any(other => @is_obscured_by(other))
    and not placed.any(other => @touches_figure_of(other))
}

pub fn Dimension.length(self) -> F64 { @from.distance_to(@to) }
fn Dimension.figure_length(self) -> F64 { @figure.bytes.sum(letter_width) + 2.0 * white_edge }
fn Dimension.is_level(self) -> Bool { (@to.x - @from.x).abs() > (@to.y - @from.y).abs() }

// The area from `near` to `far` off the middle of the line, on its figure's side.
fn Dimension.strip(self, length: F64, near: F64, far: F64) -> Area {
  (x, y, half) = ((@from.x + @to.x) / 2.0, (@from.y + @to.y) / 2.0, length / 2.0)
  (start, end) = if @place == :under { (near, far) } else { (-far, -near) }
  if @is_level() {
    Area { left: x - half, top: y + start, right: x + half, bottom: y + end }
  } else {
    Area { left: x + start, top: y - half, right: x + end, bottom: y + half }
  }
}

fn Dimension.letters(self) -> Area { @strip(@figure_length(), letters_start, letters_end) }

// The whole height of the line of text, which keeps two figures' letters well apart.
fn Dimension.room(self, gap: F64) -> Area { @strip(@figure_length() + gap, 0.5, letters_end + 3.5) }

// Two figures in a row need more than a space between them, or they'd be read as one.
fn Dimension.touches_figure_of(self, other: Dimension) -> Bool {
  gap = if other.is_level() == @is_level() { 10.0 } else { 0.0 }
  other.place != :in_key and @room(gap).meets(other.room(gap))
}

// A line mustn't cross a figure, nor run so close beside it that it could be taken for its own.
fn Dimension.is_obscured_by(self, other: Dimension) -> Bool {
  reach = if other.is_level() == @is_level() { letters_end + 8.0 } else { letters_end }
  line_and_ticks = other.strip(other.length(), -3.5, 3.5)
  line_and_ticks.meets(@strip(@figure_length(), letters_start, reach))
}

// Part of a picture, whose y runs down.
pub data Area { left: F64, top: F64, right: F64, bottom: F64 }

fn Area.meets(self, other: Area) -> Bool {
  @left < other.right and other.left < @right and @top < other.bottom and other.top < @bottom
}

fn Area.holds(self, inner: Area) -> Bool {
  @left <= inner.left and inner.right <= @right and @top <= inner.top and inner.bottom <= @bottom
}
