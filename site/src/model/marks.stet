// The lines over a drawing, and whether there's room for their figures. A figure keeps its size
// however small the drawing's scale is.
import ./camera { Pixel }

pub type Purpose = dimension | lot_line | daylight

// A line that's drawn over the model, with a label at its middle. The label is above a level line
// and left of an upright one, or on the other side if it's under. `name` is what the line measures.
pub data Mark {
  purpose: Purpose,
  from: Pixel,
  to: Pixel,
  label: Text = "",
  name: Text = "",
  is_label_under: Bool = false,
}

// Part of a picture, whose y runs down.
pub data Area { left: F64, top: F64, right: F64, bottom: F64 }

fn Area.meets(self, other: Area) -> Bool {
  @left < other.right and other.left < @right and @top < other.bottom and other.top < @bottom
}

fn Area.holds(self, inner: Area) -> Bool {
  @left <= inner.left and inner.right <= @right and @top <= inner.top and inner.bottom <= @bottom
}

// A figure that has no room goes to the other side of its line. If there's none there either, it's
// taken off the line, and returned with its name. Where two would touch, the earlier stays. Every
// line has to be level or upright.
pub fn move_crowded_figures(edit marks: List<Mark>, frame: Area) -> List<Text> {
  var taken_off = List<Text>()
  for index in 0..marks.size {
    if has_room(marks, index, frame) { continue }
    marks[index].is_label_under = not marks[index].is_label_under
    if has_room(marks, index, frame) { continue }
    taken_off.push("{marks[index].name}: {marks[index].label}")
    marks[index].label = ""
  }

  taken_off
}

fn has_room(marks: [Mark], index: Int, frame: Area) -> Bool {
  mark = marks[index]
  mark.length() >= shortest_line
    and frame.holds(mark.letters())
    and not marks.any(other => mark.is_obscured_by(other))
    and not marks[..index].any(other => mark.touches_figure_of(other))
}

// These are in the picture's units, and go with the lettering in views/drawings.css. The letters
// lie between the first two distances from their line.
const letters_start = 4.0
const letters_end = 16.0
const white_edge = 2.0

// A line that's shorter than one digit is too small to show what its figure measures.
const shortest_line = 10.0

// No common font is wider than this.
table letter_width(letter: u8) -> F64 {
  ' ' or '\'' => 5.0
  '"'         => 8.0
  else        => 10.0
}

fn Mark.length(self) -> F64 { @from.distance_to(@to) }
fn Mark.label_length(self) -> F64 { @label.bytes.sum(letter_width) + 2.0 * white_edge }
fn Mark.is_level(self) -> Bool { (@to.x - @from.x).abs() > (@to.y - @from.y).abs() }

// The area from `near` to `far` off the middle of the line, on its label's side.
fn Mark.strip(self, length: F64, near: F64, far: F64) -> Area {
  (x, y, half) = ((@from.x + @to.x) / 2.0, (@from.y + @to.y) / 2.0, length / 2.0)
  (start, end) = if @is_label_under { (near, far) } else { (-far, -near) }
  if @is_level() {
    Area { left: x - half, top: y + start, right: x + half, bottom: y + end }
  } else {
    Area { left: x + start, top: y - half, right: x + end, bottom: y + half }
  }
}

fn Mark.letters(self) -> Area { @strip(@label_length(), letters_start, letters_end) }

// The whole height of the line of text, which keeps two figures' letters well apart.
fn Mark.room(self, gap: F64) -> Area { @strip(@label_length() + gap, 0.5, letters_end + 3.5) }

// Two figures in a row need more than a space between them, or they'd be read as one.
fn Mark.touches_figure_of(self, other: Mark) -> Bool {
  gap = if other.is_level() == @is_level() { 10.0 } else { 0.0 }
  not other.label.is_empty() and @room(gap).meets(other.room(gap))
}

// A line mustn't cross a figure, nor run so close beside it that it could be taken for its own.
fn Mark.is_obscured_by(self, other: Mark) -> Bool {
  reach = if other.is_level() == @is_level() { letters_end + 8.0 } else { letters_end }
  line_and_ticks = other.strip(other.length(), -3.5, 3.5)
  line_and_ticks.meets(@strip(@label_length(), letters_start, reach))
}
