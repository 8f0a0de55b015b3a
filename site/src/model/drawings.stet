// What the site plan and the elevations have in common. Each is the model itself, seen without
// perspective, with measured lines over it.
import ../rules/addition { Addition }
import ../rules/ground { Rect }
import ./camera { Camera, Pixel }
import ./dimensions { Area, Dimension, place_figures }

// A picture's size, in its own units, and how it sees the lot. Figures stay above `key_top`, and
// those that have no room are listed from there down.
pub data Framing { width: F64, height: F64, camera: Camera, key_top: F64 }

// The room round a drawing for its dimensions.
pub const border = 34.0

// The largest scale at which something that's so many inches across and down fits a picture.
pub fn fitting_scale(width: F64, height: F64, across: F64, down: F64) -> F64 {
  min((width - 2.0 * border) / across, (height - 2.0 * border) / down)
}

// Everything that a drawing has to take in.
pub fn extent(lot: Rect, addition: Addition) -> Rect { lot.joined(addition.building.eaves) }

// A lot line or a daylight plane, seen edge on.
pub data LimitLine { kind: LimitKind, from: Pixel, to: Pixel, label: Text? = none }

pub type LimitKind = lot_line | daylight

pub data KeyLine { key text: Text, baseline: F64 }

const key_line_height = 21.0

pub data Drawing {
  title: Text,
  framing: Framing,
  limit_lines: List<LimitLine>,
  dimensions: List<Dimension>,
  key_lines: List<KeyLine>,
}

pub fn Drawing.new(
  title: Str,
  framing: Framing,
  dimensions: [Dimension],
  take limit_lines: List<LimitLine> = [],
) -> Drawing {
  Framing { width, height, key_top, .. } = framing
  above_key = Area { left: -width / 2.0, top: -height / 2.0, right: width / 2.0, bottom: key_top }
  placed = place_figures(dimensions, above_key)
  Drawing { title, framing, limit_lines, dimensions: placed, key_lines: key_for(placed, key_top) }
}

fn key_for(dimensions: [Dimension], top: F64) -> List<KeyLine> {
  listed = dimensions.filter(it => it.place == :in_key)
  List.filled_by(listed.size, index => KeyLine {
    text: "{listed[index].name}: {listed[index].figure}",
    baseline: top + F64(index + 1) * key_line_height,
  })
}

// A long key makes a drawing taller, and never changes its scale.
pub fn Drawing.height_with_key(self) -> F64 {
  last = @key_lines.last() else return @framing.height
  max(@framing.height, @framing.height / 2.0 + last.baseline + key_line_height / 2.0)
}
