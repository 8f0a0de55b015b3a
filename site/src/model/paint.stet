// The model's colors, and the faces that carry them.
import ./space { Plane, Polygon, Vector }

// `rgb` is the color in full sun. Anything less than opaque is seen from both sides. A shape is
// outlined in its own color by `bleed`, or hairlines would show between its pieces, and what's
// painted on top has to bleed more than what's under it.
pub table Paint | rgb: Int | opacity: F64 | bleed: F64 {
  verge         | 0xdfe6cf | 1.0          | 0.0
  lawn          | 0xb3cf93 | 1.0          | 0.0
  earth         | 0xb7a58a | 1.0          | 0.6
  street        | 0xb3b6b8 | 1.0          | 0.0
  paving        | 0xeeeae1 | 1.0          | 0.0
  lot_line      | 0x4b6140 | 1.0          | 0.3
  kept_clear    | 0xffffff | 0.22         | 0.0
  setback_line  | 0xb3261e | 0.7          | 0.0
  shadow        | 0x1f3324 | 0.2          | 0.0
  removed       | 0x1d2326 | 0.0          | 1.6
  old_wall      | 0xfffaee | 1.0          | 0.6
  old_roof      | 0x92949b | 1.0          | 0.6
  old_shingles  | 0x85878e | 1.0          | 0.6
  deck          | 0xd6b58b | 1.0          | 0.6
  new_wall      | 0xc9edee | 1.0          | 0.6
  new_roof      | 0x3f8f9c | 1.0          | 0.6
  new_shingles  | 0x38818d | 1.0          | 0.6
  door          | 0x96663f | 1.0          | 1.2
  trim          | 0xffffff | 1.0          | 1.4
  glass         | 0x62839c | 1.0          | 1.8
  daylight      | 0xffeb99 | 0.2          | 0.0
  daylight_rib  | 0xc98a00 | 0.65         | 0.0
  too_tall      | 0x4c6ef5 | 1.0          | 1.0
  too_shady     | 0xffb01f | 1.0          | 1.0
  too_near      | 0xff4f43 | 1.0          | 1.0
  overlooking   | 0xff6fb5 | 1.0          | 1.8
  covering      | 0xa23fe0 | 1.0          | 1.8
  covered       | 0xa23fe0 | 0.25         | 1.6
}

pub fn Paint.is_opaque(self) -> Bool { @opacity == 1.0 }

pub fn Paint.channels(self) -> (Int, Int, Int) { (@rgb >> 16, (@rgb >> 8) & 0xff, @rgb & 0xff) }

pub data Face { polygon: Polygon, plane: Plane, paint: Paint }

// This points at the sun, which is high on the left.
pub const sun = Vector { x: -0.58, y: -0.16, z: 0.8 }

// The face's color, as red, green and blue. Shade is a little blue, as it is outdoors.
pub fn Face.color(self) -> (Int, Int, Int) {
  shade = if @paint.is_opaque() { min((sun.z - @plane.normal.dot(sun)) * 0.15, 0.24) } else { 0.0 }
  (red, green, blue) = @paint.channels()
  (dimmed(red, shade), dimmed(green, shade * 0.96), dimmed(blue, shade * 0.84))
}

fn dimmed(channel: Int, shade: F64) -> Int { (F64(channel) * (1.0 - shade)).to_int_clamped(0, 255) }

// What each warning color means.
pub table Paint.meaning(self) -> Str? {
  :too_near    => "Too near a lot line"
  :too_shady   => "Through a daylight plane"
  :too_tall    => "Too tall"
  :overlooking => "Overlooks a neighbor"
  :covered     => "Covers a window"
  else         => none
}
