// The model's colors, and the faces that carry them.
import ./space { Plane, Polygon, Vector }

// Red, green and blue are in full sun. Anything less than opaque is seen from both sides.
pub table Paint | rgb: Int | opacity: F64 {
  verge         | 0xdfe6cf | 1.0
  lawn          | 0xb9d29b | 1.0
  earth         | 0xb7a58a | 1.0
  street        | 0x9a9fa3 | 1.0
  paving        | 0xe9e5dc | 1.0
  lot_line      | 0x4b6140 | 1.0
  kept_clear    | 0xffffff | 0.28
  setback_line  | 0xb3261e | 0.75
  shadow        | 0x1f3324 | 0.2
  old_wall      | 0xf4efe4 | 1.0
  old_roof      | 0x8d9096 | 1.0
  deck          | 0xcfae84 | 1.0
  door          | 0x86603f | 1.0
  trim          | 0xffffff | 1.0
  glass         | 0x5d7c94 | 1.0
  new_wall      | 0xbfe0e2 | 1.0
  new_roof      | 0x3c8794 | 1.0
  daylight      | 0xffd966 | 0.2
  daylight_rib  | 0xc98a00 | 0.7
  too_near      | 0xe5342c | 1.0
  too_shady     | 0xffab1a | 1.0
  too_tall      | 0x4263eb | 1.0
  overlooking   | 0xf266ab | 1.0
  covering      | 0x9b3fd4 | 1.0
}

pub fn Paint.is_opaque(self) -> Bool { @opacity == 1.0 }

pub data Face { polygon: Polygon, plane: Plane, paint: Paint }

// This points at the sun, which is high over the back yard.
pub const sun = Vector { x: -0.42, y: 0.3, z: 0.86 }

// The face's color, as red, green and blue. Shade is a little blue, as it is outdoors.
pub fn Face.color(self) -> (Int, Int, Int) {
  shade = if @paint.is_opaque() { min((sun.z - @plane.normal.dot(sun)) * 0.23, 0.4) } else { 0.0 }
  (
    dimmed(@paint.rgb >> 16, shade),
    dimmed(@paint.rgb >> 8, shade * 0.96),
    dimmed(@paint.rgb, shade * 0.84),
  )
}

fn dimmed(channel: Int, shade: F64) -> Int {
  (F64(channel & 0xff) * (1.0 - shade)).to_int_clamped(0, 255)
}
