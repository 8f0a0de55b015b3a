// Names that are written flat on the ground, since left and right are easy to lose as the model
// turns.
import ../rules/ground { Rect, Side }
import ../rules/wall { left_of }
import ./camera { Camera }
import ./shell { middle_of, outward }

// `matrix` is an SVG transform, from inches on the ground to the picture.
pub data Sign { key text: Text, matrix: Text }

pub fn signs_round(lot: Rect, camera: Camera) -> List<Sign> {
  Side.all.map(side => {
    place = middle_of(lot, side).moved(outward(side), if side == :front { 144.0 } else { 30.0 })

    // The text is turned to read from wherever the eye is.
    flip = if outward(side).dot(camera.toward_eye) >= 0.0 { 1.0 } else { -1.0 }
    along = camera.step_at(place, outward(left_of(side)).times(-flip))
    down = camera.step_at(place, outward(side).times(flip))
    at = camera.project(place)
    Sign {
      text: if side == :front { "Street" } else { "{side.label} line" },
      matrix: [along.x, along.y, down.x, down.y, at.x, at.y].map(n => n.to_fixed(3)).join(" "),
    }
  })
}
