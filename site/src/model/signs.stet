// Names that are written flat on the ground, since left and right are easy to lose as the model
// turns.
import ../rules/ground { Rect, Side }
import ../rules/wall { left_of }
import ./camera { Camera, Pixel }
import ./shell { middle_of, outward }

// Letters can't be read once they're squashed to about this share of their size.
const flattest = 0.2

// `matrix` is an SVG transform, from inches on the ground to the picture.
pub data Sign { key text: Text, matrix: Text }

pub fn signs_round(lot: Rect, camera: Camera) -> List<Sign> {
  Side.all.filter_map(side => {
    place = middle_of(lot, side).moved(outward(side), if side == :front { 144.0 } else { 30.0 })

    // The text is turned to read from wherever the eye is.
    flip = if outward(side).dot(camera.toward_eye) >= 0.0 { 1.0 } else { -1.0 }
    along = camera.step_at(place, outward(left_of(side)).times(-flip))
    down = camera.step_at(place, outward(side).times(flip))
    if is_squashed(along, down) { return none }

    at = camera.project(place)
    Sign {
      text: if side == :front { "Street" } else { "{side.label} line" },
      matrix: [along.x, along.y, down.x, down.y, at.x, at.y].map(n => n.to_fixed(3)).join(" "),
    }
  })
}

// These are two sides of a square inch of ground, in the picture. Whichever way it's squashed, it
// has little area for the length of its sides.
fn is_squashed(along: Pixel, down: Pixel) -> Bool {
  area = (along.x * down.y - along.y * down.x).abs()
  area < flattest * (along.x * along.x + along.y * along.y + down.x * down.x + down.y * down.y)
}
