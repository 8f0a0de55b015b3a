// A handle at the foot of each of the wing's walls, by which it can be pulled in or out.
import ../rules/addition { Addition }
import ../rules/ground { Side }
import ./camera { Camera, Pixel }
import ./shell { middle_of, outward }

// `outward` is how far the handle moves in the picture when its wall moves out by an inch.
pub data Handle { key facing: Side, at: Pixel, outward: Pixel }

const standoff = 20.0

// A wall that's turned well away has no handle, since that would float over the house.
pub fn handles_of(addition: Addition, camera: Camera) -> List<Handle> {
  in_sight = addition.wing.facings().filter(side => outward(side).dot(camera.toward_eye) > -0.3)
  in_sight.map(facing => {
    place = middle_of(addition.footprint, facing).moved(outward(facing), standoff)
    Handle { facing, at: camera.project(place), outward: camera.step_at(place, outward(facing)) }
  })
}

// How many inches a drag pulls the wall out. Only its part along the wall's own direction counts.
pub fn Handle.pull(self, drag: Pixel, camera: Camera) -> Int {
  // Seen head on, a wall hardly moves in the picture, and the least drag would fling it.
  shortest_step = camera.scale * 0.3
  step = max(@outward.x.hypot(@outward.y), shortest_step)
  ((drag.x * @outward.x + drag.y * @outward.y) / (step * step)).round()
    .to_int_clamped(-10_000, 10_000)
}
