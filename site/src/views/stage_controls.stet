// The buttons under the model.
import icons { Icon }

import ../model/camera { bearing_of }
import ../model/orbit { Orbit }
import ../rules/ground { Side }
import ../state/viewpoint

pub view Controls(edit shows_limits: Bool) {
  <div class="controls">
    <div class="segmented" role="group" aria-label="Viewpoint">
      for side in Side.all {
        <button
          class="small side"
          aria-label="View from the {side.name}"
          on.click={viewpoint.swing_to(Orbit { bearing: bearing_of(side), tilt: 5.0, zoom: 1.2 })}
        >
          {side.label}
        </button>
      }
      <button
        class="small"
        aria-label="View from above"
        on.click={viewpoint.swing_to(Orbit { bearing: 0.0, tilt: 90.0, zoom: 0.75 })}
      >
        "Above"
      </button>
    </div>
    <button class="small" on.click={viewpoint.set_turning(not viewpoint.is_turning)}>
      if viewpoint.is_turning {
        <Icon name={icons.pause}/>"Pause"
      } else {
        <Icon name={icons.rotate_cw}/>"Turn"
      }
    </button>
    <label class="toggle">
      <input type="checkbox" role="switch" checked={edit @shows_limits}/>"Show limits"
    </label>
  </div>
}
