// The model that can be turned, with its controls.
import icons { Icon }
import extra/gestures

import ../model/camera { bearing_of }
import ../model/orbit { Orbit, picture_height, picture_width }
import ../model/scene { Scene }
import ../rules/ground { Side }
import ../state/design
import ../state/viewpoint
import ./shapes { Legend, Shapes }

pub view Stage() {
  var pointers = gestures.Pointers.new()
  var shows_limits = true

  live scene = Scene(design.property, design.addition, design.findings, @shows_limits)
  live lens = viewpoint.orbit.camera(design.property)

  task turn {
    run while viewpoint.is_turning

    await viewpoint.keep_turning()
  }

  fn press_key(event: KeyEvent) {
    motion = gestures.key(event, picture_width / 2.0, picture_height / 2.0) else return
    event.prevent_default()
    viewpoint.follow(motion)
  }

  <section class="stage" aria-label="Model">
    <svg
      class="model"
      viewBox="{-picture_width / 2.0} {-picture_height / 2.0} {picture_width} {picture_height}"
      role="img"
      tabindex="0"
      aria-label="The house and its addition. Drag or use the arrow keys to turn them."
      on.pointerdown={@pointers.press(event)}
      on.pointermove={if @pointers.move(event) is some(motion) { viewpoint.follow(motion) }}
      on.pointerup={@pointers.lift(event)}
      on.pointercancel={@pointers.cancel(event)}
      on.wheel.prevent={viewpoint.follow(gestures.wheel(event, always_zooms: true))}
      on.keydown={press_key(event)}
    >
      <Shapes shapes={@scene.shapes(@lens)}/>
    </svg>
    <Legend paints={@scene.breach_paints}/>
    <Controls shows_limits={edit @shows_limits}/>
  </section>
}

view Controls(edit shows_limits: Bool) {
  <div class="controls">
    <div class="segmented" role="group" aria-label="Viewpoint">
      for side in Side.all {
        <button
          class="small"
          aria-label="View from the {side.name}"
          on.click={viewpoint.swing_to(Orbit { bearing: bearing_of(side), tilt: 5.0, zoom: 1.2 })}
        >
          {side.label}
        </button>
      }
      <button
        class="small"
        aria-label="View from above"
        on.click={viewpoint.swing_to(Orbit { bearing: 0.0, tilt: 90.0, zoom: 0.75 })}
      >
        "Above"
      </button>
    </div>
    <button class="small" on.click={viewpoint.set_turning(not viewpoint.is_turning)}>
      if viewpoint.is_turning {
        <Icon name={icons.pause}/>"Pause"
      } else {
        <Icon name={icons.rotate_cw}/>"Turn"
      }
    </button>
    <label class="toggle">
      <input type="checkbox" role="switch" checked={edit @shows_limits}/>"Show limits"
    </label>
  </div>
}
