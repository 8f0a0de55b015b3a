// The model, which can be turned, and whose wing can be pulled to size.
import browser
import extra/gestures

import ../model/camera { Pixel }
import ../model/handles { Handle, handles_of }
import ../model/orbit { picture_height, picture_width }
import ../model/scene { Scene }
import ../rules/length { length_text }
import ../rules/wing { Wing }
import ../state/design
import ../state/saving
import ../state/viewpoint
import ./shapes { Legend, Model }
import ./stage_controls { Controls }
import ./typing { finish_typing }

// How near a press has to be to take hold of a handle, in screen pixels.
const handle_reach = 22.0

// A handle that's being held, and how things were when it was pressed.
data Grip { pointer: Int, handle: Handle, from: Pixel, wing: Wing }

pub view Stage() {
  var pointers = gestures.Pointers.new()
  var grip: Grip? = none
  var shows_limits = true

  live shown_limits = design.project.guidelines.filter(_ => @shows_limits)
  live scene = Scene(design.property, design.addition, design.findings, @shown_limits)
  live lens = viewpoint.orbit.camera(design.property)
  live handles = handles_of(design.addition, @lens)

  task turn {
    run while viewpoint.is_turning

    await viewpoint.keep_turning()
  }

  fn press(event: PointerEvent) {
    if @grip is not none { return }
    handle = pressed_handle(event, @handles)
    await finish_typing()
    if handle is some(held) and event.button == 0 and @pointers.count() == 0 {
      viewpoint.set_turning(false)
      @grip = Grip { pointer: event.id, handle: held, from: in_picture(event), wing: design.wing }
    } else {
      @pointers.press(event)
    }
  }

  fn move(event: PointerEvent) {
    if @pointers.move(event) is some(motion) { viewpoint.follow(motion) }
    held = @grip else return
    if held.pointer != event.id { return }
    pull = held.handle.pull(in_picture(event).minus(held.from), @lens)
    saving.begin_drag()
    design.change_wing(it => it = held.wing.pulled(held.handle.facing, pull, design.property.house))
  }

  fn let_go(event: PointerEvent) {
    @pointers.lift(event)
    if @grip?.pointer != event.id { return }
    @grip = none
    saving.end_drag()
  }

  fn give_up_drag() {
    if @grip.take() is not none { saving.cancel_drag() }
  }

  fn press_key(event: KeyEvent) {
    if event.key == "Escape" { return give_up_drag() }
    motion = gestures.key(event, picture_width / 2.0, picture_height / 2.0) else return
    event.prevent_default()
    viewpoint.follow(motion)
  }

  <section class="stage" aria-label="Model">
    <svg
      class="model"
      viewBox="{-picture_width / 2.0} {-picture_height / 2.0} {picture_width} {picture_height}"
      role="img"
      tabindex="0"
      aria-label="The house and its addition. Drag or use the arrow keys to turn them."
      on.pointerdown={await press(event)}
      on.pointermove={move(event)}
      on.pointerup={let_go(event)}
      on.pointercancel={
        @pointers.cancel(event)
        give_up_drag()
      }
      on.wheel.prevent={viewpoint.follow(gestures.wheel(event, always_zooms: true))}
      on.keydown={press_key(event)}
    >
      <Model scene={@scene} camera={@lens} lot={design.property.lot()}/>
      for handle in @handles {
        <Knob handle={handle} is_held={@grip?.handle.facing == handle.facing}/>
      }
    </svg>
    <div class="captions">
      <strong class="headline" data-status={design.verdict.status().name} aria-hidden="true">
        {design.verdict.headline()}
      </strong>
      <Legend paints={@scene.breach_paints}/>
    </div>
    <Controls shows_limits={edit @shows_limits}/>
  </section>
}

// The nearest of the handles that the press is on or near. One that it's on may be out of reach, as
// when a mouse's press has used an entry, and so moved the handle, before it's heard.
fn pressed_handle(event: PointerEvent, handles: [Handle]) -> Handle? {
  target = browser.event_of(event.handle)?.target?.as<Element>()
  pressed_facing = target?.closest(".handle")?.get_attribute("data-facing")
  (at, scale) = (in_picture(event), magnification(event))
  handles
    .filter(it => pressed_facing == it.facing.name or it.at.distance_to(at) * scale <= handle_reach)
    .min_by(it => it.at.distance_to(at))
}

// The picture is centered in its element, and scaled to fit.
fn magnification(event: PointerEvent) -> F64 {
  min(event.width / picture_width, event.height / picture_height)
}

fn in_picture(event: PointerEvent) -> Pixel {
  scale = magnification(event)
  Pixel { x: (event.x - event.width / 2.0) / scale, y: (event.y - event.height / 2.0) / scale }
}

view Knob(handle: Handle, is_held: Bool) {
  wing = design.wing

  <g
    class="handle"
    data-facing={handle.facing.name}
    transform="translate({handle.at.x} {handle.at.y})"
  >
    <g class="knob">
      <circle r="12"/>
      <path
        d="M-7 0H7M-4-3-7 0-4 3M4-3 7 0 4 3"
        transform="rotate({handle.outward.y.atan2(handle.outward.x).to_degrees()})"
      />
      if is_held {
        <text y="34">
          if handle.facing == wing.side {
            "{length_text(wing.depth)} deep"
          } else {
            "{length_text(wing.width)} wide"
          }
        </text>
      }
    </g>
  </g>
}
