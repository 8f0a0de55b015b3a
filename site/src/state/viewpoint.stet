// Where the model is being seen from, and how that's changing.
import extra/gestures { Motion }

import ../model/orbit { Orbit }

const degrees_a_second = 7.0
const degrees_a_pixel = 0.4
const swing_time = 450.0  // This is in milliseconds, as the times of frames are.

pub var orbit = Orbit {}
pub var is_turning = not Window.matches_media("(prefers-reduced-motion: reduce)")

pub fn set_turning(should_turn: Bool) {
  swing_to.stop()
  @is_turning = should_turn
}

// A drag turns the model, and a pinch or the wheel zooms it.
pub fn follow(motion: Motion) {
  set_turning(false)
  @orbit =
    @orbit.turned(-motion.dx * degrees_a_pixel, motion.dy * degrees_a_pixel).zoomed(motion.scale)
}

pub action swing_to(goal: Orbit) {
  restart if running

  @is_turning = false
  start = @orbit
  began = await Window.next_frame()
  var progress = if Window.matches_media("(prefers-reduced-motion: reduce)") { 1.0 } else { 0.0 }
  while progress < 1.0 {
    @orbit = start.toward(goal, progress * progress * (3.0 - 2.0 * progress))
    progress = (await Window.next_frame() - began) / swing_time
  }

  @orbit = goal
}

// Turns the model for as long as it's awaited.
pub fn keep_turning() {
  var last_frame = await Window.next_frame()
  loop {
    now = await Window.next_frame()

    // A hidden tab gets no frames, so a long gap isn't made up for.
    seconds = min(now - last_frame, 100.0) / 1000.0
    last_frame = now
    @orbit = @orbit.turned(-degrees_a_second * seconds, 0.0)
  }
}
