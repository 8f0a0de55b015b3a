// An entry is used when its field is left, but not everything that someone does next leaves it in
// time. This file sees that the entry is used first, and that neither it nor what follows is lost:
// - `watch_for_unfinished_entries` covers every click and slider, and closing the page.
// - Printing and the model await `finish_typing`, since they have to know when the entry is in use.
// - `use_advice` and `use_redo` are for the buttons that an entry can leave with nothing to do.
import browser
import widgets/toasts

import ../rules/wing { Wing }
import ../state/saving

pub fn watch_for_unfinished_entries(page: HTMLElement) {
  // Using an entry can move a control out from under the pointer, or take it away, and its click
  // would then miss. So pressing one doesn't leave the field, and the click does as it arrives.
  page.on_mousedown(event => if control_to_click(event) is not none { event.prevent_default() })
  page.on_click(event => leave_field_for(control_to_click(event) else return), capture: true)

  // A finger's drag doesn't leave a field, and nor does closing the page.
  page.on_pointerdown(event => if is_slider(event.target) { leave_field() })
  window.on_beforeunload(_ => leave_field())
  window.on_pagehide(_ => leave_field())
}

// A field isn't heard until the handler that left it has ended, or waits. This wait lets no other
// input in.
pub fn finish_typing() {
  leave_field()
  await next_draw()
}

// Pass the advice as it is when the click arrives, and not as it was drawn.
pub fn use_advice(advised: Wing?) {
  wing = advised else return say_click_is_too_late()
  saving.change(it => it.wing = wing)
}

// The button was enabled when it was pressed, but an entry is a change, which leaves nothing to
// redo.
pub fn use_redo() {
  if saving.can_redo { saving.step_forward() } else { say_click_is_too_late() }
}

fn say_click_is_too_late() {
  toasts.show("That no longer applies after your entry, so it wasn't used.", kind: :warning)
}

// A checkbox holds no entry, and one that's left in the middle of its own click is put back.
fn focused_field() -> Element? {
  document.query_selector("input:not([type=checkbox]):focus, textarea:focus")
}

fn leave_field() {
  if focused_field() is some(field) { field.blur() }
}

fn leave_field_for(control: HTMLElement) {
  leave_field()
  control.focus()
}

// A field, a slider or a list acts when it's pressed, and not when it's clicked, even in a label.
fn control_to_click(event: MouseEvent) -> HTMLElement? {
  if focused_field() is none { return none }
  target = try event.target?.as<Element>()
  if target.matches("input:not([type=checkbox]), textarea, select") { return none }
  target.closest("button, label")?.as<HTMLElement>()
}

fn is_slider(target: EventTarget?) -> Bool {
  target?.as<Element>()?.matches("input[type=range]") == true
}
