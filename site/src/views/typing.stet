// An entry is used when its field is left. This sees that it's used before whatever is done next,
// and that neither is lost.
import browser
import widgets/toasts

// A checkbox holds no entry, and one that's left in the middle of its own click is put back.
fn focused_field() -> Element? {
  document.query_selector("input:not([type=checkbox]):focus, textarea:focus")
}

// A finger's drag doesn't leave a field, and nor does printing or closing the page.
pub fn finish_typing() {
  if focused_field() is some(field) { field.blur() }
}

// Using an entry can move a control out from under the pointer, or take it away, and its click
// would then miss. So pressing one doesn't leave the field, and the click does as it arrives.
pub fn finish_typing_at_clicks(page: HTMLElement) {
  page.on_mousedown(event => if control_to_click(event) is not none { event.prevent_default() })
  page.on_click(event => leave_field_for(control_to_click(event) else return), capture: true)
}

fn leave_field_for(control: HTMLElement) {
  finish_typing()
  control.focus()
}

// A field, a slider or a list acts when it's pressed, and not when it's clicked, even in a label.
fn control_to_click(event: MouseEvent) -> HTMLElement? {
  if focused_field() is none { return none }
  target = try event.target?.as<Element>()
  if target.matches("input:not([type=checkbox]), textarea, select") { return none }
  target.closest("button, label")?.as<HTMLElement>()
}

// This is for a button that has nothing left to do once the entry has been used.
pub fn say_click_is_too_late() {
  toasts.show("That no longer applies after your entry, so it wasn't used.", kind: :warning)
}
