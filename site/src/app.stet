import browser
import widgets/shortcuts { Command }
import widgets/toasts
import widgets/tooltips

import ./state/saving
import ./views/bar { Bar }
import ./views/editor { Editor }
import ./views/findings { Findings }
import ./views/stage { Stage }
import ./views/submission { Submission }

type Shortcut = undo | redo

const commands = [
  Command { id: Shortcut.undo, label: "Undo", keys: "mod+z" },
  Command { id: Shortcut.redo, label: "Redo", keys: "mod+shift+z" },
]

fn focused_field() -> Element? { document.query_selector("input:focus, textarea:focus") }

// An entry is used when its field is left, which neither printing nor closing the page does.
fn finish_typing() {
  if focused_field() is some(field) { field.blur() }
}

view Page() {
  var listener = shortcuts.Listener()
  var shows_submission = false
  var pressed_button: Element? = none

  // Printing from the browser's own menu gives the submission too.
  task follow_printing {
    loop {
      await Window.wait_for(["beforeprint"])

      // The field has to stay on the page until it has been heard.
      finish_typing()
      await next_draw()
      @shows_submission = true
    }
  }

  task save_before_leaving {
    loop {
      await Window.wait_for(["beforeunload", "pagehide"])
      finish_typing()
    }
  }

  fn press_key(event: KeyEvent) {
    shortcut = @listener.press(event, commands) else return
    match shortcut {
      :undo => saving.step_back()
      :redo => saving.step_forward()
    }
  }

  // Using an entry can move a button out from under the pointer, and its click would then miss. So
  // a field is left when the button is released, which is still before the click.
  fn press(event: PointerEvent) {
    target = browser.event_of(event.handle)?.target?.as<Element>()
    @pressed_button = if focused_field() is none { none } else { target?.closest("button") }
    if @pressed_button is not none { event.prevent_default() }
  }

  fn release() {
    if @pressed_button.take() is some(button) { button.focus() }
  }

  <div class="app" on.keydown={press_key(event)}>
    <Bar shows_submission={edit @shows_submission}/>
    if @shows_submission {
      <Submission/>
    } else {
      <main class="workspace" on.mousedown={press(event)} on.mouseup={release()}>
        <Editor/>
        <Stage/>
        <Findings/>
      </main>
    }
    <toasts.ToastList/>
    <tooltips.Tooltips/>
  </div>
}
