import browser
import widgets/shortcuts { Command }
import widgets/toasts
import widgets/tooltips

import ./state/saving
import ./views/bar { Bar }
import ./views/editor { Editor }
import ./views/findings { Findings }
import ./views/stage { Stage }
import ./views/submission { Submission }
import ./views/typing { finish_typing, watch_for_unfinished_entries }

type Shortcut = undo | redo

const commands = [
  Command { id: Shortcut.undo, label: "Undo", keys: "mod+z" },
  Command { id: Shortcut.redo, label: "Redo", keys: "mod+shift+z" },
]

view Page() {
  var listener = shortcuts.Listener()
  var shows_submission = false

  // Printing from the browser's own menu gives the submission too.
  task follow_printing {
    loop {
      await Window.wait_for(["beforeprint"])
      await finish_typing()
      @shows_submission = true
    }
  }

  fn press_key(event: KeyEvent) {
    shortcut = @listener.press(event, commands) else return
    match shortcut {
      :undo => saving.step_back()
      :redo => saving.step_forward()
    }
  }

  <div class="app" on.mount={watch_for_unfinished_entries(element)} on.keydown={press_key(event)}>
    <Bar shows_submission={edit @shows_submission}/>
    if @shows_submission {
      <Submission/>
    } else {
      <main class="workspace">
        <Editor/>
        <Stage/>
        <Findings/>
      </main>
    }
    <toasts.ToastList/>
    <tooltips.Tooltips/>
  </div>
}
