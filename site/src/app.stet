import widgets/shortcuts { Command }
import widgets/tooltips

import ./state/saving
import ./views/bar { Bar }
import ./views/editor { Editor }
import ./views/findings { Findings }
import ./views/stage { Stage }

type Shortcut = undo | redo

const commands = [
  Command { id: Shortcut.undo, label: "Undo", keys: "mod+z" },
  Command { id: Shortcut.redo, label: "Redo", keys: "mod+shift+z" },
]

view Page() {
  var listener = shortcuts.Listener()

  fn press_key(event: KeyEvent) {
    shortcut = @listener.press(event, commands) else return
    match shortcut {
      :undo => saving.step_back()
      :redo => saving.step_forward()
    }
  }

  <div class="app" on.keydown={press_key(event)}>
    <Bar/>
    <main class="workspace">
      <Editor/>
      <Stage/>
      <Findings/>
    </main>
    <tooltips.Tooltips/>
  </div>
}
