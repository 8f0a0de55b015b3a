// The project as it's saved in this browser, with Undo.
import storage
import extra/undo { History }

import ../rules/example { example }
import ../rules/project { Project }

live saved = storage.slot("project", example, on.outside_change: forget_history())
var history = History<Project>.new(max_steps: 200)

// While a slider or a handle is held, this is the project from before it was. The whole drag is
// then one step.
var before_drag: Project? = none

pub live project = @saved.value
pub live is_unreadable = @saved.is_unreadable
pub live can_undo = @history.can_undo()
pub live can_redo = @history.can_redo()

// Undo would otherwise erase what was done in another tab.
fn forget_history() {
  @history.clear()
  @before_drag = none
}

pub fn change(make_change: fn(edit Project)) {
  var changed = copy @project
  make_change(edit changed)
  if changed == @project { return }
  if @before_drag is none { @history.record(@project) }
  @saved.set(changed)
}

pub fn begin_drag() {
  if @before_drag is none { @before_drag = @project }
}

pub fn end_drag() {
  before = @before_drag.take() else return
  if before != @project { @history.record(before) }
}

pub fn cancel_drag() {
  if @before_drag.take() is some(before) { @saved.set(before) }
}

pub fn step_back() {
  end_drag()
  var restored = copy @project
  if @history.undo(edit restored) { @saved.set(restored) }
}

pub fn step_forward() {
  end_drag()
  var restored = copy @project
  if @history.redo(edit restored) { @saved.set(restored) }
}
