// The bar along the top.
import icons { Icon }

import ../state/saving

pub view Bar(edit shows_submission: Bool) {
  <header class="bar">
    <h1><Icon name={icons.house_plus}/><span>"House Addition Preview"</span></h1>
    <button
      class="ghost icon"
      aria-label="Undo"
      data-tip="Undo"
      disabled={not saving.can_undo}
      on.click={saving.step_back()}
    >
      <Icon name={icons.undo_2}/>
    </button>
    <button
      class="ghost icon"
      aria-label="Redo"
      data-tip="Redo"
      disabled={not saving.can_redo}
      on.click={saving.step_forward()}
    >
      <Icon name={icons.redo_2}/>
    </button>
    <button
      class.primary={not @shows_submission}
      on.click={@shows_submission = not @shows_submission}
    >
      if @shows_submission {
        <Icon name={icons.arrow_left}/>"Design"
      } else {
        <Icon name={icons.file_text}/>"Submission"
      }
    </button>
    if @shows_submission {
      <button class="primary" on.click={Window.print()}><Icon name={icons.printer}/>"Print"</button>
    }
  </header>
}
