// The bar along the top.
import icons { Icon }
import uploads
import widgets/menus

import ../state/files
import ../state/saving
import ./editor { start_own_project }
import ./typing { use_redo }

pub view Bar(edit shows_submission: Bool) {
  <header class="bar">
    <h1><Icon name={icons.house_plus}/><span>"House Addition Preview"</span></h1>
    <button
      class="ghost icon"
      aria-label="Undo"
      data-tip="Undo"
      disabled={not saving.can_undo}
      on.click={saving.step_back()}
    >
      <Icon name={icons.undo_2}/>
    </button>
    <button
      class="ghost icon"
      aria-label="Redo"
      data-tip="Redo"
      disabled={not saving.can_redo}
      on.click={use_redo()}
    >
      <Icon name={icons.redo_2}/>
    </button>
    <ProjectButtons on.start={@shows_submission = false}/>
    <button
      class.primary={not @shows_submission}
      on.click={@shows_submission = not @shows_submission}
    >
      if @shows_submission {
        <Icon name={icons.arrow_left}/>"Design"
      } else {
        <Icon name={icons.file_text}/>"Submission"
      }
    </button>
    if @shows_submission {
      <button class="primary" on.click={Window.print()}><Icon name={icons.printer}/>"Print"</button>
    }
  </header>
}

view ProjectButtons(on.start) {
  <uploads.FileButton
    class="ghost icon"
    aria-label="Open a file"
    data-tip="Open a file"
    accept=".json"
    multiple={false}
    on.files={for file in value { files.open_file(file) }}
  >
    <Icon name={icons.folder_open}/>
  </uploads.FileButton>
  <menus.Menu class="ghost icon" aria-label="Project">
    view label() { <Icon name={icons.ellipsis}/> }
    <menus.MenuItem on.click={files.save_project()}>"Save the project as a file"</menus.MenuItem>
    <menus.MenuItem
      on.click={
        start_own_project()
        on.start()
      }
    >
      "Start a new project"
    </menus.MenuItem>
    <menus.MenuItem on.click={files.load_example()}>"Load the example"</menus.MenuItem>
    if files.can_bring_back {
      <menus.MenuItem on.click={files.bring_back_replaced()}>
        "Bring back the replaced project"
      </menus.MenuItem>
    }
  </menus.Menu>
}
