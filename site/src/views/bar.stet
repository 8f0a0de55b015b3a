// The bar along the top.
import icons { Icon }

import ../state/saving

pub view Bar() {
  <header class="bar">
    <h1><Icon name={icons.house_plus}/><span>"House Addition Preview"</span></h1>
    <button
      class="ghost icon"
      aria-label="Undo"
      data-tip="Undo"
      disabled={not saving.can_undo}
      on.click={saving.step_back()}
    >
      <Icon name={icons.undo_2}/>
    </button>
    <button
      class="ghost icon"
      aria-label="Redo"
      data-tip="Redo"
      disabled={not saving.can_redo}
      on.click={saving.step_forward()}
    >
      <Icon name={icons.redo_2}/>
    </button>
  </header>
}
