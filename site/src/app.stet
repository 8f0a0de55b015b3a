import icons { Icon }

import ./views/findings { Findings }
import ./views/stage { Stage }
import ./views/wing_editor { WingEditor }

view Page() {
  <div class="app">
    <header class="bar">
      <h1><Icon name={icons.house_plus}/>"House Addition Preview"</h1>
    </header>
    <main class="workspace">
      <div class="editor"><WingEditor/></div>
      <Stage/>
      <Findings/>
    </main>
  </div>
}
