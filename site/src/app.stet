import icons { Icon }

import ./views/editor { Editor }
import ./views/findings { Findings }
import ./views/stage { Stage }

view Page() {
  <div class="app">
    <header class="bar">
      <h1><Icon name={icons.house_plus}/>"House Addition Preview"</h1>
    </header>
    <main class="workspace">
      <Editor/>
      <Stage/>
      <Findings/>
    </main>
  </div>
}
