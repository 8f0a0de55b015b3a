import ./views/findings { Findings }
import ./views/stage { Stage }

view Page() {
  <main class="workspace"><Stage/><Findings/></main>
}
