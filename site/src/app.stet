import ./views/stage { Stage }

view Page() {
  <main class="workspace"><Stage/></main>
}
