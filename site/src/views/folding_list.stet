// A list whose rows open, one at a time, to be edited.
import icons { Icon }

// `open` is the place in the list of the row that's open.
pub view FoldingRow(
  index: Int,
  title: Str,
  summary: Str,
  edit open: Int?,
  on.open,
  on.remove,
  children: view(),
) {
  fn toggle() {
    @open = if @open == index { none } else { index }
    if @open is not none { on.open() }
  }

  fn remove() {
    @open = none
    on.remove()
  }

  <li class="folding-row" class.open={@open == index}>
    <button
      class="plain"
      aria-label="Edit {title}"
      aria-expanded={@open == index}
      on.click={toggle()}
    >
      <span><strong>{title}</strong><small>{summary}</small></span>
      <Icon name={if @open == index { icons.chevron_up } else { icons.chevron_down }}/>
    </button>
    if @open == index {
      <div class="details" on.mount={Window.scroll_into_view("open-row")} id="open-row">
        children()
        <button class="ghost small remove" on.click={remove()}>
          <Icon name={icons.trash}/>"Remove"
        </button>
      </div>
    }
  </li>
}

pub view FoldingList(children: view()) {
  <ul class="folding-list" tabindex="-1">children()</ul>
}
