// The house's existing windows.
import icons { Icon }

import ../model/orbit { view_of }
import ../rules/ground { Side }
import ../rules/length { length_text }
import ../rules/limits
import ../rules/property { WallWindow }
import ../rules/wall { left_of }
import ../state/design { change_house }
import ../state/viewpoint
import ./folding_list { FoldingList, FoldingRow }
import ./fields { Choice, Field }

pub view WindowsEditor() {
  var open: Int? = none

  // The windows that matter are those near the addition, so a new one starts on that wall.
  fn add() {
    window = WallWindow { side: design.wing.side, offset: 24, sill: 30, width: 36, height: 48 }
    @open = design.property.house.windows.size
    change_house(it => it.add_window(window))
  }

  <section class="group">
    <h2>"Existing windows"</h2>
    <p class="hint">
      "Enter every window in the wall that the addition joins, or mark that it has none. The rest are optional."
    </p>
    <FoldingList>
      for index, window in design.property.house.windows key index {
        <FoldingRow
          index={index}
          title="Window {index + 1}"
          summary={summary_of(window)}
          open={edit @open}
          on.open={viewpoint.swing_to(view_of(window.side))}
          on.remove={change_house(it => _ = it.windows.remove(index))}
        >
          <WindowFields index={index} window={window}/>
        </FoldingRow>
      }
    </FoldingList>
    <button on.click={add()}><Icon name={icons.plus}/>"Add a window"</button>
    for side in Side.all {
      if design.property.house.has_window_in(side) { continue }
      <label>
        <input
          type="checkbox"
          checked={design.property.house.windowless.has(side)}
          on.change={change_house(it => it.set_windowless(side, checked))}
        />
        "The {side.name} wall has no windows"
      </label>
    }
  </section>
}

fn summary_of(window: WallWindow) -> Text {
  place = "{length_text(window.offset)} from the {left_of(window.side).name} corner"
  "{window.side.label} wall, {place}, {length_text(window.sill)} up"
}

view WindowFields(index: Int, window: WallWindow) {
  fn update(make_change: fn(edit WallWindow)) {
    var changed = copy design.property.house.windows[index]
    make_change(edit changed)
    change_house(it => it.replace_window(index, changed))
  }

  <Choice
    label="Wall"
    options={Side.all}
    chosen={window.side}
    on.choose={update(it => it.side = value)}
  >
    view option(side) { {side.label} }
  </Choice>
  <div class="pair">
    <Field
      label="From {left_of(window.side).name} corner"
      amount={window.offset}
      limits={limits.distances}
      on.enter={update(it => it.offset = value)}
    />
    <Field
      label="Sill above ground"
      amount={window.sill}
      limits={limits.heights}
      on.enter={update(it => it.sill = value)}
    />
    <Field
      label="Window width"
      amount={window.width}
      limits={limits.window_sizes}
      on.enter={update(it => it.width = value)}
    />
    <Field
      label="Window height"
      amount={window.height}
      limits={limits.window_sizes}
      on.enter={update(it => it.height = value)}
    />
  </div>
}
