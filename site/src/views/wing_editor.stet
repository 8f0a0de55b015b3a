// The choices that shape the addition.
import ../model/orbit { view_of }
import ../rules/ground { Side }
import ../rules/limits { Limits }
import ../rules/wall { left_of }
import ../rules/wing { WindowStyle, WingRoof }
import ../rules/wording { stories_text }
import ../state/design { change_wing }
import ../state/viewpoint
import ./fields { Choice, Field, Slider }

pub view WingEditor() {
  <Placing/>
  <Roof/>
  <Windows/>
}

fn move_to(side: Side) {
  change_wing(it => it.side = side)
  viewpoint.swing_to(view_of(side))
}

view Placing() {
  wing = design.wing
  wall_length = design.property.house.wall(wing.side).length()

  <section class="group">
    <h2>"Place and size"</h2>
    <Choice
      label="Side of the house"
      options={Side.all}
      chosen={wing.side}
      on.choose={move_to(value)}
    >
      view option(side) { {side.label} }
    </Choice>
    <Slider
      label="Width along the house"
      amount={wing.width}
      limits={Limits { ..limits.wing_widths, most: min(limits.wing_widths.most, wall_length) }}
      on.enter={change_wing(it => it.width = value)}
    />
    <Slider
      label="Depth out from the house"
      amount={wing.depth}
      limits={limits.wing_depths}
      on.enter={change_wing(it => it.depth = value)}
    />
    <Slider
      label="From the {left_of(wing.side).name} corner"
      amount={wing.offset}
      limits={Limits { least: 0, most: wall_length - wing.width }}
      on.enter={change_wing(it => it.offset = value)}
    />
    <Choice
      label="Stories"
      options={[1, 2, 3]}
      chosen={Int(wing.stories)}
      on.choose={change_wing(it => it.stories = value)}
    >
      view option(count) { {stories_text(count)} }
    </Choice>
  </section>
}

// Each roof from the end or the side that tells it apart.
table silhouette(roof: WingRoof) -> Literal {
  :gable => "M5 11v10h22V11M2 13 16 2l14 11"
  :hip   => "M5 12v9h22v-9M2 12l9-8h10l9 8z"
  :shed  => "M5 4v17h22V12M2 3l28 10"
  :flat  => "M5 9v12h22V9M2 9h28"
}

view Roof() {
  wing = design.wing

  <section class="group">
    <h2>"Roof"</h2>
    <Choice
      label="Shape"
      options={WingRoof.all}
      chosen={wing.roof}
      on.choose={change_wing(it => it.roof = value)}
    >
      view option(roof) {
        <span class="roof">
          <svg viewBox="0 0 32 23" aria-hidden="true"><path d={silhouette(roof)}/></svg>
          {roof.label}
        </span>
      }
    </Choice>
    if wing.roof != :flat {
      <Slider
        label="Pitch"
        amount={wing.pitch}
        limits={limits.pitches}
        unit={:pitch}
        step={1}
        on.enter={change_wing(it => it.pitch = value)}
      />
    }
    <div class="pair">
      <Field
        label="Overhang"
        amount={wing.overhang}
        limits={limits.overhangs}
        on.enter={change_wing(it => it.overhang = value)}
      />
      <Field
        label="Height of each story"
        amount={wing.story_height}
        limits={limits.story_heights}
        on.enter={change_wing(it => it.story_height = value)}
      />
    </div>
  </section>
}

view Windows() {
  wing = design.wing

  <section class="group">
    <h2>"Windows on each story"</h2>
    <Choice
      label="Style"
      options={WindowStyle.all}
      chosen={wing.windows.style}
      on.choose={change_wing(it => it.windows.style = value)}
    >
      view option(style) { {style.label} }
    </Choice>
    <div class="trio">
      for facing in wing.facings() {
        <div>
          <Field
            label="Facing {facing.name}"
            amount={wing.windows_asked_for(facing)}
            limits={limits.window_counts}
            unit={:count}
            on.enter={change_wing(it => it.ask_for_windows(facing, value))}
          />
          if wing.window_count(facing) < wing.windows_asked_for(facing) {
            <small class="muted">"Room for {wing.window_count(facing)}"</small>
          }
        </div>
      }
    </div>
  </section>
}
