// The lot and the house as they are today.
import ../rules/length { length_text }
import ../rules/limits
import ../rules/property { HouseRoof }
import ../rules/wording { stories_text }
import ../state/design { change_house }
import ../state/saving { change }
import ./fields { Choice, Field }
import ./structures_editor { StructuresEditor }
import ./windows_editor { WindowsEditor }

pub view PropertyEditor() {
  <Lot/>
  <House/>
  <WindowsEditor/>
  <StructuresEditor/>
}

view Lot() {
  <section class="group">
    <h2>"Lot"</h2>
    <p class="hint">
      "Type feet and inches, such as 12' 6\" or 12.5. Left and right are as you see them from the street."
    </p>
    <div class="pair">
      <Field
        label="Lot width"
        amount={design.property.lot_width}
        limits={limits.lot_sizes}
        on.enter={change(it => it.property.lot_width = value)}
      />
      <Field
        label="Lot depth"
        amount={design.property.lot_depth}
        limits={limits.lot_sizes}
        on.enter={change(it => it.property.lot_depth = value)}
      />
    </div>
  </section>
}

view House() {
  house = design.property.house
  (footprint, lot) = (house.footprint(), design.property.lot())

  <section class="group">
    <h2>"House"</h2>
    <div class="pair">
      <Field
        label="House width"
        amount={house.width}
        limits={limits.house_sizes}
        on.enter={change_house(it => it.width = value)}
      />
      <Field
        label="House depth"
        amount={house.depth}
        limits={limits.house_sizes}
        on.enter={change_house(it => it.depth = value)}
      />
      <Field
        label="From the left line"
        amount={house.from_left}
        limits={limits.distances}
        on.enter={change_house(it => it.from_left = value)}
      />
      <Field
        label="From the front line"
        amount={house.from_front}
        limits={limits.distances}
        on.enter={change_house(it => it.from_front = value)}
      />
    </div>
    <p class="hint yards">
      "That leaves {length_text(footprint.gap_to(lot, :right))} on the right, and "
      "{length_text(footprint.gap_to(lot, :rear))} at the rear."
    </p>
    <Choice
      label="Stories"
      options={[1, 2, 3]}
      chosen={Int(house.stories)}
      on.choose={change_house(it => it.set_stories(value))}
    >
      view option(count) { {stories_text(count)} }
    </Choice>
    <label>
      "Roof shape"
      <select value={house.roof} on.change={change_house(it => it.roof = value)}>
        for roof in HouseRoof.all { <option value={roof.name}>{roof.label}</option> }
      </select>
    </label>
    <div class="trio">
      <Field
        label="Wall height"
        amount={house.wall_height}
        limits={limits.wall_heights}
        on.enter={change_house(it => it.wall_height = value)}
      />
      <Field
        label="Overhang"
        amount={house.overhang}
        limits={limits.overhangs}
        on.enter={change_house(it => it.overhang = value)}
      />
      if house.roof != :flat {
        <Field
          label="Pitch"
          amount={house.pitch}
          limits={limits.pitches}
          unit={:pitch}
          on.enter={change_house(it => it.pitch = value)}
        />
      }
    </div>
    <p class="hint">
      "Wall height is from the ground to the top of the roof, straight above the wall."
    </p>
  </section>
}
