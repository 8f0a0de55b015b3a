// Garages, sheds and decks.
import icons { Icon }

import ../rules/limits
import ../rules/property { Structure, most_structures }
import ../state/design
import ../state/saving { change }
import ./folding_list { FoldingList, FoldingRow }
import ./fields { Field }

pub view StructuresEditor() {
  var open: Int? = none

  fn add() {
    if design.property.structures.size == most_structures { return }
    @open = design.property.structures.size
    change(it => it.property.add_shed())
  }

  <section class="group">
    <h2>"Other structures"</h2>
    <p class="hint">
      "Up to {most_structures} garages, sheds or decks that count toward lot coverage. They may overlap."
    </p>
    <FoldingList>
      for index, structure in design.property.structures key index {
        <FoldingRow
          index={index}
          title={structure.title()}
          summary={structure.summary()}
          open={edit @open}
          on.remove={change(it => _ = it.property.structures.remove(index))}
        >
          <StructureFields index={index} structure={structure}/>
        </FoldingRow>
      }
    </FoldingList>
    <button disabled={design.property.structures.size == most_structures} on.click={add()}>
      <Icon name={icons.plus}/>"Add a structure"
    </button>
  </section>
}

view StructureFields(index: Int, structure: Structure) {
  fn update(make_change: fn(edit Structure)) {
    change(it => make_change(edit it.property.structures[index]))
  }

  <label>
    "Name" <input value={structure.name} on.change={update(it => it.name = value.trim())}/>
  </label>
  <label>
    <input
      type="checkbox"
      checked={structure.is_to_be_removed}
      on.change={update(it => it.is_to_be_removed = checked)}
    />
    "To be removed"
  </label>
  <div class="pair">
    <Field
      label="Width"
      amount={structure.width}
      limits={limits.structure_sizes}
      on.enter={update(it => it.width = value)}
    />
    <Field
      label="Depth"
      amount={structure.depth}
      limits={limits.structure_sizes}
      on.enter={update(it => it.depth = value)}
    />
    <Field
      label="To the left line"
      amount={structure.from_left}
      limits={limits.distances}
      on.enter={update(it => it.from_left = value)}
    />
    <Field
      label="To the front line"
      amount={structure.from_front}
      limits={limits.distances}
      on.enter={update(it => it.from_front = value)}
    />
    <Field
      label="Height of walls"
      amount={structure.wall_height}
      limits={limits.heights}
      on.enter={update(it => it.wall_height = value)}
    />
    <Field
      label="Roof overhang"
      amount={structure.overhang}
      limits={limits.overhangs}
      on.enter={update(it => it.overhang = value)}
    />
  </div>
}
