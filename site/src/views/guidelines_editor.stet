// The neighborhood's guidelines.
import icons { Icon }
import uploads
import widgets/menus

import ../rules/entry { Unit }
import ../rules/ground { Side }
import ../rules/guideline { Guideline, Kind }
import ../rules/limits { Limits, percent }
import ../rules/wording { requirement_of, title_of }
import ../state/design
import ../state/files
import ../state/saving { change }
import ./folding_list { FoldingList, FoldingRow }
import ./fields { Choice, Field }

pub view GuidelinesEditor() {
  var open: Int? = none

  fn add(kind: Kind) {
    @open = design.project.guidelines.size
    change(it => it.guidelines.push(Guideline { kind }))
  }

  <section class="group">
    <h2>"Neighborhood guidelines"</h2>
    if design.has_example_guidelines {
      <p class="alert warning">
        "These are made-up examples. Change them to your neighborhood's own."
      </p>
    }
    <p class="hint">
      "Enter them all. Those that can't be measured are listed as unchecked, for a reviewer."
    </p>
    <FoldingList>
      for index, rule in design.project.guidelines key index {
        <FoldingRow
          index={index}
          title={title_of(rule)}
          summary={requirement_of(rule)}
          open={edit @open}
          on.remove={change(it => _ = it.guidelines.remove(index))}
        >
          <GuidelineFields index={index} rule={rule}/>
        </FoldingRow>
      }
    </FoldingList>
    <menus.Menu>
      view label() { <Icon name={icons.plus}/>"Add a guideline" }
      for kind in Kind.all {
        <menus.MenuItem on.click={add(kind)}>{kind.label}</menus.MenuItem>
      }
    </menus.Menu>
  </section>
  <Sharing/>
}

view Sharing() {
  <section class="group">
    <h2>"Enter them once for everyone"</h2>
    <p class="hint">
      "A reviewer can save the guidelines as a file, for each homeowner to open here."
    </p>
    <div class="pair">
      <button on.click={files.save_guidelines()}>"Save guidelines"</button>
      <uploads.FileButton
        accept=".json"
        multiple={false}
        on.files={for file in value { files.open_guidelines(file) }}
      >
        "Open guidelines"
      </uploads.FileButton>
    </div>
  </section>
}

data Question { label: Str, unit: Unit, most: Int }

// How each kind asks for its limit.
table question_for(kind: Kind) -> Question? {
  :setback or :privacy => Question { label: "Least distance", unit: :inches, most: limits.distances.most }
  :daylight            => Question { label: "Starting height", unit: :inches, most: limits.heights.most }
  :height              => Question { label: "Greatest height", unit: :inches, most: 1200 }
  :stories             => Question { label: "Most stories", unit: :count, most: 10 }
  :coverage            => Question { label: "Greatest share of the lot", unit: :percent, most: 100 * percent }
  :floor_area          => Question { label: "Greatest share of the lot", unit: :percent, most: 500 * percent }
  :ridge               => Question { label: "Least drop", unit: :inches, most: limits.heights.most }
  :pitch               => Question { label: "Greatest difference", unit: :pitch, most: limits.pitches.most }
  :windows or :judged  => none
}

view GuidelineFields(index: Int, rule: Guideline) {
  fn update(make_change: fn(edit Guideline)) {
    change(it => make_change(edit it.guidelines[index]))
  }

  if rule.kind.has_side() {
    <Choice
      label="Lot line"
      options={Side.all}
      chosen={rule.side}
      on.choose={update(it => it.side = value)}
    >
      view option(side) { {side.label} }
    </Choice>
  }
  if question_for(rule.kind) is some(question) {
    <Field
      label={question.label}
      amount={rule.limit.map(limit => Int(limit))}
      limits={Limits { least: 0, most: question.most }}
      unit={question.unit}
      may_be_blank={true}
      on.enter={update(it => it.limit = value)}
      on.clear={update(it => it.limit = none)}
    />
  }
  if rule.kind == :daylight {
    <div class="pair">
      <Field
        label="Angle from level"
        amount={rule.angle}
        limits={limits.angles}
        unit={:degrees}
        on.enter={update(it => it.angle = value)}
      />
      <Field
        label="Start inside the line"
        amount={rule.inset}
        limits={limits.distances}
        on.enter={update(it => it.inset = value)}
      />
    </div>
  }
  if rule.kind.may_count_overhang() {
    <label>
      <input
        type="checkbox"
        checked={rule.counts_overhang}
        on.change={update(it => it.counts_overhang = checked)}
      />
      "Roof overhangs count"
    </label>
  }
  <label>
    if rule.kind == :judged { "Wording" } else { "Section or note" }
    <textarea
      rows="1"
      value={rule.note}
      on.change={update(it => it.note = value.trim())}
    ></textarea>
  </label>
}
