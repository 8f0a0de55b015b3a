// The panel where everything is entered.
import widgets/tabs

import ../state/design
import ../state/files
import ./guidelines_editor { GuidelinesEditor }
import ./property_editor { PropertyEditor }
import ./wing_editor { WingEditor }

pub table Step | label: Str {
  property     | "Lot & house"
  guidelines   | "Guidelines"
  addition     | "Addition"
}

pub var step = Step.addition

pub fn start_own_project(keeps_guidelines: Bool = false) {
  files.start_blank(keeps_guidelines)
  @step = :property
}

pub view Editor() {
  <div class="editor">
    if design.has_example_property {
      <p class="welcome">
        "This is an example. "
        <button
          class="link"
          on.click={start_own_project(keeps_guidelines: not design.has_example_guidelines)}
        >
          "Enter your own house"
          if not design.has_example_guidelines { ", and keep these guidelines" }
        </button>
      </p>
    }
    <tabs.Tabs
      id="steps"
      aria-label="What to enter"
      items={Step.all}
      selected={@step}
      on.select={@step = value}
    >
      view label(tab) { {tab.label} }
    </tabs.Tabs>
    <tabs.Panel id="steps" key={@step}>
      match @step {
        :property => <PropertyEditor/>
        :guidelines => <GuidelinesEditor/>
        :addition => <WingEditor/>
      }
    </tabs.Panel>
  </div>
}
