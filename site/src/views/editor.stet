// The panel where everything is entered.
import widgets/tabs

import ./guidelines_editor { GuidelinesEditor }
import ./property_editor { PropertyEditor }
import ./wing_editor { WingEditor }

pub table Step | label: Str {
  property     | "Lot & house"
  guidelines   | "Guidelines"
  addition     | "Addition"
}

pub var step = Step.addition

pub view Editor() {
  <div class="editor">
    <tabs.Tabs
      id="steps"
      aria-label="What to enter"
      items={Step.all}
      selected={@step}
      on.select={@step = value}
    >
      view label(tab) { {tab.label} }
    </tabs.Tabs>
    <tabs.Panel id="steps" key={@step}>
      match @step {
        :property => <PropertyEditor/>
        :guidelines => <GuidelinesEditor/>
        :addition => <WingEditor/>
      }
    </tabs.Panel>
  </div>
}
