// The project, and all that follows from it.
import ../rules/addition { Addition }
import ../rules/advice { advice_for }
import ../rules/example { example }
import ../rules/property { House }
import ../rules/review { review, stays_on_lot }
import ../rules/verdict { Verdict }
import ../rules/ways { ways_for }
import ../rules/wing { Wing }
import ./saving { change }

pub live project = saving.project
pub live proposal = @project.proposal()
pub live property = @project.property
pub live wing = @proposal.wing
pub live addition = Addition(@property.house, @wing)
pub live findings = review(@property, @addition, @project.guidelines)
pub live is_on_lot = stays_on_lot(@property, @addition)
pub live verdict = Verdict.of(@findings, @is_on_lot)
pub live has_example_property = @property == example.property
pub live has_example_guidelines = @project.guidelines == example.guidelines
pub live advice = advice_for(@proposal)
pub live ways = ways_for(@proposal)

pub fn change_house(make_change: fn(edit House)) {
  change(it => make_change(edit it.property.house))
}

// A change starts from the wing as it's shown, which may have been slid or narrowed to fit its
// wall.
pub fn change_wing(make_change: fn(edit Wing)) {
  var changed = copy @wing
  make_change(edit changed)
  change(it => it.wing = changed.fitted_to(it.property.house))
}
