// The verdict, and each guideline with what was found.
import icons { Icon }

import ../model/breaches { paint_for }
import ../model/orbit { best_view }
import ../rules/review { Finding, Status, worst_first }
import ../rules/wording { outcome_of, requirement_of, title_of }
import ../state/design
import ../state/saving
import ../state/viewpoint
import ./notes { VerdictNotes }
import ./shapes { Swatch }
import ./suggestion { Suggestion }
import ./ways { Ways }

pub view Findings() {
  <aside class="findings" aria-label="Review" tabindex="-1">
    if saving.is_unreadable {
      <p class="alert warning conflict">
        "What was saved in this browser couldn't be read, so this is the example."
      </p>
    }
    <VerdictBanner/>
    <Ways has_buttons={true}/>
    <Suggestion has_button={true}/>
    if design.findings.is_empty() {
      <p class="muted">"Add your neighborhood's guidelines to have the addition checked."</p>
    }
    <ul>
      // An entry may reorder these in the middle of a click, which mustn't go to another guideline.
      for index, finding in worst_first(design.findings) key (index, title_of(finding.guideline)) {
        <FindingRow finding={finding}/>
      }
    </ul>
  </aside>
}

pub view VerdictBanner() {
  <div class="verdict" data-status={design.verdict.status().name} role="status">
    <h2>{design.verdict.headline()}</h2>
    <p>{design.verdict.tally()}</p>
  </div>
  <VerdictNotes/>
  for index, conflict in design.property.conflicts() key index {
    <p class="alert warning conflict">{conflict}</p>
  }
}

view FindingRow(finding: Finding) {
  rule = finding.guideline

  <li class="finding" data-status={finding.status.name}>
    <h3>{title_of(rule)}</h3>
    <StatusBadge status={finding.status}/>
    <p class="outcome">{outcome_of(finding, design.property, design.addition)}</p>
    if finding.status == :broken and paint_for(rule.kind) is some(paint) {
      <button
        class="link show"
        aria-label="Show {title_of(rule).lower_ascii()}"
        on.click={viewpoint.swing_to(best_view(rule, design.wing.side))}
      >
        <Swatch paint={paint}/>"Show"
      </button>
    }
    <p class="requirement">{requirement_of(rule)}</p>
  </li>
}

pub view StatusBadge(status: Status) {
  <span class="badge" class.success={status == :met} class.danger={status == :broken}>
    match status {
      :met => <Icon name={icons.check}/>
      :broken => <Icon name={icons.x}/>
      :unchecked => <Icon name={icons.minus}/>
    }
    {status.label}
  </span>
}
