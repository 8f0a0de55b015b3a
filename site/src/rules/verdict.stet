// The review as a whole.
import ./addition { Addition }
import ./advice { advice_for }
import ./project { Project }
import ./proposal { Proposal }
import ./review { Finding, Status, review, stays_on_lot }
import ./ways { Way, ways_for }

pub data Verdict { met: Int, broken: Int, unchecked: Int, is_on_lot: Bool }

pub fn Verdict.of(findings: [Finding], is_on_lot: Bool) -> Verdict {
  claim result.met + result.broken + result.unchecked == findings.size
  claim result.met == findings.count(finding => finding.status == :met)
  claim result.broken == findings.count(finding => finding.status == :broken)
  claim result.is_on_lot == is_on_lot

  Verdict {
    met: findings.count(finding => finding.status == :met),
    broken: findings.count(finding => finding.status == :broken),
    unchecked: findings.count(finding => finding.status == :unchecked),
    is_on_lot,
  }
}

pub fn Verdict.needs_changes(self) -> Bool { @broken > 0 or not @is_on_lot }

// A review in which nothing was measured isn't a pass.
pub fn Verdict.status(self) -> Status {
  if @needs_changes() { :broken } else if @met == 0 { :unchecked } else { :met }
}

pub fn Verdict.headline(self) -> Text {
  guidelines = @broken.with_noun("guideline", "guidelines")
  if @broken > 0 and not @is_on_lot { return "Crosses the lot line, and breaks {guidelines}" }
  if @broken > 0 { return "Breaks {guidelines}" }
  if not @is_on_lot { return "Crosses the lot line" }
  if @met == 0 { "No guideline was measured" } else { "Meets every measured guideline" }
}

pub fn Verdict.tally(self) -> Text { "{@met} met, {@broken} broken, {@unchecked} unchecked" }

// The banner never tells a reviewer that a wing passes while the list under it says otherwise.
pub proof fn banner_matches_the_list(findings: [Finding], is_on_lot: Bool) {
  spec verdict = Verdict.of(findings, is_on_lot)
  spec has_fault = not is_on_lot or any finding in findings { finding.status == :broken }
  spec passes = not has_fault and any finding in findings { finding.status == :met }
  claim (verdict.status() == :broken) == has_fault
  claim (verdict.status() == :met) == passes
  claim (verdict.headline() == "Meets every measured guideline") == passes
}

// There's advice exactly when the banner shows a fault.
pub proof fn banner_matches_the_advice(proposal: Proposal) {
  spec property = proposal.property
  spec addition = Addition(property.house, proposal.wing)
  spec findings = review(property, addition, proposal.guidelines)
  spec verdict = Verdict.of(findings, stays_on_lot(property, addition))
  claim if advice_for(proposal) returns advice {
    (verdict.status() == :broken) == (advice != :complies)
  }

  banner_matches_the_list(findings, stays_on_lot(property, addition))
}

// Nobody takes a way, and then finds the wing moved again to fit its wall, or a fault in the
// banner.
pub proof fn a_way_leaves_nothing_broken(project: Project, way: Way) {
  spec used = Project { ..project, wing: way.wing }.proposal()
  spec addition = Addition(project.property.house, used.wing)
  spec findings = review(project.property, addition, project.guidelines)
  claim if ways_for(project.proposal()) returns ways and ways.has(way) {
    used.wing == way.wing
      and not Verdict.of(findings, stays_on_lot(project.property, addition)).needs_changes()
  }
}
