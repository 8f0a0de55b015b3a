// The review as a whole.
import ./review { Finding }

pub data Verdict { met: Int, broken: Int, unchecked: Int, is_on_lot: Bool }

pub fn Verdict.of(findings: [Finding], is_on_lot: Bool) -> Verdict {
  claim result.met + result.broken + result.unchecked == findings.size

  Verdict {
    met: findings.count(finding => finding.status == :met),
    broken: findings.count(finding => finding.status == :broken),
    unchecked: findings.count(finding => finding.status == :unchecked),
    is_on_lot,
  }
}

pub fn Verdict.needs_changes(self) -> Bool { @broken > 0 or not @is_on_lot }

// A review in which nothing was measured isn't a pass.
pub fn Verdict.status(self) -> review.Status {
  if @needs_changes() { :broken } else if @met == 0 { :unchecked } else { :met }
}

pub fn Verdict.headline(self) -> Text {
  guidelines = @broken.with_noun("guideline", "guidelines")
  if @broken > 0 and not @is_on_lot { return "Crosses the lot line, and breaks {guidelines}" }
  if @broken > 0 { return "Breaks {guidelines}" }
  if not @is_on_lot { return "Crosses the lot line" }
  if @met == 0 { "No guideline was measured" } else { "Meets every measured guideline" }
}

pub fn Verdict.tally(self) -> Text { "{@met} met, {@broken} broken, {@unchecked} unchecked" }
