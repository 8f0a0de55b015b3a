import ./guideline { Guideline }

fn banner(statuses: [Status], is_on_lot: Bool) -> Text {
  findings = statuses.map(status => Finding {
    guideline: Guideline { kind: :height },
    status,
    measured: none,
  })

  verdict = Verdict.of(findings, is_on_lot)
  "{verdict.headline()}: {verdict.tally()}"
}

test "the banner names each kind of fault, and counts each kind of result" {
  mixed: List<Status> = [:met, :broken, :met, :unchecked, :broken, :met]
  expect banner(mixed, true) == "Breaks 2 guidelines: 3 met, 2 broken, 1 unchecked"
  expect banner([:broken], false)
    == "Crosses the lot line, and breaks 1 guideline: 0 met, 1 broken, 0 unchecked"
  expect banner([:met], false) == "Crosses the lot line: 1 met, 0 broken, 0 unchecked"
}

test "a review passes only if something was measured" {
  expect banner([:unchecked], true) == "No guideline was measured: 0 met, 0 broken, 1 unchecked"
  expect banner([:unchecked, :met], true)
    == "Meets every measured guideline: 1 met, 0 broken, 1 unchecked"
}
