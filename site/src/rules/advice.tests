import ./fixtures { plain_property, plain_wing }
import ./guideline { Guideline }

fn advise(guidelines: List<Guideline>, wing: Wing = plain_wing) -> Advice {
  advice_for(Proposal { property: plain_property, wing, guidelines })
}

test "a wing that complies gets no advice, whatever is unchecked" {
  expect advise([Guideline { kind: :judged }, Guideline { kind: :height, limit: 168 }]) == :complies
}

test "only what shrinking can't mend is named as the obstacle" {
  rules: List<Guideline> = [
    Guideline { kind: :height, limit: 150 },
    Guideline { kind: :pitch, limit: 0 },
  ]
  expect advise(rules, wing: Wing { ..plain_wing, pitch: 7 }) == :no_size(["Matching pitch"])
}

test "each change names the wall that moves" {
  smaller = Wing { ..plain_wing, offset: 54, width: 162, depth: 132 }
  expect changes(Wing { ..plain_wing, stories: 2 }, smaller) == [
    "Move its rear wall in by 1'.",
    `Move its right wall in by 6".`,
    "Move its left wall in by 2'.",
    "Build 1 story, not 2.",
  ]
}
