import ./fixtures { plain_property, plain_wing }
import ./ground { Side }
import ./guideline { Guideline, Kind }
import ./limits { Stories }
import ./verdict { Verdict }
import ./wing { WingRoof }
import ./wording { changes }

fn advise(guidelines: List<Guideline>, wing: Wing = plain_wing) -> Advice {
  advice_for(Proposal { property: plain_property, wing, guidelines })
}

test "a wing that complies gets no advice, whatever is unchecked" {
  expect advise([Guideline { kind: :judged }, Guideline { kind: :height, limit: 168 }]) == :complies
}

test "only what shrinking can't mend is named as the obstacle" {
  rules: List<Guideline> = [
    Guideline { kind: :height, limit: 150 },
    Guideline { kind: :pitch, limit: 0 },
  ]
  expect advise(rules, wing: Wing { ..plain_wing, pitch: 7 }) == :no_size([:guideline(rules[1])])
}

type Extra = Int where 0 <= it <= 60

// This goes by the list that the page shows, and not by the search's own idea of complying.
test "a suggested size shows nothing broken once it's used" (
  rules: [(Kind, Side, Bool, u8); 3],
  side: Side,
  roof: WingRoof,
  stories: Stories,
  extra: (Extra, Extra),
) {
  set_time_limit(120s)
  wing = Wing { ..plain_wing, side, roof, stories, width: 72 + extra.0, depth: 36 + extra.1 }
  guidelines = rules.map(((kind, line, counts_overhang, limit)) => Guideline {
    kind,
    side: line,
    counts_overhang,
    limit: Int(limit) * (if kind.is_share() { limits.percent } else { 1 }),
  })

  advice = advise(guidelines, wing: wing)
  expect (advice == :complies) == not verdict_on(wing, guidelines).needs_changes()
  if advice is :no_size(in_the_way) { expect not in_the_way.is_empty() }
  if advice is :smaller(smaller) {
    expect not verdict_on(smaller.fitted_to(plain_property.house), guidelines).needs_changes()
    expect smaller.floor_area() < wing.floor_area() and not changes(wing, smaller).is_empty()
  }
}

fn verdict_on(wing: Wing, guidelines: [Guideline]) -> Verdict {
  addition = Addition(plain_property.house, wing)
  Verdict.of(review(plain_property, addition, guidelines), stays_on_lot(plain_property, addition))
}

test "a size that complies by losing its windows says so" {
  // At 4' 11" deep, the wall that faces the neighbor has no room for its window.
  wing = Wing { ..plain_wing, stories: 2, width: 96, depth: 96 }
  smaller = Wing { ..wing, depth: 59 }
  expect advise([Guideline { kind: :privacy, side: :right, limit: 480 }], wing: wing)
    == :smaller(smaller)
  expect changes(wing, smaller)
    == [`Move its rear wall in by 3' 1".`, "Leave out 1 window facing right on each story."]
}
