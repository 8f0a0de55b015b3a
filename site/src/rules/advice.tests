import ./fixtures { plain_property, plain_wing }
import ./ground { Side }
import ./guideline { Guideline, Kind }
import ./limits { Stories }
import ./verdict { Verdict }
import ./wing { WingRoof, WingWindows }

fn advise(guidelines: List<Guideline>, wing: Wing = plain_wing) -> Advice {
  advice_for(Proposal { property: plain_property, wing, guidelines })
}

test "a wing that complies gets no advice, whatever is unchecked" {
  expect advise([Guideline { kind: :judged }, Guideline { kind: :height, limit: 168 }]) == :complies
}

test "only what shrinking can't mend is named as the obstacle" {
  rules: List<Guideline> = [
    Guideline { kind: :height, limit: 150 },
    Guideline { kind: :pitch, limit: 0 },
  ]
  expect advise(rules, wing: Wing { ..plain_wing, pitch: 7 }) == :no_size(["Matching pitch"])
}

test "each change names the wall that moves" {
  smaller = Wing { ..plain_wing, offset: 54, width: 162, depth: 132 }
  expect changes(Wing { ..plain_wing, stories: 2 }, smaller) == [
    "Move its rear wall in by 1'.",
    `Move its right wall in by 6".`,
    "Move its left wall in by 2'.",
    "Build 1 story, not 2.",
  ]
}

type Extra = Int where 0 <= it <= 60

// This goes by the list that the page shows, and not by the search's own idea of complying.
test "a suggested size shows nothing broken once it's used" (
  rules: [(Kind, Side, Bool, u8); 3],
  side: Side,
  roof: WingRoof,
  stories: Stories,
  extra: (Extra, Extra),
) {
  set_time_limit(120s)
  wing = Wing { ..plain_wing, side, roof, stories, width: 72 + extra.0, depth: 36 + extra.1 }
  guidelines = rules.map(((kind, line, counts_overhang, limit)) => Guideline {
    kind,
    side: line,
    counts_overhang,
    limit: Int(limit) * (if kind.is_share() { limits.percent } else { 1 }),
  })

  advice = advise(guidelines, wing: wing)
  expect (advice == :complies) == not verdict_on(wing, guidelines).needs_changes()
  if advice is :no_size(names) { expect not names.is_empty() }
  if advice is :smaller(smaller) {
    expect not verdict_on(smaller.fitted_to(plain_property.house), guidelines).needs_changes()
    expect smaller.floor_area() < wing.floor_area() and not changes(wing, smaller).is_empty()
  }
}

fn verdict_on(wing: Wing, guidelines: [Guideline]) -> Verdict {
  addition = Addition(plain_property.house, wing)
  Verdict.of(review(plain_property, addition, guidelines), stays_on_lot(plain_property, addition))
}

test "a size that complies by losing its windows says so" {
  // At 4' 11" deep, the wall that faces the neighbor has no room for its window.
  wing = Wing { ..plain_wing, stories: 2, width: 96, depth: 96 }
  smaller = Wing { ..wing, depth: 59 }
  expect advise([Guideline { kind: :privacy, side: :right, limit: 480 }], wing: wing)
    == :smaller(smaller)
  expect changes(wing, smaller)
    == [`Move its rear wall in by 3' 1".`, "Leave out 1 window facing right on each story."]
}

// What a builder would put up. `windows` has a count for each story, for each of `Side.all`.
data Built { walls: ground.Rect, stories: Int, windows: List<Int> }

fn built(wing: Wing) -> Built {
  walls = Addition(plain_property.house, wing).footprint
  Built { walls, stories: wing.stories, windows: Side.all.map(side => wing.window_count(side)) }
}

fn Built.follow(edit self, step: Str) {
  words = step.words().list()
  side = words.filter_map(word => Side.from_name(word)).first()
  count = words.filter_map(word => word.to_int()).first()
  inches = length.read_length(step.cut_text(" by ").1?.strip_suffix(".") else "")
  match (words[0], side, count, inches) {
    ("Move", some(wall), _, some(distance)) => @walls = @walls.pushed(wall, -distance)
    ("Build", _, some(stories), _) => @stories = stories
    ("Leave", some(facing), some(lost), _) => @windows[Int(facing)] -= lost
    else => panic("a builder can follow every step")
  }
}

test "following the steps, word for word, builds the suggested wing" (
  side: Side,
  windows: WingWindows,
  stories: Stories,
  trims: (Extra, Extra, Extra),
) {
  proposed = Wing { ..plain_wing, side, windows, stories: 3 }
  (offset, width, depth) = (48 + trims.0, 192 - trims.0 - trims.1, 96 - trims.2)
  smaller = Wing { ..proposed, offset, width, depth, stories }
  var building = built(proposed)
  for step in changes(proposed, smaller) { building.follow(step) }

  expect building == built(smaller)
}
