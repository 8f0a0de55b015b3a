import ./fixtures { plain_property, plain_wing }
import ./ground { Rect, Side }
import ./limits { Stories, percent }
import ./review { review }
import ./wing { WingWindows }

fn worded(rule: Guideline, wing: Wing = plain_wing) -> Text {
  addition = Addition(plain_property.house, wing)
  outcome = outcome_of(review(plain_property, addition, [rule])[0], plain_property, addition)
  "{title_of(rule)}: {requirement_of(rule)} {outcome}"
}

test "a setback says how near the wing is, and whether its overhang was counted" {
  expect worded(Guideline { kind: :setback, side: :rear, limit: 384, note: "4.2" })
    == `Rear setback: At least 32' from the line, counting overhangs (4.2). 31' 6" from the line, 6" too near`
  on_left = Wing { ..plain_wing, side: :left }
  expect worded(Guideline { kind: :setback, limit: 60, counts_overhang: false }, wing: on_left)
    == "Left setback: At least 5' from the line, not counting overhangs. 2' over the line, 7' too near"
}

test "a daylight plane says where it starts" {
  plane = Guideline { kind: :daylight, side: :rear, limit: 72, inset: 300 }
  expect worded(plane)
    == `Rear daylight plane: Under a 45° plane from 6' above a point 25' inside the line, counting overhangs. 1' 6" through the plane`
  expect worded(Guideline { ..plane, limit: 90 }).ends_with("Just touches the plane")
  expect worded(Guideline { ..plane, limit: 91 }).ends_with(`1" under the plane`)
}

test "the other kinds each give their own figure" {
  expect worded(Guideline { kind: :height, limit: 156 })
    == "Height: At most 13' tall. 14' tall, 1' too tall"
  expect worded(Guideline { kind: :stories, limit: 2 }) == "Stories: At most 2 stories. 1 story"
  expect worded(Guideline { kind: :floor_area, limit: 17 * percent })
    .ends_with("1,392 sq ft, 17.4% of the lot")
  expect worded(Guideline { kind: :ridge, limit: 0 })
    .ends_with(`No taller than the house. 3' 6" lower`)
  expect worded(Guideline { kind: :pitch, limit: 0 }).ends_with("as the house. The same pitch")
  privacy = Guideline { kind: :privacy, side: :right, limit: 120 }
  expect worded(privacy).ends_with("from less than 10'. No upstairs window faces it")
  expect worded(privacy, wing: Wing { ..plain_wing, stories: 2 })
    .ends_with("Upstairs windows 34' from the line")
}

test "an unchecked guideline says why" {
  expect worded(Guideline { kind: :height }) == "Height: No limit entered. Needs a limit"
  expect worded(Guideline { kind: :windows }).ends_with("No windows are entered for the rear wall")
  expect worded(Guideline { kind: :judged, note: "Be nice." })
    .ends_with("Be nice. For a reviewer to judge")
}

test "a share that's barely over a limit doesn't look equal to it" {
  expect percent_text(350_000, 1_000_000) == "35.0%"
  expect percent_text(350_001, 1_000_000) == "35.1%"
}

test "coverage that's barely over its limit isn't written as the area that's allowed" {
  // The limit allows 1,280 sq ft, and the house and this wing cover 1,280.03.
  rule = Guideline { kind: :coverage, limit: 16 * percent, counts_overhang: false }
  expect worded(rule, wing: Wing { ..plain_wing, width: 268, depth: 43 })
    .ends_with("1,280.1 sq ft, 16.1% of the lot")
}

test "an obstacle is named by its guideline's title, or as the lot line" {
  expect obstacle_text(:guideline(Guideline { kind: :pitch, limit: 0 })) == "Matching pitch"
  expect obstacle_text(:lot_line) == "The lot line"
}

test "each change names the wall that moves" {
  smaller = Wing { ..plain_wing, offset: 54, width: 162, depth: 132 }
  expect changes(Wing { ..plain_wing, stories: 2 }, smaller) == [
    "Move its rear wall in by 1'.",
    `Move its right wall in by 6".`,
    "Move its left wall in by 2'.",
    "Build 1 story, not 2.",
  ]
}

// What a builder would put up. `windows` has a count for each story, for each of `Side.all`.
data Built { walls: Rect, stories: Int, windows: List<Int> }

fn built(wing: Wing) -> Built {
  walls = Addition(plain_property.house, wing).footprint
  Built { walls, stories: wing.stories, windows: Side.all.map(side => wing.window_count(side)) }
}

fn Built.follow(edit self, step: Str) {
  words = step.words().list()
  side = words.filter_map(word => Side.from_name(word)).first()
  count = words.filter_map(word => word.to_int()).first()
  inches = length.read_length(step.cut_text(" by ").1?.strip_suffix(".") else "")
  match (words[0], side, count, inches) {
    ("Move", some(wall), _, some(distance)) => @walls = @walls.pushed(wall, -distance)
    ("Build", _, some(stories), _) => @stories = stories
    ("Leave", some(facing), some(lost), _) => @windows[Int(facing)] -= lost
    else => panic("a builder can follow every step")
  }
}

type Trim = Int where 0 <= it <= 60

test "following the steps, word for word, builds the suggested wing" (
  side: Side,
  windows: WingWindows,
  stories: Stories,
  trims: (Trim, Trim, Trim),
) {
  proposed = Wing { ..plain_wing, side, windows, stories: 3 }
  (offset, width, depth) = (48 + trims.0, 192 - trims.0 - trims.1, 96 - trims.2)
  smaller = Wing { ..proposed, offset, width, depth, stories }
  var building = built(proposed)
  for step in changes(proposed, smaller) { building.follow(step) }

  expect building == built(smaller)
}
