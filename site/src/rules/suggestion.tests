import ./fixtures { plain_property, plain_wing }
import ./guideline { Guideline }
import ./property { Property, WallWindow }
import ./wing { WingRoof }

fn suggest(
  guidelines: List<Guideline>,
  wing: Wing = plain_wing,
  property: Property = plain_property,
) -> (Int, Int, Int, Int)? {
  found = try nearest_size(Proposal { property, wing, guidelines })
  (found.offset, found.width, found.depth, found.stories)
}

test "only as much is trimmed as the guideline needs, to the inch" {
  // The eave is 378" from the rear line.
  expect suggest([Guideline { kind: :setback, side: :rear, limit: 383 }]) == (48, 192, 139, 1)
}

test "the end that's trimmed is the one that's at fault" {
  expect suggest([Guideline { kind: :setback, side: :right, limit: 400 }]) == (58, 182, 144, 1)
  expect suggest([Guideline { kind: :setback, side: :left, limit: 372 }]) == (48, 162, 144, 1)
}

test "a wing that covers two windows is fitted between them" {
  var property = plain_property
  property.house.windows =
    [41, 203].map(offset => WallWindow { side: :rear, offset, sill: 36, width: 36, height: 48 })
  expect suggest([Guideline { kind: :windows }], property: property) == (77, 126, 144, 1)
}

test "a story is dropped only when that keeps more floor area" {
  // Two stories are 24' high at this width, and each 4' of width is a foot of that.
  tall = Wing { ..plain_wing, stories: 2 }
  expect suggest([Guideline { kind: :height, limit: 276 }], wing: tall) == (48, 144, 144, 2)
  expect suggest([Guideline { kind: :height, limit: 260 }], wing: tall) == (48, 192, 144, 1)
}

test "nothing is suggested when no size helps" {
  expect suggest([Guideline { kind: :pitch, limit: 0 }], wing: Wing { ..plain_wing, pitch: 7 })
    is none
  expect suggest([Guideline { kind: :setback, side: :rear, limit: 487 }]) is none
  expect suggest([Guideline { kind: :setback, side: :rear, limit: 486 }]) == (48, 192, 36, 1)
}

test "the smallest depth is tried even when it isn't a whole number of feet away" {
  wing = Wing { ..plain_wing, depth: 150 }
  expect suggest([Guideline { kind: :setback, side: :rear, limit: 484 }], wing: wing)
    == (48, 192, 38, 1)
}

test "a wing is brought back onto the lot" {
  expect suggest([], wing: Wing { ..plain_wing, side: :left }) == (48, 192, 102, 1)
}

test "the smallest width is tried too" {
  // A 6' gable is 11' 6" tall, and an inch more of width would pass that.
  expect suggest([Guideline { kind: :height, limit: 138 }], wing: Wing { ..plain_wing, width: 73 })
    == (48, 72, 144, 1)
}

fn with_windows_at(offsets: [Int]) -> Property {
  var property = plain_property
  property.house.windows =
    offsets.map(offset => WallWindow { side: :rear, offset, sill: 36, width: 36, height: 48 })
  property
}

test "a gap between windows is found even if no trim of whole feet fits in it" {
  // The gap is 6' 6" wide, and starts 2' 5" along the wing.
  property = with_windows_at([41, 155])
  wing = Wing { ..plain_wing, width: 150 }
  expect suggest([Guideline { kind: :windows }], wing: wing, property: property) == (77, 78, 144, 1)
}

test "the wider of two gaps is chosen, though whole feet fit the other better" {
  // The first gap is 8' wide. The second is 9' 8", but holds only 8' of whole feet.
  property = with_windows_at([144, 158, 310])
  wing = Wing { ..plain_wing, width: 288 }
  expect suggest([Guideline { kind: :windows }], wing: wing, property: property)
    == (194, 116, 144, 1)
}

type Spare = Int where 0 <= it <= 26

// Every wing that can be cut from this one, to the inch.
fn all_trims(wing: Wing) -> List<Wing> {
  var trims = List<Wing>()
  for stories in 1..=wing.stories {
    for width in 72..=wing.width {
      for offset in wing.offset..=wing.end() - width {
        for depth in 36..=wing.depth { trims.push(Wing { ..wing, offset, width, depth, stories }) }
      }
    }
  }

  trims
}

test "no size that complies has more floor area than the one that's suggested" (
  roof: WingRoof,
  is_shallow: Bool,
  is_tall: Bool,
  spare: (Spare, Spare),
  windows_reach_in: (Spare, Spare),
  too_deep: Spare,
  too_tall: Spare,
  too_large: Spare,
) {
  set_time_limit(120s)
  (width, depth, stories) = (72 + spare.0, 36 + spare.1, if is_tall { 2 } else { 1 })

  // A shed at 5 in 12 joins the old roof if it's 3' deep, and otherwise stops at the wall.
  wing = Wing { ..plain_wing, roof, width, depth, stories, pitch: if is_shallow { 5 } else { 6 } }
  var property = with_windows_at([12 + windows_reach_in.0 / 2, wing.end() - windows_reach_in.1 / 2])

  // On these lots, the limit on floor area leaves the wing from 21 to 42 sq ft.
  (property.lot_width, property.lot_depth) = (750 - too_large / 2, 795)
  addition = Addition(property.house, wing)
  guidelines: List<Guideline> = [
    Guideline { kind: :windows },
    Guideline { kind: :setback, side: :rear, limit: 117 - depth + too_deep / 2 },
    Guideline { kind: :height, limit: addition.height(property.house) - too_tall / 8 },
    Guideline { kind: :floor_area, limit: 30 * limits.percent },
  ]

  proposal = Proposal { property, wing, guidelines }
  most = all_trims(wing).filter(it => proposal.allows(it)).map(it => it.floor_area()).max()
  expect nearest_size(proposal).map(it => it.floor_area()) == most
}

test "a shed is kept deep enough to stop at the wall, where a shallower one would be too tall" {
  // At 15' deep or less, its roof runs back up the old one. The setback leaves 15' 5".
  shed = Wing { ..plain_wing, roof: :shed, pitch: 3, depth: 200 }
  rules: List<Guideline> = [
    Guideline { kind: :setback, side: :rear, limit: 337 },
    Guideline { kind: :height, limit: 180 },
  ]
  expect suggest(rules, wing: shed) == (48, 192, 185, 1)
}
