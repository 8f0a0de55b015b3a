import ./fixtures { garage, plain_property, plain_wing, ranch, ranch_wing, to_remove }
import ./ground { Side }
import ./guideline { Kind }
import ./property { Structure, WallWindow }
import ./wing { Wing }

fn judge(
  guideline: Guideline,
  wing: Wing = plain_wing,
  property: Property = plain_property,
) -> (Status, Int?) {
  finding = review(property, Addition(property.house, wing), [guideline])[0]
  (finding.status, finding.measured)
}

test "a setback counts the overhang only if it says so" {
  rear = Guideline { kind: :setback, side: :rear, limit: 396, counts_overhang: false }
  expect judge(rear) == (:met, 396)
  expect judge(Guideline { ..rear, limit: 397 }) == (:broken, 396)
  expect judge(Guideline { ..rear, counts_overhang: true }) == (:broken, 378)
}

test "each setback is measured to its own line" {
  gaps = Side.all.map(
    side => judge(Guideline { kind: :setback, side, limit: 0, counts_overhang: false }).1
  )
  expect gaps == [660, 396, 360, 408]
}

test "a daylight plane counts the overhang only if it says so" {
  // The plane is level with the 14' ridge at the gable wall, and the overhang goes 18" beyond.
  plane = Guideline { kind: :daylight, side: :rear, limit: 72, inset: 300, counts_overhang: false }
  expect judge(plane) == (:met, 0)
  expect judge(Guideline { ..plane, counts_overhang: true }) == (:broken, 18)
}

test "a deck that the wing is built over counts once toward coverage" {
  // The house is 1,200 sq ft, the wing 192, and the deck has 100 outside the wing. The lot is
  // 8,000.
  deck = Structure {
    name: "Deck",
    from_left: 240,
    from_front: 660,
    width: 240,
    depth: 120,
    wall_height: 0,
    overhang: 0,
  }

  property = Property { ..plain_property, structures: [deck] }
  coverage = Guideline { kind: :coverage, limit: 19 * percent, counts_overhang: false }
  expect judge(coverage, property: property) == (:met, 1492 * 144)

  // With eaves the house is 42' by 32', the wing adds 19' by 12.5', and the deck 8.5' by 9'.
  with_eaves = Guideline { ..coverage, counts_overhang: true }
  expect judge(with_eaves, property: property) == (:broken, 1658 * 144)
}

test "ground that a structure shares still counts when it's to be removed" {
  // The house and the wing are 1,600 sq ft. The garage is partly under the wing, and the porch
  // is partly under all three.
  porch = Structure { ..garage, from_front: 540 }
  (structures, square_feet) = each<(List<Structure>, Int)>(
    ([garage, porch], 2025),
    ([garage, to_remove(porch)], 1925),
    ([to_remove(garage), porch], 1850),
    ([to_remove(garage), to_remove(porch)], 1600),
  )

  coverage = Guideline { kind: :coverage, limit: 100 * percent, counts_overhang: false }
  expect judge(coverage, wing: ranch_wing, property: Property { ..ranch, structures }).1
    == square_feet * 144
}

test "an eave that does run back beside the old roof counts, to the next inch" {
  // It sticks out 1' past the old roof, and the rest of the two roofs is 1,849 sq ft.
  coverage = Guideline { kind: :coverage, limit: 100 * percent }
  gable = Wing { ..ranch_wing, offset: each(0, 240), story_height: 144, overhang: 24 }
  flat = Wing { ..gable, roof: :flat }
  expect judge(coverage, wing: flat, property: ranch).1 == 1855 * 144

  // The gable's eave is 30" above the old walls, which a pitch of 7 climbs in 51.4".
  var steeper = ranch
  steeper.house.pitch = 7
  expect judge(coverage, wing: gable, property: steeper).1 == 1849 * 144 + 52 * 12
}

test "height, stories and floor area may reach their limits, and not pass them" {
  expect judge(Guideline { kind: :height, limit: 168 }) == (:met, 168)
  expect judge(Guideline { kind: :height, limit: 167 }) == (:broken, 168)
  expect judge(Guideline { kind: :stories, limit: 1 }) == (:met, 1)
  two_stories = Wing { ..plain_wing, stories: 2, width: 240, depth: 120 }
  expect judge(Guideline { kind: :stories, limit: 1 }, wing: two_stories) == (:broken, 2)
  expect judge(Guideline { kind: :floor_area, limit: 20 * percent }, wing: two_stories)
    == (:met, 1600 * 144)
  expect judge(Guideline { kind: :floor_area, limit: 19 * percent }, wing: two_stories).0 == :broken
}

test "the new roof is compared with the old one" {
  expect judge(Guideline { kind: :ridge, limit: 42 }) == (:met, 42)
  expect judge(Guideline { kind: :ridge, limit: 43 }) == (:broken, 42)
  pitch = Guideline { kind: :pitch, limit: 2 }
  expect judge(pitch, wing: Wing { ..plain_wing, pitch: 8 }) == (:met, 2)
  expect judge(pitch, wing: Wing { ..plain_wing, pitch: 3 }) == (:broken, 3)
  expect judge(pitch, wing: Wing { ..plain_wing, roof: :flat }) == (:broken, 6)
}

test "privacy is only about upstairs windows that face the line" {
  privacy = Guideline { kind: :privacy, side: :right, limit: 409 }
  tall = Wing { ..plain_wing, stories: 2 }
  expect judge(privacy, wing: tall) == (:broken, 408)
  expect judge(Guideline { ..privacy, limit: 408 }, wing: tall).0 == :met
  expect judge(Guideline { ..privacy, side: :left }, wing: tall).0 == :met
  expect judge(privacy).0 == :met
}

test "covered windows are counted" {
  var property = plain_property
  property.house.windows = [30, 100, 300].map(offset => WallWindow {
    side: :rear,
    offset,
    sill: 36,
    width: 36,
    height: 48,
  })

  expect judge(Guideline { kind: :windows }, property: property) == (:broken, 2)
}

test "a guideline is unchecked until there's something to measure" {
  expect judge(Guideline { kind: each(Kind.all) }) == (:unchecked, none)
  expect judge(Guideline { kind: :judged, limit: 5 }) == (:unchecked, none)
}

test "a roof over the lot line doesn't comply, even with no guidelines" {
  fits =
    (Wing { ..plain_wing, side: :left, depth: 102 }, Wing { ..plain_wing, side: :left, depth: 103 })
  expect complies(plain_property, Addition(plain_property.house, fits.0), [])
  expect not complies(plain_property, Addition(plain_property.house, fits.1), [])
}
