import ./fixtures { garage, plain_property, plain_wing, ranch, ranch_wing, to_remove }
import ./guideline { Guideline }
import ./limits { Overhang }
import ./property { Structure }
import ./review { review }
import ./wing { Wing }
import ./wording { outcome_of }

type Tenths = Decimal(1)

fn tenths_of_a_square_foot(written: Str) -> Int {
  number = Tenths.read(written.cut(' ').0.replace(",", "")) else panic("it begins with an area")
  number.units
}

test "wherever coverage is written, it's rounded up to a tenth of a square foot" (
  extra: (Overhang, Overhang, Overhang),
  counts_overhang: Bool,
) {
  var property = plain_property
  (property.house.width, property.house.depth) = (480 + extra.0, 361)
  addition =
    Addition(property.house, Wing { ..plain_wing, width: 72 + extra.1, depth: 36 + extra.2 })
  rule = Guideline { kind: :coverage, limit: 0, counts_overhang }
  finding = review(property, addition, [rule])[0]
  proposed = finding.measured else panic("the rule has a limit")
  now = property.house.building().outline(counts_overhang).area()
  rows = coverage_rows(property, addition)[if counts_overhang { 2 } else { 0 }..]
  for (written, square_inches) in [
    (rows[0].value, now),
    (rows[1].value, proposed),
    (outcome_of(finding, property, addition), proposed),
  ] {
    expect 0 <= 144 * tenths_of_a_square_foot(written) - 10 * square_inches < 144
  }
}

test "what's removed is the ground on the lot that only marked structures cover today" {
  marked = to_remove(garage)
  (structures, removed) = each<(List<Structure>, Text)>(
    // The wing will stand on some of this.
    ([marked], "400 sq ft, 6.7%"),
    ([marked, marked], "400 sq ft, 6.7%"),
    ([marked, garage], "0 sq ft, 0.0%"),
    ([marked, Structure { ..garage, from_left: 120 }], "100 sq ft, 1.7%"),
    // These are 5' into the house, and 10' over the rear line.
    ([Structure { ..marked, from_front: 540 }], "325 sq ft, 5.5%"),
    ([Structure { ..marked, from_front: 1080 }], "200 sq ft, 3.4%"),
  )

  rows = coverage_rows(Property { ..ranch, structures }, Addition(ranch.house, ranch_wing))
  expect rows[1] == row("Removed, to walls", removed)
}

test "a mark never changes a Now row" (entered: [Structure; 4]) {
  // They're moved onto the lot, where they often overlap.
  structures = entered.map(it => Structure {
    ..it,
    from_left: it.from_left % 720,
    from_front: it.from_front % 1200,
  })

  unmarked = structures.map(it => Structure { ..it, is_to_be_removed: false })
  addition = Addition(ranch.house, ranch_wing)
  before = coverage_rows(Property { ..ranch, structures: unmarked }, addition)
  after = coverage_rows(Property { ..ranch, structures }, addition)
  expect after.filter(it => it.label.starts_with("Now")) == [before[0], before[2]]
}
