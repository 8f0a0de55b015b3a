import ./fixtures { plain_property, plain_wing }
import ./guideline { Guideline }
import ./limits { Overhang }
import ./review { review }
import ./wing { Wing }
import ./wording { outcome_of }

type Tenths = Decimal(1)

fn tenths_of_a_square_foot(written: Str) -> Int {
  number = Tenths.read(written.cut(' ').0.replace(",", "")) else panic("it begins with an area")
  number.units
}

test "wherever coverage is written, it's rounded up to a tenth of a square foot" (
  extra: (Overhang, Overhang, Overhang),
  counts_overhang: Bool,
) {
  var property = plain_property
  (property.house.width, property.house.depth) = (480 + extra.0, 361)
  addition =
    Addition(property.house, Wing { ..plain_wing, width: 72 + extra.1, depth: 36 + extra.2 })
  rule = Guideline { kind: :coverage, limit: 0, counts_overhang }
  finding = review(property, addition, [rule])[0]
  proposed = finding.measured else panic("the rule has a limit")
  now = property.house.building().outline(counts_overhang).area()
  rows = coverage_rows(property, addition)[if counts_overhang { 2 } else { 0 }..]
  for (written, square_inches) in [
    (rows[0].value, now),
    (rows[1].value, proposed),
    (outcome_of(finding, property, addition), proposed),
  ] {
    expect 0 <= 144 * tenths_of_a_square_foot(written) - 10 * square_inches < 144
  }
}
