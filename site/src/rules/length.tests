test "lengths are written in feet and inches" {
  expect [150, 144, 7, 0, -15].map(length_text) == [`12' 6"`, "12'", `7"`, "0'", `-1' 3"`]
}

test "areas are written to a tenth of a square foot" {
  expect [0, 216, 143, 144 * 6600].map(area_text) == [
    "0 sq ft",
    "1.5 sq ft",
    "1 sq ft",
    "6,600 sq ft",
  ]
}

test "a length may be typed in any of the usual ways" {
  typed = each(
    `12' 6"`,
    `12'6`,
    `12'-6"`,
    "12 6",
    `12 6"`,
    "12.5",
    " 12.5 FT ",
    "12 ft 6 in",
    `150"`,
    "150 inches",
    "12’ 6”",
    "12' 6''",
    "12.49",
  )
  expect read_length(typed) == 150
}

test "what isn't a length is refused" {
  typed = each(
    "",
    " ",
    "wide",
    "-3",
    "1e3",
    "12,5",
    "1.2.3",
    "3 m",
    "'",
    `"`,
    "1 2 3",
    "1'2'3",
    "99999999999999999999",
  )
  expect read_length(typed) is none
}

test "a written length reads back the same" (inches: u16) {
  expect read_length(length_text(inches)) == Int(inches)
}

test "a period after ft or in only ends that word" {
  expect read_length(each("12ft.6in", "12 ft. 6 in.", "150 in.", "12.5 ft.")) == 150
  expect ["12 ft.11 in", "12 ft."].map(read_length) == [155, 144]
  expect read_length(each("12'.5", "12 .5")) is none
}

test "a length with decimals is taken to the nearest inch" {
  expect ["12.5", "12.3", ".5", `12' 6.5"`, ".75 in"].map(read_length) == [150, 148, 6, 151, 1]
}

const after_feet = ["", "'", "’", "'-", "ft", "FT", "foot", "feet"]
const after_inches = ["", `"`, "”", "in", "In", "inch", "inches"]

// These are the ways to end a unit's word or mark, and whether each may be used.
fn endings(unit: Str) -> List<(Text, Bool)> {
  is_short_word = unit.lower_ascii() is "ft" | "in"
  [(unit, true), ("{unit}.", is_short_word), ("{unit}..", false)]
}

test "however feet and inches are spelled, they're read as they were meant or else refused" (
  feet: u8,
  inches: u8,
) {
  for (foot_mark, is_foot_mark_usual) in after_feet.flat_map(endings) {
    for (inch_mark, is_inch_mark_usual) in after_inches.flat_map(endings) {
      for space in ["", " "] {
        // With nothing else between them, the two would be one number.
        if space.is_empty() and foot_mark is "" | "." { continue }
        length = read_length("{feet}{space}{foot_mark}{space}{inches}{space}{inch_mark}")
        is_usual = is_foot_mark_usual and is_inch_mark_usual
        expect length == 12 * Int(feet) + inches or (length is none and not is_usual)
      }
    }
  }
}

test "inches that follow feet can't begin with a period" (feet: u8, digits: u8) {
  foot_mark = each("'", " ", "' ", "'-", " ft ", "ft.", "ft. ", " feet", "foot")
  expect read_length("{feet}{foot_mark}.{digits}{each(after_inches)}") is none
}
