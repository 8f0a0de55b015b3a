test "lengths are written in feet and inches" {
  expect [150, 144, 7, 0, -15].map(length_text) == [`12' 6"`, "12'", `7"`, "0'", `-1' 3"`]
}

test "areas are written to a tenth of a square foot" {
  expect [0, 216, 143, 144 * 6600].map(area_text) == [
    "0 sq ft",
    "1.5 sq ft",
    "1 sq ft",
    "6,600 sq ft",
  ]
}

test "a length may be typed in any of the usual ways" {
  typed = each(
    `12' 6"`,
    `12'6`,
    `12'-6"`,
    "12 6",
    `12 6"`,
    "12.5",
    " 12.5 FT ",
    "12 ft 6 in",
    `150"`,
    "150 inches",
    "12’ 6”",
    "12' 6''",
    "12.49",
  )
  expect read_length(typed) == 150
}

test "what isn't a length is refused" {
  typed = each(
    "",
    " ",
    "wide",
    "-3",
    "1e3",
    "12,5",
    "1.2.3",
    "3 m",
    "'",
    `"`,
    "1 2 3",
    "1'2'3",
    "99999999999999999999",
  )
  expect read_length(typed) is none
}

test "a written length reads back the same" (inches: u16) {
  expect read_length(length_text(inches)) == Int(inches)
}

test "a period after ft or in only ends that word" {
  expect read_length(each("12ft.6in", "12 ft. 6 in.", "150 in.", "12.5 ft.")) == 150
  expect ["12 ft.11 in", "12 ft."].map(read_length) == [155, 144]
  expect read_length(each("12'.5", "12 .5")) is none
}

test "a length with decimals is taken to the nearest inch" {
  expect ["12.5", "12.3", ".5", `12' 6.5"`].map(read_length) == [150, 148, 6, 151]
}
