// Every length is a whole number of inches, so no verdict depends on how a fraction was rounded.
// This file reads and writes them as feet and inches.
import unicode

pub const foot = 12

// Longer entries are refused before they're multiplied, so that nothing can overflow.
const longest_number = 9

// Writes a length as builders do, such as 12' 6".
pub fn length_text(inches: Int) -> Text {
  sign = if inches < 0 { "-" } else { "" }
  (feet, rest) = (inches.abs() / foot, inches.abs() % foot)
  if rest == 0 { return "{sign}{feet}'" }
  if feet == 0 { return "{sign}{rest}\"" }
  "{sign}{feet}' {rest}\""
}

// Writes an area to the nearest tenth of a square foot.
pub fn area_text(square_inches: Int) -> Text { square_feet_text((square_inches * 10 + 72) / 144) }

// This rounds up, so that coverage is never shown as less than what's built.
pub fn coverage_text(square_inches: Int) -> Text {
  square_feet_text((square_inches * 10).ceil_div(144))
}

fn square_feet_text(tenths: Int) -> Text {
  fraction = if tenths % 10 == 0 { "" } else { ".{tenths % 10}" }
  "{(tenths / 10).with_commas()}{fraction} sq ft"
}

// Reads 12' 6", 12 ft 6 in, 12 6, 12.5 or 150", to the nearest inch. A bare number is in feet.
pub fn read_length(typed: Str) -> Int? {
  text = with_plain_marks(typed)
  (before, after) = text.cut('\'')
  if after is some(rest) { return add_to_feet(before, rest) }
  if text.ends_with("\"") and text.words().list().size == 1 { return add_parts("0", text) }
  (feet, inches) = text.cut(' ')
  add_to_feet(feet, inches else "")
}

// Phones and word processors curl quotation marks, and people spell the units in several ways.
const spellings = [
  ("inches", "\""),
  ("inch", "\""),
  ("in.", "\""),
  ("in", "\""),
  ("feet", "'"),
  ("foot", "'"),
  ("ft.", "'"),
  ("ft", "'"),
  ("′", "'"),
  ("’", "'"),
  ("‘", "'"),
  ("\u{2033}", "\""),
  ("”", "\""),
  ("“", "\""),
  ("''", "\""),
  (" \"", "\""),
  ("'-", "' "),
]

fn with_plain_marks(typed: Str) -> Text {
  var text = unicode.trim(typed).lower_ascii()
  for (spelling, mark) in spellings { text = text.replace(spelling, mark) }

  text
}

// In 12'.5, nobody can tell whether half a foot, half an inch or five inches was meant.
fn add_to_feet(feet_text: Str, inches_text: Str) -> Int? {
  if inches_text.trim().starts_with(".") { none } else { add_parts(feet_text, inches_text) }
}

fn add_parts(feet_text: Str, inches_text: Str) -> Int? {
  feet = try read_number(feet_text)
  digits = inches_text.strip_suffix("\"") else inches_text
  inches = if inches_text.is_blank() { 0.0 } else { try read_number(digits) }
  (feet * F64(foot) + inches).round().to_int()
}

fn read_number(text: Str) -> F64? {
  digits = text.trim()
  if digits.size > longest_number { return none }
  if not digits.bytes.all(byte => byte.is_digit() or byte == '.') { return none }
  digits.to_float()
}
