// Every length is a whole number of inches, so no verdict depends on how a fraction was rounded.
// This file reads and writes them as feet and inches.
import unicode

pub const foot = 12

// Longer entries are refused before they're multiplied, so that nothing can overflow.
const longest_number = 9

// Writes a length as builders do, such as 12' 6".
pub fn length_text(inches: Int) -> Text {
  sign = if inches < 0 { "-" } else { "" }
  (feet, rest) = (inches.abs() / foot, inches.abs() % foot)
  if rest == 0 { return "{sign}{feet}'" }
  if feet == 0 { return "{sign}{rest}\"" }
  "{sign}{feet}' {rest}\""
}

// Writes an area to the nearest tenth of a square foot.
pub fn area_text(square_inches: Int) -> Text { square_feet_text((square_inches * 10 + 72) / 144) }

// This rounds up, so that coverage is never shown as less than what's built.
pub fn coverage_text(square_inches: Int) -> Text {
  square_feet_text((square_inches * 10).ceil_div(144))
}

fn square_feet_text(tenths: Int) -> Text {
  fraction = if tenths % 10 == 0 { "" } else { ".{tenths % 10}" }
  "{(tenths / 10).with_commas()}{fraction} sq ft"
}

// Reads 12' 6", 12 ft 6 in, 12 6, 12.5 or 150", to the nearest inch. A bare number is in feet.
pub fn read_length(typed: Str) -> Int? {
  text = with_plain_symbols(typed)
  (before, after) = text.cut('\'')
  if after is some(rest) { return read_feet_and_inches(before, rest) }
  if text.ends_with("\"") and text.words().list().size == 1 {
    return nearest_inch(try read_inches(text))
  }

  (feet, inches) = text.cut(' ')
  read_feet_and_inches(feet, inches else "")
}

// Phones and word processors curl quotation marks, and people spell the units in several ways.
const spellings = [
  ("inches", "\""),
  ("inch", "\""),
  ("in.", "\""),
  ("in", "\""),
  ("feet", "'"),
  ("foot", "'"),
  ("ft.", "'"),
  ("ft", "'"),
  ("′", "'"),
  ("’", "'"),
  ("‘", "'"),
  ("\u{2033}", "\""),
  ("”", "\""),
  ("“", "\""),
  ("''", "\""),
  (" \"", "\""),
  ("'-", "' "),
]

fn with_plain_symbols(typed: Str) -> Text {
  var text = unicode.trim(typed).lower_ascii()
  for (spelling, symbol) in spellings { text = text.replace(spelling, symbol) }

  text
}

fn read_feet_and_inches(feet_text: Str, inches_text: Str) -> Int? {
  // In 12'.5, nobody can tell whether half a foot, half an inch or five inches was meant.
  if inches_text.trim().starts_with(".") { return none }
  (feet, inches) = (try read_number(feet_text), try read_inches(inches_text))
  nearest_inch(feet * F64(foot) + inches)
}

// The inches may be left out, and so may the symbol after them.
fn read_inches(text: Str) -> F64? {
  if text.is_blank() { 0.0 } else { read_number(text.strip_suffix("\"") else text) }
}

fn nearest_inch(inches: F64) -> Int? { inches.round().to_int() }

fn read_number(text: Str) -> F64? {
  digits = text.trim()
  if digits.size > longest_number { return none }
  if not digits.bytes.all(byte => byte.is_digit() or byte == '.') { return none }
  digits.to_float()
}
