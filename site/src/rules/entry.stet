// Reads what someone types in a field for a number.
import ./length { length_text, read_length }
import ./limits { Limits }

// `suffix` is shown after the field. A length has its marks in its text.
pub table Unit | suffix: Str {
  inches       | ""
  percent      | "%"
  degrees      | "°"
  pitch        | "in 12"
  count        | ""
}

pub fn Unit.written(self, amount: Int) -> Text {
  if self == :inches { length_text(amount) } else { "{amount}" }
}

pub fn Unit.read(self, typed: Str, limits: Limits) -> Int? {
  claim if result is some(amount) { limits.least <= amount <= limits.most }

  amount = try if self == :inches { read_length(typed) } else { read_whole_number(typed, @suffix) }
  if limits.allow(amount) { amount } else { none }
}

fn read_whole_number(typed: Str, suffix: Str) -> Int? {
  (typed.trim().strip_suffix(suffix) else typed).trim().to_int()
}

pub fn Unit.refusal(self, typed: Str, limits: Limits) -> Text {
  wanted = if self == :inches { "a length" } else { "a whole number" }
  range = "Enter {wanted} from {@written(limits.least)} to {@written(limits.most)}."
  if typed.is_blank() { range } else { "“{typed.trim().first_bytes(20)}” wasn't used. {range}" }
}

expect Unit.percent.read(" 35 % ", Limits { least: 0, most: 100 }) == 35
expect Unit.percent.read("35.5", Limits { least: 0, most: 100 }) is none
expect Unit.inches.read("10", Limits { least: 0, most: 120 }) == 120
expect Unit.inches.read("10 1", Limits { least: 0, most: 120 }) is none
