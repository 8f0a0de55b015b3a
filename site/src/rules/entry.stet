// Reads what someone types in a field for a number.
import ./length { length_text, read_length }
import ./limits { Limits }

// `suffix` is shown after the field. A length has its own symbols. `keyboard` is the one that
// a phone shows, and `wanted` is what a refusal asks for.
pub table Unit | suffix: Str | keyboard: Literal | wanted: Str {
  inches       | ""          | "text"            | "a length"
  percent      | "%"         | "decimal"         | "a number with at most one decimal place,"
  degrees      | "°"         | "decimal"         | "a number with at most one decimal place,"
  pitch        | "in 12"     | "numeric"         | "a whole number"
  count        | ""          | "numeric"         | "a whole number"
}

type Tenths = Decimal(1)

pub fn Unit.written(self, amount: Int) -> Text {
  match self {
    :inches => length_text(amount)
    :percent | :degrees => Tenths.units(amount).text().without_trailing_zeros()
    :pitch | :count => "{amount}"
  }
}

pub fn Unit.read(self, typed: Str, limits: Limits) -> Int? {
  claim if result is some(amount) { limits.least <= amount <= limits.most }

  number = (typed.trim().strip_suffix(@suffix) else typed).trim()
  amount = try match self {
    :inches => read_length(typed)
    :percent | :degrees => Tenths.read(number)?.units
    :pitch | :count => number.to_int()
  }

  if limits.allow(amount) { amount } else { none }
}

pub fn Unit.refusal(self, typed: Str, limits: Limits) -> Text {
  range = "Enter {@wanted} from {@written(limits.least)} to {@written(limits.most)}."
  if typed.is_blank() { range } else { "“{typed.trim().first_bytes(20)}” wasn't used. {range}" }
}

expect Unit.percent.read(" 35 % ", Limits { least: 0, most: 1000 }) == 350
expect Unit.percent.read("35.50", Limits { least: 0, most: 1000 }) == 355
expect Unit.pitch.read("5.5", Limits { least: 0, most: 100 }) is none
expect Unit.inches.read("10", Limits { least: 0, most: 120 }) == 120
expect Unit.inches.read("10 1", Limits { least: 0, most: 120 }) is none
