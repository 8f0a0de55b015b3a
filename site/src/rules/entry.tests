const anything = Limits { least: 0, most: 1_000_000 }

test "a share or an angle is shown as it was typed, and nothing finer than a tenth is used" (
  whole: u16,
  finer: u8,
) {
  (unit, tenth) = (each(Unit.percent, :degrees), each(0..10))
  amount = 10 * Int(whole) + tenth
  expect unit.read("{whole}.{tenth}", anything) == amount
  expect unit.written(amount) == if tenth == 0 { "{whole}" } else { "{whole}.{tenth}" }
  expect unit.read(unit.written(amount), anything) == amount
  expect unit.read("{whole}.{tenth}{Int(finer) + 1}", anything) is none
}

test "a tenth past either end of the range is refused" {
  expect ["9.9", "10", "80°", "80.1"].map(typed => Unit.degrees.read(typed, limits.angles))
    == [none, 100, 800, none]
  expect Unit.percent.read(each("-0.1", "37,5", ".", "%"), anything) is none
}
