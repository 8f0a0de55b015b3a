const frame = Area { left: 0.0, top: 0.0, right: 200.0, bottom: 200.0 }

fn line(from: (F64, F64), to: (F64, F64), figure: Str = "") -> Dimension {
  (start, end) = (Pixel { x: from.0, y: from.1 }, Pixel { x: to.0, y: to.1 })
  Dimension { name: "Gap", figure, from: start, to: end }
}

// Its figure is above it, and sticks out past both ends.
const gap = line((90.0, 100.0), (110.0, 100.0), figure: `12' 6"`)

fn place_of_gap(dimensions: List<Dimension>) -> Place? {
  place_figures(dimensions, frame).first_where(it => it.figure == gap.figure)?.place
}

test "a figure is moved if a line crosses it, or runs close along its other side" {
  expect place_of_gap([gap, line((120.0, 0.0), (120.0, 200.0))]) == :in_key
  expect place_of_gap([gap, line((120.0, 0.0), (120.0, 100.0))]) == :under
  expect place_of_gap([gap, line((0.0, 78.0), (200.0, 78.0))]) == :under
  expect place_of_gap([gap, line((140.0, 0.0), (140.0, 200.0))]) == :above
  expect place_of_gap([gap, line((0.0, 60.0), (200.0, 60.0))]) == :above
  expect place_of_gap([gap, line((110.0, 100.0), (200.0, 100.0))]) == :above
}

test "of two figures that would touch, or be read as one, the earlier stays" {
  next = line((110.0, 100.0), (each(130.0, 170.0), 100.0), figure: "9'")
  next_under = Dimension { ..next, place: :under }
  expect place_of_gap([gap, next]) == :above
  expect place_of_gap([next_under, gap]) == :above
  expect place_of_gap([next, gap]) == :under
  expect place_of_gap([next, next_under, gap]) == :in_key
}

test "a figure is moved if it would be cut off, or its line is too short to see" {
  expect place_of_gap([line((90.0, 10.0), (110.0, 10.0), figure: gap.figure)]) == :under
  expect place_of_gap([line((0.0, 100.0), (20.0, 100.0), figure: gap.figure)]) == :in_key
  expect place_of_gap([line((98.0, 100.0), (102.0, 100.0), figure: gap.figure)]) == :in_key
}
