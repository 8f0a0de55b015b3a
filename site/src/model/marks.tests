const frame = Area { left: 0.0, top: 0.0, right: 200.0, bottom: 200.0 }

fn line(from: (F64, F64), to: (F64, F64), label: Str = "") -> Mark {
  (start, end) = (Pixel { x: from.0, y: from.1 }, Pixel { x: to.0, y: to.1 })
  Mark { purpose: :dimension, from: start, to: end, label, name: "Gap" }
}

// Its figure is above it, and sticks out past both ends.
const gap = line((90.0, 100.0), (110.0, 100.0), label: `12' 6"`)

type Place = above | under | taken_off

fn place_of_gap(take marks: List<Mark>) -> Place {
  index = marks.find_where(it => it.label == gap.label) else panic("the gap is among them")
  if move_crowded_figures(edit marks, frame).has(`Gap: 12' 6"`) { return :taken_off }
  if marks[index].is_label_under { :under } else { :above }
}

test "a figure is moved if a line crosses it, or runs close along its other side" {
  expect place_of_gap([gap, line((120.0, 0.0), (120.0, 200.0))]) == :taken_off
  expect place_of_gap([gap, line((120.0, 0.0), (120.0, 100.0))]) == :under
  expect place_of_gap([gap, line((0.0, 78.0), (200.0, 78.0))]) == :under
  expect place_of_gap([gap, line((140.0, 0.0), (140.0, 200.0))]) == :above
  expect place_of_gap([gap, line((0.0, 60.0), (200.0, 60.0))]) == :above
  expect place_of_gap([gap, line((110.0, 100.0), (200.0, 100.0))]) == :above
}

test "of two figures that would touch, or be read as one, the earlier stays" {
  next = line((110.0, 100.0), (each(130.0, 170.0), 100.0), label: "9'")
  next_under = Mark { ..next, is_label_under: true }
  expect place_of_gap([gap, next]) == :above
  expect place_of_gap([next_under, gap]) == :above
  expect place_of_gap([next, gap]) == :under
  expect place_of_gap([next, next_under, gap]) == :taken_off
}

test "a figure is moved if it would be cut off, or its line is too short to see" {
  expect place_of_gap([line((90.0, 10.0), (110.0, 10.0), label: gap.label)]) == :under
  expect place_of_gap([line((0.0, 100.0), (20.0, 100.0), label: gap.label)]) == :taken_off
  expect place_of_gap([line((98.0, 100.0), (102.0, 100.0), label: gap.label)]) == :taken_off
}
