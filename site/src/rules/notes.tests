import ./fixtures { above_note, garage, garage_note, rain_note, ranch, ranch_wing, to_remove }

fn notes_beside(structures: List<Structure>, wing: Wing = ranch_wing) -> List<Text> {
  notes_on(Property { ..ranch, structures }, wing)
}

test "walls that overlap by an inch run into each other, and overhangs that cross don't" {
  // The wing's walls are from 20' to 40' across the lot, and end 70' from the front.
  (from_left, from_front, overlaps) = each(
    (0, 660, false),
    (1, 660, true),
    (479, 660, true),
    (480, 660, false),
    (240, 839, true),
    (240, 840, false),
  )

  notes = notes_beside([Structure { ..garage, from_left, from_front, overhang: 24 }])
  expect notes == if overlaps { [garage_note] } else { [] }
}

test "a structure of 3' or lower can be built over" {
  expect notes_beside([Structure { ..garage, wall_height: 36 }]) == []
  expect notes_beside([Structure { ..garage, wall_height: 37 }]) == [garage_note]
}

test "a wing doesn't run into a structure that's to be removed" {
  expect notes_beside([to_remove(garage)]) == []
  expect notes_beside([to_remove(garage), garage]) == [garage_note]
}

test "each structure has its own note, after the roof's" {
  structures: List<Structure> = [garage, Structure { ..garage, name: " " }, garage]
  expect notes_beside(structures, wing: Wing { ..ranch_wing, stories: 2 })
    == [rain_note, garage_note, "The addition runs into Structure.", garage_note]
}

test "a structure that's to be removed is named, even if it's low, nameless or one of a pair" {
  nameless_deck = Structure { ..garage, name: "", wall_height: 0 }
  structures = [garage, nameless_deck, garage].map(to_remove) + [garage]
  expect removal_notes(Property { ..ranch, structures })
    == ["Garage is to be removed.", "Structure is to be removed.", "Garage is to be removed."]
}

test "advice with another roof note than the proposed wing's has it written out" {
  (tall, steep) = (Wing { ..ranch_wing, stories: 2, pitch: 12 }, Wing { ..ranch_wing, pitch: 12 })
  expect notes_on_advice(ranch, tall, steep) == [above_note]
}
