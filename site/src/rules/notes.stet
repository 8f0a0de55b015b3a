// What's allowed of a wing, but has to be pointed out. No verdict goes by this.
import ./addition { Addition }
import ./property { Property, Structure }
import ./roof_gap { gap_behind }
import ./wing { Wing }

pub fn runs_into(addition: Addition, structure: Structure) -> Bool {
  claim result
    == (not structure.is_to_be_removed
      and structure.wall_height > 36
      and any x: Int, y: Int { is_in_both(addition, structure, x, y) })

  shared = addition.footprint.overlap(structure.footprint())
  prove shared.is_empty() or is_in_both(addition, structure, shared.left, shared.front)
  not structure.is_to_be_removed and not structure.is_deck() and not shared.is_empty()
}

// The square inch that begins at this point is inside the walls of both.
spec fn is_in_both(addition: Addition, structure: Structure, x: Int, y: Int) -> Bool {
  addition.footprint.covers(x, y)
    and structure.from_left <= x < structure.from_left + structure.width
    and structure.from_front <= y < structure.from_front + structure.depth
}

pub fn notes_on(property: Property, wing: Wing) -> List<Text> {
  addition = Addition(property.house, wing)
  var notes = List<Text>()
  if gap_behind(property.house, wing) is some(gap) { notes.push(gap.note) }
  for structure in property.structures {
    if runs_into(addition, structure) { notes.push("The addition runs into {structure.title()}.") }
  }

  notes
}

// What's said under a way or the smaller size. The proposed wing's notes are above it.
pub fn notes_on_advice(property: Property, proposed: Wing, advised: Wing) -> List<Text> {
  notes = notes_on(property, advised)
  if notes.is_empty() or notes != notes_on(property, proposed) { return notes }
  ["Same notes as above."]
}

// These are true whichever wing is built, so they aren't among any wing's notes.
pub fn removal_notes(property: Property) -> List<Text> {
  claim result.size == property.structures.count(it => it.is_to_be_removed)
  claim every structure in property.structures {
    if structure.is_to_be_removed { result.has("{structure.title()} is to be removed.") }
  }

  property.structures.filter(it => it.is_to_be_removed).map(it => "{it.title()} is to be removed.")
}
