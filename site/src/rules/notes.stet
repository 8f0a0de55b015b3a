// What's allowed of a wing, but has to be pointed out. No verdict goes by this.
import ./addition { Addition }
import ./length { foot }
import ./property { Property, Structure }
import ./roof_gap { gap_behind }
import ./wing { Wing }

// A deck can be built over if it's no higher than this.
const low_deck = 3 * foot

pub fn runs_into(addition: Addition, structure: Structure) -> Bool {
  structure.wall_height > low_deck
    and not addition.footprint.overlap(structure.footprint()).is_empty()
}

pub fn notes_on(property: Property, wing: Wing) -> List<Text> {
  addition = Addition(property.house, wing)
  var notes = List<Text>()
  if gap_behind(property.house, wing) is some(gap) { notes.push(gap.note) }
  for structure in property.structures {
    if runs_into(addition, structure) { notes.push("The addition runs into {structure.title()}.") }
  }

  notes
}
