// Says so if a wing's roof doesn't meet the old slope, if it runs into a structure, or if a
// structure is to be removed.
import ../rules/notes { notes_on, notes_on_advice, removal_notes }
import ../rules/wing { Wing }
import ../state/design

pub view VerdictNotes() {
  notes = notes_on(design.property, design.wing) + removal_notes(design.property)

  for index, note in notes key index { <p class="note alert">{note}</p> }
}

// These are in small print, to leave room for the broken guidelines.
pub view AdviceNotes(wing: Wing) {
  for index, note in notes_on_advice(design.property, design.wing, wing) key index {
    <p class="note small-print">{note}</p>
  }
}
