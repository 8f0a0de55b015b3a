// Says so if a wing's roof doesn't meet the old slope, if it runs into a structure, or if a
// structure is to be removed.
import ../rules/notes { notes_on, removal_notes }
import ../rules/wing { Wing }
import ../state/design

// Advice has them in small print, to leave room for the broken guidelines.
pub view Notes(wing: Wing, is_small: Bool = false) {
  for index, note in notes_on(design.property, wing) key index {
    <p class="note" class.alert={not is_small} class.small-print={is_small}>{note}</p>
  }
}

pub view RemovalNotes() {
  for index, note in removal_notes(design.property) key index { <p class="note alert">{note}</p> }
}
