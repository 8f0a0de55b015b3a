// Says so if a wing's roof doesn't meet the old slope, or if it runs into a structure.
import ../rules/notes { notes_on }
import ../rules/wing { Wing }
import ../state/design

pub view Notes(wing: Wing) {
  for index, note in notes_on(design.property, wing) key index {
    <p class="alert note">{note}</p>
  }
}
