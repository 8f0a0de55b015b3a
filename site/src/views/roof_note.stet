// Says so if a wing's roof doesn't meet the old slope.
import ../rules/roof_gap { gap_behind }
import ../rules/wing { Wing }
import ../state/design

pub view RoofNote(wing: Wing) {
  if gap_behind(design.property.house, wing) is some(gap) {
    <p class="alert roof-note">{gap.note}</p>
  }
}
