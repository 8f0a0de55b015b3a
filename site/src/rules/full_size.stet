// What it means to be a way of keeping the wing's full size. The claims about ways are written in
// these words, and the search uses none of them.
//
// They rest on `gap_behind`, `covers` and `runs_into`, each of which has exact claims of its own.
import ./addition { Addition }
import ./advice { passes }
import ./notes { runs_into }
import ./proposal { Proposal }
import ./roof_gap { gap_behind }
import ./roofline { fits_wall }
import ./ways { WayKind }
import ./wing { Wing }

// It passes, and any trouble that it has is trouble that the proposed wing has too.
pub spec fn passes_with_no_new_trouble(proposal: Proposal, wing: Wing) -> Bool {
  house = proposal.property.house
  (proposed, changed) = (Addition(house, proposal.wing), Addition(house, wing))
  passes(proposal, wing)
    and (gap_behind(house, wing) is none
      or gap_behind(house, wing) == gap_behind(house, proposal.wing))
    and (every window in house.windows {
      if changed.covers(house, window, true) { proposed.covers(house, window, true) }
    })
    and every structure in proposal.property.structures {
      if runs_into(changed, structure) { runs_into(proposed, structure) }
    }
}

// Each kind changes only what it names, and only within its range.
pub spec fn is_of_kind(proposal: Proposal, kind: WayKind, wing: Wing) -> Bool {
  proposed = proposal.wing
  Wing { offset, roof, pitch, overhang, story_height, .. } = wing
  is_slid = offset != proposed.offset and fits_wall(proposal.property.house, wing)
  match kind {
    :slide => wing == Wing { ..proposed, offset } and is_slid
    :roof => wing == Wing { ..proposed, roof, pitch } and may_replace_roof(proposed, wing)
    :overhang => wing == Wing { ..proposed, overhang } and 6 <= overhang < proposed.overhang
    :walls =>
      wing == Wing { ..proposed, story_height } and 96 <= story_height < proposed.story_height
    :slide_and_roof => wing == Wing { ..proposed, offset, roof, pitch }
      and is_slid
      and may_replace_roof(proposed, wing)
  }
}

pub spec fn may_replace_roof(proposed: Wing, wing: Wing) -> Bool {
  if proposed.roof == :flat { return wing.roof is :gable | :hip and 3 <= wing.pitch <= 12 }
  (wing.roof == proposed.roof or wing.roof is :gable | :hip)
    and (wing.pitch == proposed.pitch or 3 <= wing.pitch <= 12)
}

pub spec fn is_way(proposal: Proposal, kind: WayKind, wing: Wing) -> Bool {
  is_of_kind(proposal, kind, wing) and passes_with_no_new_trouble(proposal, wing)
}

// Some one change would do, so a slide and a roof aren't offered together.
pub spec fn has_single_way(proposal: Proposal) -> Bool {
  any kind: WayKind, wing: Wing { kind != :slide_and_roof and is_way(proposal, kind, wing) }
}

// Compares two ways of one kind, by the first thing in which they differ.
pub spec fn is_nearer(proposed: Wing, one: Wing, other: Wing) -> Bool {
  if one.offset != other.offset {
    slide = (one.offset - proposed.offset).abs()
    other_slide = (other.offset - proposed.offset).abs()
    return slide < other_slide or (slide == other_slide and one.offset < other.offset)
  }

  own_pitch = if proposed.roof == :flat { 0 } else { proposed.pitch }
  (step, other_step) = ((one.pitch - own_pitch).abs(), (other.pitch - own_pitch).abs())
  if step != other_step { return step < other_step }
  if one.roof != other.roof {
    return one.roof == proposed.roof or (one.roof == :gable and other.roof != proposed.roof)
  }

  one.pitch < other.pitch or one.overhang > other.overhang or one.story_height > other.story_height
}

// What was found is the nearest way of its kind, or nothing if there's none.
pub spec fn is_nearest(proposal: Proposal, kind: WayKind, found: Wing?) -> Bool {
  nearest = found else return every wing: Wing { not is_way(proposal, kind, wing) }
  is_way(proposal, kind, nearest) and every wing: Wing {
    if is_way(proposal, kind, wing) { not is_nearer(proposal.wing, wing, nearest) }
  }
}
