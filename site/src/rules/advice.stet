// What to tell someone whose addition doesn't comply.
import ./addition { Addition }
import ./length { area_text, foot, length_text }
import ./limits
import ./review { review, status_of, stays_on_lot }
import ./suggestion { Proposal, nearest_size }
import ./wall { left_of }
import ./wing { Wing }
import ./wording { stories_text, title_of }

// `no_size` names what even the smallest wing in that place would break.
pub type Advice = complies | smaller(Wing) | no_size(List<Text>)

pub fn advice_for(proposal: Proposal) -> Advice {
  claim (result == :complies) == proposal.allows(proposal.wing)

  // The size that the page offers passes every guideline that's measured, by the same review that
  // the page lists.
  claim if result is :smaller(wing) {
    every rule in proposal.guidelines {
      status_of(rule, proposal.property, Addition(proposal.property.house, wing)) != :broken
    }
  }

  if proposal.allows(proposal.wing) { return :complies }
  if nearest_size(proposal) is some(wing) { :smaller(wing) } else { :no_size(obstacles(proposal)) }
}

fn obstacles(proposal: Proposal) -> List<Text> {
  (width, depth) = (limits.wing_widths.least, limits.wing_depths.least)

  // This is the middle to within a foot, which makes it one of the sizes that the search refused.
  offset = proposal.wing.offset + (proposal.wing.width - width) / 2 / foot * foot
  smallest =
    Addition(proposal.property.house, Wing { ..proposal.wing, offset, width, depth, stories: 1 })
  findings = review(proposal.property, smallest, proposal.guidelines)
  var names = findings.filter(it => it.status == :broken).map(it => title_of(it.guideline))
  if not stays_on_lot(proposal.property, smallest) { names.push("The lot line") }

  names
}

pub fn size_text(wing: Wing) -> Text {
  "{length_text(wing.width)} wide × {length_text(wing.depth)} deep, {stories_text(wing.stories)}"
}

pub fn area_kept_text(proposed: Wing, smaller: Wing) -> Text {
  "Keeps {area_text(smaller.floor_area())} of the proposed {area_text(proposed.floor_area())}."
}

// The steps from the proposed wing to a smaller one.
pub fn changes(proposed: Wing, smaller: Wing) -> List<Text> {
  trims = [
    (proposed.side, proposed.depth - smaller.depth),
    (left_of(proposed.side), smaller.offset - proposed.offset),
    (left_of(proposed.side).opposite(), proposed.end() - smaller.end()),
  ]

  var steps = List<Text>()
  for (facing, inches) in trims {
    if inches > 0 {
      steps.push("Move its {facing.name} wall in by {length_text(inches)}.")
    }
  }

  if smaller.stories < proposed.stories {
    steps.push("Build {stories_text(smaller.stories)}, not {proposed.stories}.")
  }

  steps
}
