// What to tell someone whose addition doesn't comply.
import ./addition { Addition }
import ./length { area_text, foot, length_text }
import ./limits
import ./review { review, status_of, stays_on_lot }
import ./suggestion { Proposal, nearest_size }
import ./trims { is_an_inch_larger, is_cut_from, is_trim_of_whole_feet }
import ./wall { left_of }
import ./wing { Wing }
import ./wording { stories_text, title_of }

// `no_size` names what even the smallest wing in that place would break.
pub type Advice = complies | smaller(Wing) | no_size(List<Text>)

pub fn advice_for(proposal: Proposal) -> Advice {
  spec proposed = proposal.wing
  claim (result == :complies) == passes(proposal, proposed)

  // The size that the page offers passes, and is the proposed wing made smaller.
  claim if result is :smaller(offered) {
    passes(proposal, offered)
      and is_cut_from(proposed, offered)
      and offered.floor_area() < proposed.floor_area()
  }

  // If any trim of whole feet would pass, a size is offered, and it keeps as much floor area.
  claim every trimmed: Wing {
    if is_trim_of_whole_feet(proposed, trimmed) and passes(proposal, trimmed) {
      keeps_as_much(result, trimmed)
    }
  }

  // So it does for any trim at all, if trimming that further would break nothing either.
  claim every trimmed: Wing {
    if is_cut_from(proposed, trimmed) and passes_however_trimmed(proposal, trimmed) {
      keeps_as_much(result, trimmed)
    }
  }

  // No wall of the offered size could go back out by an inch, and still pass.
  claim every larger: Wing {
    if result is :smaller(offered)
        and is_cut_from(proposed, larger)
        and is_an_inch_larger(larger, offered) {
      not passes(proposal, larger)
    }
  }

  // Someone who is offered no size is told what's in the way.
  claim if result is :no_size(names) { not names.is_empty() }

  if proposal.allows(proposal.wing) { return :complies }
  if nearest_size(proposal) is some(wing) { :smaller(wing) } else { :no_size(obstacles(proposal)) }
}

// The wing and its roof are on the lot, and no guideline is listed as broken.
pub spec fn passes(proposal: Proposal, wing: Wing) -> Bool {
  property = proposal.property
  addition = Addition(property.house, wing)
  roof = addition.building.eaves
  roof.left >= 0
    and roof.right <= property.lot_width
    and roof.front >= 0
    and roof.rear <= property.lot_depth
    and every rule in proposal.guidelines { status_of(rule, property, addition) != :broken }
}

spec fn passes_however_trimmed(proposal: Proposal, wing: Wing) -> Bool {
  every part: Wing {
    if is_cut_from(wing, part) and part.stories == wing.stories { passes(proposal, part) }
  }
}

spec fn keeps_as_much(advice: Advice, wing: Wing) -> Bool {
  match advice {
    :complies => true
    :smaller(offered) => offered.floor_area() >= wing.floor_area()
    :no_size(_) => false
  }
}

fn obstacles(proposal: Proposal) -> List<Text> {
  (width, depth) = (limits.wing_widths.least, limits.wing_depths.least)

  // This is the middle to within a foot, which makes it one of the sizes that the search refused.
  offset = proposal.wing.offset + (proposal.wing.width - width) / 2 / foot * foot
  smallest =
    Addition(proposal.property.house, Wing { ..proposal.wing, offset, width, depth, stories: 1 })
  findings = review(proposal.property, smallest, proposal.guidelines)
  var names = findings.filter(it => it.status == :broken).map(it => title_of(it.guideline))
  if not stays_on_lot(proposal.property, smallest) { names.push("The lot line") }

  names
}

pub fn size_text(wing: Wing) -> Text {
  "{length_text(wing.width)} wide × {length_text(wing.depth)} deep, {stories_text(wing.stories)}"
}

pub fn area_kept_text(proposed: Wing, smaller: Wing) -> Text {
  "Keeps {area_text(smaller.floor_area())} of the proposed {area_text(proposed.floor_area())}."
}

// The steps from the proposed wing to a smaller one.
pub fn changes(proposed: Wing, smaller: Wing) -> List<Text> {
  trims = [
    (proposed.side, proposed.depth - smaller.depth),
    (left_of(proposed.side), smaller.offset - proposed.offset),
    (left_of(proposed.side).opposite(), proposed.end() - smaller.end()),
  ]

  var steps = List<Text>()
  for (facing, inches) in trims {
    if inches > 0 {
      steps.push("Move its {facing.name} wall in by {length_text(inches)}.")
    }
  }

  if smaller.stories < proposed.stories {
    steps.push("Build {stories_text(smaller.stories)}, not {proposed.stories}.")
  }

  // A shorter wall has room for fewer windows, which may be the very reason that it complies.
  for facing in proposed.facings() {
    lost = proposed.window_count(facing) - smaller.window_count(facing)
    if lost > 0 {
      windows = lost.with_noun("window", "windows")
      steps.push("Leave out {windows} facing {facing.name} on each story.")
    }
  }

  steps
}
