// What to tell someone whose addition doesn't comply.
import ./addition { Addition }
import ./guideline { Guideline }
import ./length { foot }
import ./limits
import ./proposal { Proposal }
import ./review { review, status_of, stays_on_lot }
import ./suggestion { nearest_size }
import ./trims { is_an_inch_larger, is_cut_from, is_trim_of_whole_feet }
import ./wing { Wing }

// `no_size` has what even the smallest wing in that place would break.
pub type Advice = complies | smaller(Wing) | no_size(List<Obstacle>)
pub type Obstacle = guideline(Guideline) | lot_line

pub fn advice_for(proposal: Proposal) -> Advice {
  spec proposed = proposal.wing
  claim (result == :complies) == passes(proposal, proposed)

  // The size that the page offers passes, and is the proposed wing made smaller.
  claim if result is :smaller(offered) {
    passes(proposal, offered)
      and is_cut_from(proposed, offered)
      and offered.floor_area() < proposed.floor_area()
  }

  // If any trim of whole feet would pass, a size is offered, and it keeps as much floor area.
  claim every trimmed: Wing {
    if is_trim_of_whole_feet(proposed, trimmed) and passes(proposal, trimmed) {
      keeps_as_much(result, trimmed)
    }
  }

  // So it does for any trim at all, if trimming that further would break nothing either.
  claim every trimmed: Wing {
    if is_cut_from(proposed, trimmed) and passes_however_trimmed(proposal, trimmed) {
      keeps_as_much(result, trimmed)
    }
  }

  // No wall of the offered size could go back out by an inch, and still pass.
  claim every larger: Wing {
    if result is :smaller(offered)
        and is_cut_from(proposed, larger)
        and is_an_inch_larger(larger, offered) {
      not passes(proposal, larger)
    }
  }

  // Someone who is offered no size is told what's in the way.
  claim if result is :no_size(in_the_way) { not in_the_way.is_empty() }

  if proposal.allows(proposal.wing) { return :complies }
  if nearest_size(proposal) is some(wing) { :smaller(wing) } else { :no_size(obstacles(proposal)) }
}

// The wing and its roof are on the lot, and no guideline is listed as broken.
pub spec fn passes(proposal: Proposal, wing: Wing) -> Bool {
  property = proposal.property
  addition = Addition(property.house, wing)
  roof = addition.building.eaves
  roof.left >= 0
    and roof.right <= property.lot_width
    and roof.front >= 0
    and roof.rear <= property.lot_depth
    and every rule in proposal.guidelines { status_of(rule, property, addition) != :broken }
}

spec fn passes_however_trimmed(proposal: Proposal, wing: Wing) -> Bool {
  every part: Wing {
    if is_cut_from(wing, part) and part.stories == wing.stories { passes(proposal, part) }
  }
}

spec fn keeps_as_much(advice: Advice, wing: Wing) -> Bool {
  match advice {
    :complies => true
    :smaller(offered) => offered.floor_area() >= wing.floor_area()
    :no_size(_) => false
  }
}

fn obstacles(proposal: Proposal) -> List<Obstacle> {
  (width, depth) = (limits.wing_widths.least, limits.wing_depths.least)

  // This is the middle to within a foot, which makes it one of the sizes that the search refused.
  offset = proposal.wing.offset + (proposal.wing.width - width) / 2 / foot * foot
  smallest =
    Addition(proposal.property.house, Wing { ..proposal.wing, offset, width, depth, stories: 1 })
  findings = review(proposal.property, smallest, proposal.guidelines)
  var found =
    findings.filter(it => it.status == :broken).map(it => Obstacle.guideline(it.guideline))
  if not stays_on_lot(proposal.property, smallest) { found.push(:lot_line) }

  found
}
