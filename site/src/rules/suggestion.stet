// Finds the nearest smaller size that complies: the wing with the most floor area that can be cut
// from the proposed one, by trimming its ends or its depth, or by dropping a story.
//
// A smaller wing isn't always a better one, since its roof may join the house differently. So the
// search first tries every cut of whole feet, which assumes nothing. There are too many cuts of
// inches to try them all, so among those it passes over a wing if a part of it fails.
import ./addition { Addition }
import ./length { foot }
import ./limits { Distance, Stories, WingDepth, WingWidth }
import ./proposal { Proposal }
import ./trims { is_an_inch_larger, is_cut_from, is_trim_of_whole_feet }
import ./wing { Wing }

// Inches taken off each end and off the depth, and the stories that are left.
data Cut { left: Int, right: Int, depth: Int, stories: Int }

// Returns none for a cut that adds anything, or that leaves less than the smallest wing.
fn cut_from(wing: Wing, cut: Cut) -> Wing? {
  if cut.left < 0 or cut.right < 0 or cut.depth < 0 or cut.stories > wing.stories { return none }
  Wing {
    ..wing,
    offset: try Distance.of(wing.offset + cut.left),
    width: try WingWidth.of(wing.width - cut.left - cut.right),
    depth: try WingDepth.of(wing.depth - cut.depth),
    stories: try Stories.of(cut.stories),
  }
}

pub fn nearest_size(proposal: Proposal) -> Wing? {
  // A suggested size passes every measured guideline, and differs from the proposal only by being
  // smaller.
  claim if result is some(found) { is_acceptable(proposal, found) }

  // No cut of whole feet complies and keeps more floor area. If any complies, a size is suggested.
  claim every wing: Wing {
    if is_trim_of_whole_feet(proposal.wing, wing) and proposal.allows(wing) {
      wing.floor_area() <= area_of(result)
    }
  }

  // Nor does any cut at all, of those that would still comply if they were cut further.
  claim every wing: Wing {
    if is_acceptable_throughout(proposal, wing) { wing.floor_area() <= area_of(result) }
  }

  claim if result is some(found) { has_no_inch_to_gain(proposal, found) }

  var best = best_in_feet(proposal)
  for stories in reverse 1..=proposal.wing.stories {
    invariant every wing: Wing {
      if wing.stories > stories { is_outdone(proposal, wing, best) }
    }

    try_every_inch(proposal, stories, edit best)
  }

  win_back_inches(proposal, try best)
}

fn best_in_feet(proposal: Proposal) -> Wing? {
  claim if result is some(found) { is_acceptable(proposal, found) }
  claim every wing: Wing {
    if is_trim_of_whole_feet(proposal.wing, wing) and proposal.allows(wing) {
      wing.floor_area() <= area_of(result)
    }
  }

  var best: Wing? = none
  for stories in reverse 1..=proposal.wing.stories {
    invariant every tried: Int, left: Int, right: Int, depth: Int {
      if tried > stories {
        is_beaten(proposal, tried, left, right, depth, area_of(best))
      }
    }

    try_left_ends(proposal, stories, edit best)
  }

  prove every wing: Wing {
    if is_trim_of_whole_feet(proposal.wing, wing) and proposal.allows(wing) {
      wing.floor_area() <= area_of(best)
    }
  } by {
    spec left = (wing.offset - proposal.wing.offset) / foot
    spec right = (proposal.wing.width - wing.width).ceil_div(foot) - left
    spec depth = (proposal.wing.depth - wing.depth).ceil_div(foot)
    prove is_beaten(proposal, wing.stories, left, right, depth, area_of(best))
  }

  best
}

fn try_left_ends(proposal: Proposal, stories: Int, edit best: Wing?) {
  proved require if best is some(found) { is_acceptable(proposal, found) }
  claim if best is some(found) { is_acceptable(proposal, found) }
  claim area_of(best) >= area_of(old best)
  claim every left: Int, right: Int, depth: Int {
    is_beaten(proposal, stories, left, right, depth, area_of(best))
  }

  for left in 0..=spare_feet(proposal.wing) {
    invariant area_of(best) >= area_of(old best)
    invariant every tried: Int, right: Int, depth: Int {
      if tried < left {
        is_beaten(proposal, stories, tried, right, depth, area_of(best))
      }
    }

    for right in 0..=spare_feet(proposal.wing) - left {
      invariant every tried_left: Int, tried: Int, depth: Int {
        if tried_left < left or (tried_left == left and tried < right) {
          is_beaten(proposal, stories, tried_left, tried, depth, area_of(best))
        }
      }

      if deepest(proposal, stories, left, right, area_of(best)) is some(better) { best = better }
    }
  }
}

fn spare_feet(wing: Wing) -> Int { (wing.width - limits.wing_widths.least).ceil_div(foot) }

// The last step in each direction may be less than a foot, so that the smallest wing is always
// tried.
fn cut_in_feet(wing: Wing, stories: Int, left: Int, right: Int, depth: Int) -> Cut {
  spare_width = wing.width - limits.wing_widths.least
  left_inches = min(left * foot, spare_width)
  Cut {
    left: left_inches,
    right: min(right * foot, spare_width - left_inches),
    depth: min(depth * foot, wing.depth - limits.wing_depths.least),
    stories,
  }
}

// The deepest wing between two ends that complies, if that has more floor area than `to_beat`.
fn deepest(proposal: Proposal, stories: Int, left: Int, right: Int, to_beat: Int) -> Wing? {
  claim if result is some(found) {
    is_acceptable(proposal, found) and found.floor_area() > to_beat
  }

  claim every depth: Int {
    is_beaten(proposal, stories, left, right, depth, max(to_beat, area_of(result)))
  }

  for depth in 0..=(proposal.wing.depth - limits.wing_depths.least).ceil_div(foot) {
    invariant every tried: Int {
      if tried < depth { is_beaten(proposal, stories, left, right, tried, to_beat) }
    }

    wing = try cut_from(proposal.wing, cut_in_feet(proposal.wing, stories, left, right, depth))
    proof shallower_is_smaller(wing)
    if wing.floor_area() <= to_beat { return none }
    if proposal.allows(wing) { return wing }
  }

  none
}

fn try_every_inch(proposal: Proposal, stories: Stories, edit best: Wing?) {
  proved require if best is some(found) { is_acceptable(proposal, found) }
  claim if best is some(found) { is_acceptable(proposal, found) }
  claim area_of(best) >= area_of(old best)
  claim every wing: Wing {
    if wing.stories == stories { is_outdone(proposal, wing, best) }
  }

  whole = proposal.wing
  for left in 0..=whole.width - limits.wing_widths.least {
    invariant every wing: Wing {
      if wing.stories == stories and wing.offset < whole.offset + left {
        is_outdone(proposal, wing, best)
      }
    }

    try_depths(proposal, stories, left, limits.wing_depths.least, whole.depth, edit best)
  }
}

// Looks for a better wing with this left end, and a depth from `least` to `most`.
fn try_depths(
  proposal: Proposal,
  stories: Stories,
  left: Int,
  least: WingDepth,
  most: WingDepth,
  edit best: Wing?,
) {
  proved require if best is some(found) { is_acceptable(proposal, found) }
  claim if best is some(found) { is_acceptable(proposal, found) }
  claim area_of(best) >= area_of(old best)
  claim every wing: Wing {
    if wing.stories == stories
        and wing.offset == proposal.wing.offset + left
        and least <= wing.depth <= most {
      is_outdone(proposal, wing, best)
    }
  }

  // Any better wing is at least this wide, so this is a part of them all.
  whole = proposal.wing
  width = max(area_of(best) / (most * stories) + 1, limits.wing_widths.least)
  cut = Cut { left, right: whole.width - left - width, depth: whole.depth - least, stories }
  shared_part = cut_from(whole, cut) else return
  if not proposal.allows(shared_part) and not is_lower_when_deeper(proposal, shared_part, most) {
    return
  }

  if least < most {
    middle = (least + most) / 2
    try_depths(proposal, stories, left, middle + 1, most, edit best)
    try_depths(proposal, stories, left, least, middle, edit best)
  } else {
    best = shared_part
    try_depths(proposal, stories, left, least, most, edit best)
  }
}

// A shed roof that's too deep to meet the old slope stops at the wall, and climbs no further. So it
// may comply where a part of it fails.
fn is_lower_when_deeper(proposal: Proposal, wing: Wing, depth: WingDepth) -> Bool {
  house = proposal.property.house
  wing.roof == :shed
    and wing.depth < depth
    and Addition(house, wing).reach > 0
    and Addition(house, Wing { ..wing, depth }).reach == 0
}

// Moves each of the three outside walls back out, for as long as the wing still complies.
fn win_back_inches(proposal: Proposal, start: Wing) -> Wing {
  proved require is_acceptable(proposal, start)
  claim is_acceptable(proposal, result), result.floor_area() >= start.floor_area()
  claim has_no_inch_to_gain(proposal, result)

  var wing = start
  loop { wing = an_inch_larger(proposal, wing) else return wing }
}

fn an_inch_larger(proposal: Proposal, wing: Wing) -> Wing? {
  claim if result is some(larger) {
    is_acceptable(proposal, larger) and larger.floor_area() > wing.floor_area()
  }

  claim if result is none { has_no_inch_to_gain(proposal, wing) }

  whole = proposal.wing
  cut = Cut {
    left: wing.offset - whole.offset,
    right: whole.end() - wing.end(),
    depth: whole.depth - wing.depth,
    stories: wing.stories,
  }

  for smaller_cut in [
    Cut { ..cut, depth: cut.depth - 1 },
    Cut { ..cut, left: cut.left - 1 },
    Cut { ..cut, right: cut.right - 1 },
  ] {
    larger = cut_from(whole, smaller_cut) else continue
    if proposal.allows(larger) { return larger }
  }

  none
}

fn area_of(wing: Wing?) -> Int { wing?.floor_area() else 0 }

// The wing complies, stands inside the proposed one, and is otherwise the same.
spec fn is_acceptable(proposal: Proposal, wing: Wing) -> Bool {
  proposal.allows(wing) and is_cut_from(proposal.wing, wing)
}

spec fn is_acceptable_throughout(proposal: Proposal, wing: Wing) -> Bool {
  is_cut_from(proposal.wing, wing) and every part: Wing {
    if is_cut_from(wing, part) and part.stories == wing.stories { proposal.allows(part) }
  }
}

spec fn is_outdone(proposal: Proposal, wing: Wing, best: Wing?) -> Bool {
  if is_acceptable_throughout(proposal, wing) { wing.floor_area() <= area_of(best) }
}

spec fn has_no_inch_to_gain(proposal: Proposal, wing: Wing) -> Bool {
  every larger: Wing {
    if is_an_inch_larger(larger, wing) { not is_acceptable(proposal, larger) }
  }
}

// Cutting these whole feet, or as much of them as the smallest wing allows, leaves nothing that
// complies and has more than this floor area.
spec fn is_beaten(
  proposal: Proposal,
  stories: Int,
  left: Int,
  right: Int,
  depth: Int,
  area: Int,
) -> Bool {
  every wing: Wing {
    if is_acceptable(proposal, wing)
        and wing.stories == stories
        and wing.offset == proposal.wing.offset + left * foot
        and wing.width == max(proposal.wing.width - (left + right) * foot, limits.wing_widths.least)
        and wing.depth == max(proposal.wing.depth - depth * foot, limits.wing_depths.least)
        and right >= 0
        and depth >= 0 {
      wing.floor_area() <= area
    }
  }
}

proof fn shallower_is_smaller(wing: Wing) {
  claim every other: Wing {
    if other.width == wing.width and other.stories == wing.stories and other.depth <= wing.depth {
      other.floor_area() <= wing.floor_area()
    }
  }
}
