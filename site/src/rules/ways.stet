// Finds ways to make a wing comply that keep all of its floor area.
//
// Neither a guideline nor a note need get steadily better as the wing is changed, so each search
// goes an inch at a time.
import ./addition { Addition }
import ./advice { passes }
import ./full_size {
  has_single_way, is_nearer, is_nearest, is_way, may_replace_roof, passes_with_no_new_trouble,
}
import ./length { foot }
import ./limits { Distance, Limits }
import ./notes { runs_into }
import ./property { House }
import ./proposal { Proposal }
import ./roof_gap { gap_behind }
import ./wing { Wing, WingRoof }

const usual_pitches = Limits { least: 3, most: 12 }
const shortest_overhang = 6
const lowest_story = 8 * foot

pub type WayKind = slide | roof | overhang | walls | slide_and_roof

// `wing` is the proposed one, once it has been changed in this way.
pub data Way { key kind: WayKind, wing: Wing }

pub fn ways_for(proposal: Proposal) -> List<Way> {
  spec proposed = proposal.wing

  // Each way that's offered is allowed, and is the nearest of its kind.
  claim every way in result { is_nearest(proposal, way.kind, way.wing) }

  // A kind is offered exactly when the wing needs a way and there's one of that kind.
  claim every kind: WayKind {
    result.any(way => way.kind == kind)
      == (not passes(proposal, proposed)
        and not (kind == :slide_and_roof and has_single_way(proposal))
        and any wing: Wing { is_way(proposal, kind, wing) })
  }

  claim every index in 1..result.size { Int(result[index - 1].kind) < Int(result[index].kind) }

  // Nobody loses a room or a window by taking one.
  claim every way in result {
    (way.wing.side, way.wing.width, way.wing.depth, way.wing.stories, way.wing.windows)
      == (proposed.side, proposed.width, proposed.depth, proposed.stories, proposed.windows)
  }

  if proposal.allows(proposal.wing) { return [] }

  var ways = List<Way>()
  if nearest_slide(proposal) is some(wing) { ways.push(Way { kind: :slide, wing }) }
  if nearest_roof(proposal, proposal.wing) is some(wing) { ways.push(Way { kind: :roof, wing }) }
  if nearest_overhang(proposal) is some(wing) { ways.push(Way { kind: :overhang, wing }) }
  if nearest_walls(proposal) is some(wing) { ways.push(Way { kind: :walls, wing }) }
  if ways.is_empty() and nearest_slide_and_roof(proposal) is some(wing) {
    ways.push(Way { kind: :slide_and_roof, wing })
  }

  ways
}

fn is_allowed(proposal: Proposal, wing: Wing) -> Bool {
  claim result == passes_with_no_new_trouble(proposal, wing)

  proposal.allows(wing) and not brings_new_trouble(proposal, wing)
}

fn brings_new_trouble(proposal: Proposal, wing: Wing) -> Bool {
  house = proposal.property.house
  (before, after) = (Addition(house, proposal.wing), Addition(house, wing))
  gap = gap_behind(house, wing)
  (gap is not none and gap != gap_behind(house, proposal.wing))
    or house.windows.any(it => after.covers(house, it, true) and not before.covers(house, it, true))
    or proposal.property.structures.any(it => runs_into(after, it) and not runs_into(before, it))
}

fn nearest_slide(proposal: Proposal) -> Wing? {
  claim is_nearest(proposal, :slide, result)

  offsets = other_offsets(proposal.property.house, proposal.wing)
  for index, offset in offsets {
    invariant has_no_way_at(proposal, :slide, offsets[..index])

    wing = Wing { ..proposal.wing, offset }
    if is_allowed(proposal, wing) { return wing }
  }

  none
}

fn nearest_slide_and_roof(proposal: Proposal) -> Wing? {
  claim is_nearest(proposal, :slide_and_roof, result)

  offsets = other_offsets(proposal.property.house, proposal.wing)
  for index, offset in offsets {
    invariant has_no_way_at(proposal, :slide_and_roof, offsets[..index])

    if nearest_roof(proposal, Wing { ..proposal.wing, offset }) is some(wing) { return wing }
  }

  none
}

spec fn has_no_way_at(proposal: Proposal, kind: WayKind, offsets: [Distance]) -> Bool {
  every wing: Wing {
    if offsets.has(wing.offset) { not is_way(proposal, kind, wing) }
  }
}

// Every other place for the wing on its wall, nearest first.
fn other_offsets(house: House, wing: Wing) -> List<Distance> {
  claim every offset: Distance {
    result.has(offset)
      == (offset != wing.offset and offset + wing.width <= house.wall(wing.side).length())
  }

  claim is_nearest_first(wing, result)

  room = house.wall(wing.side).length() - wing.width
  var offsets = List<Distance>()
  for distance in 1..=max(wing.offset, room - wing.offset) {
    invariant every offset: Distance {
      offsets.has(offset) == (0 < (offset - wing.offset).abs() < distance and offset <= room)
    }

    invariant is_nearest_first(wing, offsets)

    for offset in [wing.offset - distance, wing.offset + distance] {
      if 0 <= offset <= room { offsets.push(offset) }
    }
  }

  offsets
}

spec fn is_nearest_first(wing: Wing, offsets: [Distance]) -> Bool {
  every later in 0..offsets.size {
    every earlier in 0..later {
      is_nearer(
        wing,
        Wing { ..wing, offset: offsets[earlier] },
        Wing { ..wing, offset: offsets[later] },
      )
    }
  }
}

// `placed` is the proposed wing, which may have been slid.
fn nearest_roof(proposal: Proposal, placed: Wing) -> Wing? {
  claim if result is some(found) { is_roof_for(proposal, placed, found) }
  claim every wing: Wing {
    if is_roof_for(proposal, placed, wing) {
      result is some(found) and not is_nearer(placed, wing, found)
    }
  }

  own_pitch = placed.roof_pitch()
  var allowed = List<Wing>()
  for roof in WingRoof.all {
    if roof == :flat or (roof == :shed and placed.roof != :shed) { continue }
    for pitch in limits.pitches.least..=limits.pitches.most {
      invariant every wing in allowed { is_roof_for(proposal, placed, wing) }
      invariant every wing: Wing {
        if is_roof_for(proposal, placed, wing)
            and (Int(wing.roof) < Int(roof) or (wing.roof == roof and wing.pitch < pitch)) {
          allowed.has(wing)
        }
      }

      if pitch != own_pitch and not usual_pitches.allow(pitch) { continue }
      wing = Wing { ..placed, roof, pitch }
      if is_allowed(proposal, wing) { allowed.push(wing) }
    }
  }

  allowed.min_by(
    it => ((it.pitch - own_pitch).abs(), it.roof != placed.roof, it.roof != :gable, it.pitch)
  )
}

spec fn is_roof_for(proposal: Proposal, placed: Wing, wing: Wing) -> Bool {
  wing == Wing { ..placed, roof: wing.roof, pitch: wing.pitch }
    and may_replace_roof(placed, wing)
    and passes_with_no_new_trouble(proposal, wing)
}

fn nearest_overhang(proposal: Proposal) -> Wing? {
  claim is_nearest(proposal, :overhang, result)

  for overhang in reverse shortest_overhang..proposal.wing.overhang {
    wing = Wing { ..proposal.wing, overhang }
    if is_allowed(proposal, wing) { return wing }
  }

  none
}

fn nearest_walls(proposal: Proposal) -> Wing? {
  claim is_nearest(proposal, :walls, result)

  for story_height in reverse lowest_story..proposal.wing.story_height {
    wing = Wing { ..proposal.wing, story_height }
    if is_allowed(proposal, wing) { return wing }
  }

  none
}
