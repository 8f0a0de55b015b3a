// Holds an addition up to each guideline.
import ./addition { Addition }
import ./building { Spot }
import ./built_on { squares_proposed }
import ./coverage { area_proposed }
import ./figures { breaks_limit, figure_for, is_left_unchecked }
import ./guideline { Guideline }
import ./limits { Limit, percent }
import ./property { Property }

pub table Status | label: Str {
  broken         | "Broken"
  unchecked      | "Unchecked"
  met            | "Met"
}

// `measured` is a length, an area or a count, as `measure` gives for that kind of guideline. It's
// none for a guideline that's unchecked.
pub data Finding { guideline: Guideline, status: Status, measured: Int? }

pub fn review(property: Property, addition: Addition, guidelines: [Guideline]) -> List<Finding> {
  // Every guideline is listed exactly once, in its own place, with its own verdict.
  claim result.size == guidelines.size
  claim every index, finding in result {
    finding.guideline == guidelines[index]
      and finding.status == status_of(guidelines[index], property, addition)
  }

  // A finding has a figure unless it's unchecked. That's the true one, and the verdict goes by it.
  claim every finding in result {
    (finding.status == :unchecked) == is_left_unchecked(finding.guideline, property, addition.wing)
      and (finding.status == :unchecked) == (finding.measured is none)
  }

  claim every finding in result {
    if finding.measured is some(figure) {
      figure == figure_for(finding.guideline, property, addition)
        and (finding.status == :broken)
          == breaks_limit(finding.guideline, property, addition.wing, figure)
    }
  }

  // A reviewer is never told that a wall's windows are clear, when none of them was looked at,
  // unless the homeowner has said that it has none.
  claim every finding in result {
    if finding.guideline.kind == :windows and finding.status == :met {
      property.house.windowless.has(addition.wing.side)
        or any window in property.house.windows { window.side == addition.wing.side }
    }
  }

  // A wing on a wall that's marked so always meets a guideline about windows.
  claim every finding in result {
    if finding.guideline.kind == :windows and property.house.windowless.has(addition.wing.side) {
      finding.status == :met
    }
  }

  guidelines.map(guideline => Finding {
    guideline,
    status: status_of(guideline, property, addition),
    measured: if is_measurable(guideline, property, addition) {
      measure(guideline, property, addition)
    } else {
      none
    },
  })
}

// Puts what's broken first, without losing or repeating any finding.
pub fn worst_first(findings: [Finding]) -> List<Finding> {
  claim is_permutation(result, findings)
  claim every index in 1..result.size {
    if result[index].status == :broken { result[index - 1].status == :broken }
  }

  findings.sorted_by(finding => Int(finding.status))
}

// With no windows entered for the wing's wall, and no mark that it has none, the page can't know
// that none is covered.
pub fn is_measurable(guideline: Guideline, property: Property, addition: Addition) -> Bool {
  (house, wall) = (property.house, addition.wing.side)
  match guideline.kind {
    :judged => false
    :windows => house.has_window_in(wall) or house.windowless.has(wall)
    else => guideline.limit is not none
  }
}

pub fn status_of(guideline: Guideline, property: Property, addition: Addition) -> Status {
  claim (result == :unchecked) == not is_measurable(guideline, property, addition)

  if not is_measurable(guideline, property, addition) { return :unchecked }
  measured = measure(guideline, property, addition)
  limit = guideline.limit else 0
  is_met = match guideline.kind {
    :setback | :ridge => measured >= limit
    :height | :stories | :pitch => measured <= limit
    :coverage | :floor_area => measured * 100 * percent <= limit * property.lot().area()
    :privacy => measured >= limit or not looks_out_upstairs(guideline, addition)
    :daylight | :windows | :judged => measured <= 0
  }

  if is_met { :met } else { :broken }
}

fn measure(guideline: Guideline, property: Property, addition: Addition) -> Int {
  claim result == figure_for(guideline, property, addition)

  (lot, house, building) = (property.lot(), property.house, addition.building)
  with_overhang = guideline.counts_overhang
  match guideline.kind {
    :setback => addition.outline(with_overhang).gap_to(lot, guideline.side)
    :daylight => {
      plane = guideline.plane(guideline.limit else 0)
      plane.intrusion(lot, building, building.outline(with_overhang))
    }
    :height => addition.height(house)
    :stories => addition.wing.stories
    :coverage => area_proposed(property, addition, with_overhang)
    :floor_area => house.floor_area() + addition.wing.floor_area()
    :windows => house.windows.count(window => addition.covers(house, window, with_overhang))
    :privacy => addition.footprint.gap_to(lot, guideline.side)
    :ridge => house.building().height() - addition.height(house)
    :pitch => (building.pitch - house.roof_pitch()).abs()
    :judged => 0
  }
}

pub fn looks_out_upstairs(guideline: Guideline, addition: Addition) -> Bool {
  addition.wing.stories > 1 and addition.wing.window_count(guideline.side) > 0
}

// No guideline has to say that a wing and its roof belong on their owner's land.
pub fn stays_on_lot(property: Property, addition: Addition) -> Bool {
  property.lot().contains(addition.building.eaves)
}

pub fn complies(property: Property, addition: Addition, guidelines: [Guideline]) -> Bool {
  stays_on_lot(property, addition)
    and guidelines.all(guideline => status_of(guideline, property, addition) != :broken)
}

// The claims below say what a verdict means on the ground.

// A setback is measured to the wall, less the overhang if and only if the guideline counts it.
pub proof fn setback_verdict(
  guideline: Guideline,
  property: Property,
  addition: Addition,
  least: Int,
) {
  require guideline.kind == :setback, guideline.limit == least

  spec is_met = status_of(guideline, property, addition) == :met
  spec to_wall = addition.footprint.gap_to(property.lot(), guideline.side)
  spec overhang = if guideline.counts_overhang { addition.wing.overhang } else { 0 }
  claim if guideline.side != addition.wing.side.opposite() {
    is_met == (to_wall - overhang >= least)
  }

  // The neighbor never finds a roof too near the line under a guideline that was called met.
  claim every spot: Spot {
    if is_met and guideline.counts_overhang and spot.is_in(addition.building.eaves) {
      spot.distance_inside(property.lot(), guideline.side) >= 2 * least
    }
  }
}

// A daylight guideline is met exactly when no point of the roof that it counts is above its plane.
pub proof fn daylight_verdict(
  guideline: Guideline,
  property: Property,
  addition: Addition,
  start: Limit,
) {
  require guideline.kind == :daylight, guideline.limit == start

  spec building = addition.building
  spec counted = if guideline.counts_overhang { building.eaves } else { building.walls }
  claim (status_of(guideline, property, addition) == :met) == every spot: Spot {
    if spot.is_in(counted) {
      guideline.plane(start).excess_at(property.lot(), building, spot) <= 0
    }
  }
}

// Coverage is judged by counting once each square inch of the lot that anything stands on.
pub proof fn coverage_verdict(
  guideline: Guideline,
  property: Property,
  addition: Addition,
  tenths: Int,
) {
  require guideline.kind == :coverage, guideline.limit == tenths

  claim (status_of(guideline, property, addition) == :met)
    == (1000 * squares_proposed(property, addition, guideline.counts_overhang)
      <= tenths * property.lot_width * property.lot_depth)
}
