// What each kind of guideline asks for, and what the figure beside its verdict means. `review`
// claims these of every finding, and its code uses none of them.
//
// They rest on `intrusion`, `height` and `covers`, each of which has exact claims of its own.
import ./addition { Addition }
import ./built_on { squares_proposed }
import ./daylight { DaylightPlane }
import ./ground { Rect, Side }
import ./guideline { Guideline }
import ./property { Property }
import ./wall { left_of }
import ./wing { Wing }

pub spec fn is_left_unchecked(rule: Guideline, property: Property, wing: Wing) -> Bool {
  wall_is_blank = not property.house.windowless.has(wing.side)
    and every window in property.house.windows { window.side != wing.side }
  rule.kind == :judged or (if rule.kind == :windows { wall_is_blank } else { rule.limit is none })
}

pub spec fn figure_for(rule: Guideline, property: Property, addition: Addition) -> Int {
  (house, wing, building) = (property.house, addition.wing, addition.building)
  Guideline { side, counts_overhang, inset, angle, .. } = rule
  match rule.kind {
    :setback if counts_overhang => distance_to_line(building.eaves, property, side)
    :setback | :privacy => distance_to_line(addition.footprint, property, side)
    :daylight => {
      plane = DaylightPlane { side, start_height: rule.limit else 0, inset, angle }
      plane.intrusion(
        property.lot(),
        building,
        if counts_overhang { building.eaves } else { building.walls },
      )
    }
    :height => addition.height(house)
    :ridge => house.building().height() - addition.height(house)
    :stories => wing.stories
    :coverage => squares_proposed(property, addition, counts_overhang)
    :floor_area =>
      house.width * house.depth * house.stories + wing.width * wing.depth * wing.stories
    :windows => house.windows.count(window => addition.covers(house, window, counts_overhang))
    :pitch => {
      new_pitch = if wing.roof == :flat { 0 } else { wing.pitch }
      old_pitch = if house.roof == :flat { 0 } else { house.pitch }
      max(new_pitch, old_pitch) - min(new_pitch, old_pitch)
    }
    :judged => 0
  }
}

// Touching a limit meets it. A share is in tenths of a percent.
pub spec fn breaks_limit(rule: Guideline, property: Property, wing: Wing, figure: Int) -> Bool {
  limit = rule.limit else 0
  match rule.kind {
    :setback | :ridge => figure < limit
    :privacy => figure < limit and has_upstairs_window(wing, rule.side)
    :height | :stories | :pitch => figure > limit
    :coverage | :floor_area => 1000 * figure > limit * property.lot_width * property.lot_depth
    :daylight => figure > 0
    :windows => figure != 0
    :judged => false
  }
}

spec fn distance_to_line(outline: Rect, property: Property, line: Side) -> Int {
  match line {
    :front => outline.front
    :left => outline.left
    :rear => property.lot_depth - outline.rear
    :right => property.lot_width - outline.right
  }
}

// A window that was asked for is built if it has a foot of wall on each side.
spec fn has_upstairs_window(wing: Wing, facing: Side) -> Bool {
  needed = wing.windows.style.width + 24
  wing.stories >= 2
    and ((facing == wing.side and wing.windows.outer > 0 and wing.width >= needed)
      or (facing == left_of(wing.side) and wing.windows.left > 0 and wing.depth >= needed)
      or (left_of(facing) == wing.side and wing.windows.right > 0 and wing.depth >= needed))
}
