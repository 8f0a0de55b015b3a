// What it means to cover a window, and the proof that `Addition.covers` says just that. Places and
// heights are as in roofline.stet.
import ./addition { Addition }
import ./building { Spot, parts_per_inch, roof_thickness }
import ./property { House, WallWindow }
import ./roofline { along_wall, new_roof_height, out_from_wall, shapes_are_as_entered }
import ./wing { Wing }

// The spot is in the first inch before the window, and under the wing when that's taken `beyond`
// inches past its walls. A wing that only touches the window's edge has no such spot.
spec fn is_before(house: House, wing: Wing, window: WallWindow, beyond: Int, spot: Spot) -> Bool {
  from = max(window.offset, wing.offset - beyond)
  to = min(window.offset + window.width, wing.offset + wing.width + beyond)
  window.side == wing.side
    and from < to
    and 2 * from <= along_wall(house, wing.side, spot) <= 2 * to
    and 0 <= out_from_wall(house, wing.side, spot) <= 2
}

spec fn roof_over(house: House, wing: Wing, spot: Spot) -> Int {
  new_roof_height(
    house,
    wing,
    along_wall(house, wing.side, spot),
    out_from_wall(house, wing.side, spot),
  )
}

spec fn rises_past_sill(house: House, wing: Wing, window: WallWindow, beyond: Int) -> Bool {
  any spot: Spot {
    is_before(house, wing, window, beyond, spot)
      and roof_over(house, wing, spot) > window.sill * parts_per_inch
  }
}

spec fn hangs_below_head(house: House, wing: Wing, window: WallWindow) -> Bool {
  any spot: Spot {
    is_before(house, wing, window, wing.overhang, spot)
      and roof_over(house, wing, spot) - roof_thickness * parts_per_inch
        < (window.sill + window.height) * parts_per_inch
  }
}

pub proof fn window_is_covered(house: House, wing: Wing, window: WallWindow, with_overhang: Bool) {
  spec by_walls = rises_past_sill(house, wing, window, 0)
  spec by_overhang =
    rises_past_sill(house, wing, window, wing.overhang) and hangs_below_head(house, wing, window)
  claim Addition(house, wing).covers(house, window, with_overhang)
    == (by_walls or (with_overhang and by_overhang))

  spec addition = Addition(house, wing)
  spec in_front = house.wall(window.side).ground(window.offset, window.end(), 1)
  spec under_walls = in_front.overlap(addition.footprint)
  spec under_roof = in_front.overlap(addition.building.eaves)
  prove every spot: Spot {
    roof_over(house, wing, spot) == addition.building.height_at(spot)
  } by {
    shapes_are_as_entered(house, wing, spot)
  }

  if window.side == wing.side {
    prove every spot: Spot {
      is_before(house, wing, window, 0, spot)
        == (not under_walls.is_empty() and spot.is_in(under_walls))
    }

    prove every spot: Spot {
      is_before(house, wing, window, wing.overhang, spot)
        == (not under_roof.is_empty() and spot.is_in(under_roof))
    }
  }
}

// Nobody finds the new wing, or an overhang that counts, against glass that was called clear. The
// point of glass is over this spot, at a height that's in parts of an inch.
pub proof fn clear_glass_is_clear(
  house: House,
  wing: Wing,
  window: WallWindow,
  with_overhang: Bool,
  spot: Spot,
  height: Int,
) {
  spec addition = Addition(house, wing)
  spec along = along_wall(house, window.side, spot)

  require window.side == wing.side, out_from_wall(house, window.side, spot) == 0
  require 2 * window.offset < along < 2 * (window.offset + window.width)
  require window.sill * parts_per_inch < height < (window.sill + window.height) * parts_per_inch
  require not addition.covers(house, window, with_overhang)

  spec under_surface = addition.building.height_at(spot) - height
  claim not (spot.is_in(addition.footprint) and under_surface >= 0)
  claim if with_overhang {
    not (spot.is_in(addition.building.eaves)
      and 0 <= under_surface <= roof_thickness * parts_per_inch)
  }
}

// Nor is anyone told to give up floor area for a window that's beside the whole wing, or above it.
pub proof fn far_window_is_clear(
  house: House,
  wing: Wing,
  window: WallWindow,
  with_overhang: Bool,
) {
  spec addition = Addition(house, wing)
  spec beyond = if with_overhang { wing.overhang } else { 0 }

  require window.offset + window.width <= wing.offset - beyond
    or window.offset >= wing.offset + wing.width + beyond
    or window.sill >= addition.building.height()

  claim not addition.covers(house, window, with_overhang)
}
