// Round numbers that several tests work their answers out from, and words that several expect.
import random

import ./ground { Side }
import ./limits { Limits }
import ./property { House, Property, Structure }
import ./wing { Wing, WingWindows }

// The house is 40' wide and 30' deep, with its ridge along the street, 17' 6" up. It's 10' from the
// left line, 30' from the right, 25' from the front and 45' from the rear.
pub const plain_property = Property {
  lot_width: 960,
  lot_depth: 1200,
  house: House {
    from_left: 120,
    from_front: 300,
    width: 480,
    depth: 360,
    stories: 1,
    wall_height: 120,
    roof: :side_gable,
    pitch: 6,
    overhang: 12,
    windows: [],
  },
  structures: [],
}

// It's 16' wide and 12' deep, 4' from the left end of the rear wall as seen from the yard. That's
// 30' from the left line, 34' from the right and 33' from the rear. Its ridge is 14' up.
pub const plain_wing = Wing {
  side: :rear,
  offset: 48,
  width: 192,
  depth: 144,
  stories: 1,
  story_height: 120,
  roof: :gable,
  pitch: 6,
  overhang: 18,
  windows: WingWindows { style: :standard, left: 1, outer: 2, right: 0 },
}

// The owner's worked cases start from this house. It's the plain one with 9' walls, so its ridge is
// 16' 6" up, on a lot that's 60' by 100'. It's 10' from each side line and 50' from the rear.
pub const ranch = Property {
  ..plain_property,
  lot_width: 720,
  house: House { ..plain_property.house, from_front: 240, wall_height: 108 },
}

// It's 20' square, in the middle of the rear wall.
pub const ranch_wing = Wing {
  ..plain_wing,
  offset: 120,
  width: 240,
  depth: 240,
  story_height: 108,
  overhang: 12,
}

// It's at the right corner.
pub const corner_wing = Wing { ..ranch_wing, offset: 0 }

// The ranch wing's left wall is 5' inside it.
pub const garage = Structure {
  name: "Garage",
  from_left: 60,
  from_front: 660,
  width: 240,
  depth: 240,
  wall_height: 96,
  overhang: 0,
}

// It's in the rear left corner, clear of everything else.
pub const garden_shed = Structure {
  name: "Shed",
  from_left: 24,
  from_front: 1020,
  width: 120,
  depth: 144,
  wall_height: 84,
  overhang: 12,
}

pub fn to_remove(structure: Structure) -> Structure {
  Structure { ..structure, is_to_be_removed: true }
}

// The notes are written out here, and not taken from the code, so that a slip in one is seen.
pub const rain_note = "The new roof doesn't meet the old slope, so rain will collect behind it."

pub const above_note =
  "The new roof doesn't meet the old slope, so its end stands above the old roof."

pub const garage_note = "The addition runs into Garage."
pub const same_notes = "Same notes as above."

// A lot of any size with a house on it, often near a line, and a wing that may cross one.
pub fn drawn_site(seed: Int) -> (Property, Wing) {
  var rng = random.new(seed)
  (lot_width, lot_depth) = (drawn(edit rng, limits.lot_sizes), drawn(edit rng, limits.lot_sizes))
  (width, depth) = (drawn(edit rng, limits.house_sizes), drawn(edit rng, limits.house_sizes))
  house = House {
    ..ranch.house,
    width,
    depth,
    from_left: drawn_place(edit rng, lot_width - width),
    from_front: drawn_place(edit rng, lot_depth - depth),
  }

  wing = Wing {
    ..ranch_wing,
    side: Side.all[rng.below(4)],
    offset: drawn(edit rng, Limits { least: 0, most: limits.house_sizes.most }),
    width: drawn(edit rng, limits.wing_widths),
    depth: drawn(edit rng, limits.wing_depths),
  }

  (Property { ..ranch, lot_width, lot_depth, house }, wing.fitted_to(house))
}

// This leans toward the least.
fn drawn(edit rng: random.Rng, range: Limits) -> Int {
  rng.between(range.least, rng.between(range.least, range.most))
}

// A house that's too large for its lot runs past the far line.
fn drawn_place(edit rng: random.Rng, room: Int) -> Int {
  if room < 0 { return 0 }
  gap = drawn(edit rng, Limits { least: 0, most: room })
  if rng.chance(0.5) { gap } else { room - gap }
}
