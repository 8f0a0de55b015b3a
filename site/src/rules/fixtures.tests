// Round numbers that several tests work their answers out from.
import ./property { House, Property }
import ./wing { Wing, WingWindows }

// The house is 40' wide and 30' deep, with its ridge along the street, 17' 6" up. It's 10' from the
// left line, 30' from the right, 25' from the front and 45' from the rear.
pub const plain_property = Property {
  lot_width: 960,
  lot_depth: 1200,
  house: House {
    from_left: 120,
    from_front: 300,
    width: 480,
    depth: 360,
    stories: 1,
    wall_height: 120,
    roof: :side_gable,
    pitch: 6,
    overhang: 12,
    windows: [],
  },
  structures: [],
}

// It's 16' wide and 12' deep, 4' from the left end of the rear wall as seen from the yard. That's
// 30' from the left line, 34' from the right and 33' from the rear. Its ridge is 14' up.
pub const plain_wing = Wing {
  side: :rear,
  offset: 48,
  width: 192,
  depth: 144,
  stories: 1,
  story_height: 120,
  roof: :gable,
  pitch: 6,
  overhang: 18,
  windows: WingWindows { style: :standard, left: 1, outer: 2, right: 0 },
}
