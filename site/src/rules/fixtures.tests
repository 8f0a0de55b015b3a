// Round numbers that several tests work their answers out from.
import ./property { House, Property }

// The house is 40' wide and 30' deep, with its ridge along the street, 17' 6" up. It's 10' from the
// left line, 30' from the right, 25' from the front and 45' from the rear.
pub const plain_property = Property {
  lot_width: 960,
  lot_depth: 1200,
  house: House {
    from_left: 120,
    from_front: 300,
    width: 480,
    depth: 360,
    stories: 1,
    wall_height: 120,
    roof: :side_gable,
    pitch: 6,
    overhang: 12,
    windows: [],
  },
  structures: [],
}
