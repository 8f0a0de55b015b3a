import ../rules/building { Spot, parts_per_inch }
import ../rules/fixtures { plain_property }
import ../rules/property { House, HouseRoof }
import ./space { area }

fn shell(roof: HouseRoof) -> List<Face> {
  faces_of(House { ..plain_property.house, roof }.building(), :old_wall, :old_roof)
}

test "a roof's slopes exactly cover its outline" {
  slopes = shell(each(HouseRoof.all)).filter(face => face.paint == :old_roof)
  expect slopes.sum(face => area(face.polygon) * face.plane.normal.z).is_near(504.0 * 384.0, 1e-6)
}

test "each shape has its own number of slopes" {
  expect HouseRoof.all.map(roof => shell(roof).count(face => face.paint == :old_roof))
    == [2, 2, 4, 1]
}

test "the roof that's drawn is the roof that's measured" {
  house = House { ..plain_property.house, roof: each(HouseRoof.all) }
  for face in shell(house.roof).filter(it => it.paint == :old_roof) {
    for corner in face.polygon {
      spot = Spot {
        x: (corner.x * 2.0).round().to_int_clamped(),
        y: (corner.y * 2.0).round().to_int_clamped(),
      }

      expect (corner.z * F64(parts_per_inch)).round() == F64(house.building().height_at(spot))
    }
  }
}
