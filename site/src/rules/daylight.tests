import ./building { Pitch, Slopes }

const lot = Rect { left: 0, front: 0, right: 720, rear: 1200 }
const left_plane = DaylightPlane { side: :left, start_height: 120, inset: 0, angle: 45 * degree }

// It's 20 feet square and 6 feet from the left line, with 18-foot walls and a 2-foot overhang.
fn barn(pitch: Pitch, sloping: [Side]) -> Building {
  walls = Rect { left: 72, front: 480, right: 312, rear: 720 }
  slopes = Slopes.where_true(side => sloping.has(side))
  Building { walls, eaves: walls.grown(24), wall_height: 216, pitch, slopes }
}

fn intrusions(plane: DaylightPlane, building: Building) -> List<Int> {
  [building.walls, building.eaves].map(area => plane.intrusion(lot, building, area))
}

test "an overhang is nearer the line than its wall, but lower" {
  // The plane is 16' high at the wall, and 14' at the eave, which has dropped to 17'.
  expect intrusions(left_plane, barn(6, [:left, :right])) == [24, 36]
}

test "a roof that's steeper than the plane is worst at its ridge" {
  // The ridge is 33' high and 16' from the line, where the plane is 26' high.
  expect intrusions(left_plane, barn(18, [:left, :right])) == [84, 84]
}

test "a gable end brings the whole ridge to the line, and a hip doesn't" {
  expect intrusions(left_plane, barn(6, [:front, :rear])) == [84, 108]
  expect intrusions(left_plane, barn(6, Side.all)) == [24, 36]
}

test "a plane may start inside the lot, and at another angle" {
  // At 60 degrees the plane climbs 41.57" in the 2' between its start and the wall.
  plane = DaylightPlane { ..left_plane, inset: 48, angle: 60 * degree }
  expect intrusions(plane, barn(0, [])) == [55, 96]
}

test "a roof that just touches the plane is under it" {
  expect intrusions(DaylightPlane { ..left_plane, start_height: 144 }, barn(0, [])) == [0, 24]
}

test "the slopes are the tangents of their angles" {
  expect [300, 450, 600, 634, 800].map(angle => Int(rises[angle]))
    == [6928, 12000, 20785, 23963, 68055]
}

test "a ridge on a half inch is measured there" {
  walls = Rect { left: 0, front: 0, right: 101, rear: 200 }
  building = Building { ..barn(12, [:left, :right]), walls, eaves: walls }
  expect building.height_at(building.peak(walls)) == (216 * 2 + 101) * 12
  expect building.height() == 267
}
