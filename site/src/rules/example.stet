// The made-up project that the page opens with. Its wing breaks three guidelines, each in its own
// way.
import ./ground { Side }
import ./guideline { Guideline }
import ./length { foot }
import ./limits { percent }
import ./project { Project }
import ./property { House, Property, Structure, WallWindow }
import ./wing { Wing, WingWindows }

pub const example = Project { property: home, wing: rear_wing, guidelines }

// A new project has a house to change, but no windows or limits that could be left in by mistake.
pub const blank = Project {
  property: Property { ..home, house: House { ..home.house, windows: [] }, structures: [] },
  wing: Wing { ..rear_wing, offset: 10 * foot, width: 16 * foot, depth: 12 * foot, stories: 1 },
  guidelines: guidelines
    .filter(it => it.kind != :judged)
    .map(it => Guideline { kind: it.kind, side: it.side }),
}

const home = Property {
  lot_width: 58 * foot,
  lot_depth: 95 * foot,
  house: House {
    from_left: 7 * foot,
    from_front: 24 * foot,
    width: 36 * foot,
    depth: 28 * foot,
    stories: 2,
    wall_height: 18 * foot,
    roof: :side_gable,
    pitch: 8,
    overhang: 18,
    windows: stacked_windows([
      (:front, 54), (:front, 330), (:rear, 42), (:rear, 150), (:left, 144), (:right, 144),
    ]),
  },
  structures: [
    Structure {
      name: "Deck",
      from_left: 21 * foot,
      from_front: 52 * foot,
      width: 20 * foot,
      depth: 10 * foot,
      wall_height: foot,
      overhang: 0,
    },
    Structure {
      name: "Shed",
      from_left: 46 * foot,
      from_front: 81 * foot,
      width: 8 * foot,
      depth: 10 * foot,
      wall_height: 7 * foot,
      overhang: 6,
    },
  ],
}

// Each place gets a window downstairs, and another above it.
fn stacked_windows(places: [(Side, Int)]) -> List<WallWindow> {
  places.flat_map(((side, offset)) => [32, 136].map(sill => WallWindow {
    side,
    offset,
    sill,
    width: 48,
    height: 48,
  }))
}

const rear_wing = Wing {
  side: :rear,
  offset: 15 * foot,
  width: 20 * foot,
  depth: 20 * foot,
  stories: 2,
  story_height: 9 * foot,
  roof: :gable,
  pitch: 8,
  overhang: 18,
  windows: WingWindows { style: :standard, left: 2, outer: 3, right: 2 },
}

const guidelines: List<Guideline> = [
  Guideline { kind: :setback, side: :front, limit: 20 * foot, counts_overhang: false },
  Guideline { kind: :setback, side: :rear, limit: 25 * foot },
  Guideline { kind: :setback, side: :left, limit: 6 * foot, counts_overhang: false },
  Guideline { kind: :setback, side: :right, limit: 6 * foot, counts_overhang: false },
  Guideline { kind: :daylight, side: :left, limit: 8 * foot },
  Guideline { kind: :daylight, side: :right, limit: 8 * foot },
  Guideline { kind: :height, limit: 28 * foot },
  Guideline { kind: :coverage, limit: 35 * percent },
  Guideline { kind: :windows },
  Guideline { kind: :judged, note: "Siding and trim match the existing house." },
]
