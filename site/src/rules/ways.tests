import ./fixtures { corner_wing, garage, garden_shed, ranch, ranch_wing, to_remove }
import ./ground { Side }
import ./guideline { Guideline }
import ./limits { Overhang, RoofPitch, Stories, StoryHeight }
import ./notes { notes_on }
import ./property { House, Property, Structure, WallWindow }
import ./wording { way_text }

const slide_five_feet = "Slide it 5' toward the left line."

fn offered(
  guidelines: List<Guideline>,
  wing: Wing = ranch_wing,
  windows: List<WallWindow> = [],
  structures: List<Structure> = [],
) -> List<Text> {
  property = Property { ..ranch, house: House { ..ranch.house, windows }, structures }
  ways_for(Proposal { property, wing, guidelines }).map(way => way_text(wing, way))
}

fn to_walls(limit: Int, side: Side = :right) -> Guideline {
  Guideline { kind: :setback, side, limit, counts_overhang: false }
}

fn height(limit: Int) -> Guideline { Guideline { kind: :height, limit } }
fn pitch_within(limit: Int) -> Guideline { Guideline { kind: :pitch, limit } }

fn rear_window(offset: Int) -> WallWindow {
  WallWindow { side: :rear, offset, sill: 30, width: 36, height: 48 }
}

test "a wing that complies is offered no way" {
  expect offered([height(168), Guideline { kind: :judged }]) == []
}

test "an eave that's too near the line is slid away or shortened" {
  setback = Guideline { kind: :setback, side: :right, limit: 114 }
  expect offered([setback], wing: Wing { ..corner_wing, stories: each(1, 2) })
    == [`Slide it 6" toward the left line.`, `Shorten the overhang to 6".`]
  expect offered([Guideline { ..setback, limit: 115 }], wing: corner_wing)
    == [`Slide it 7" toward the left line.`]
}

test "a wing that's too tall gets a lower pitch or lower walls, down to 3 in 12 and 8'" {
  expect offered([height(158)]) == ["Use a gable roof of 5 in 12.", `Lower each story to 8' 2".`]
  expect offered([height(156)]) == ["Use a gable roof of 4 in 12.", "Lower each story to 8'."]
  expect offered([height(155)]) == ["Use a gable roof of 4 in 12."]
  expect offered([height(138)]) == ["Use a gable roof of 3 in 12."]
  expect offered([height(each(137, 120))]) == []
}

test "a hip of the same pitch comes before a lower gable" {
  plane = Guideline { kind: :daylight, side: :rear, limit: 96, inset: 324, counts_overhang: false }
  expect offered([plane]) == ["Use a hip roof of 6 in 12."]

  // Its own pitch may be kept even if it's over 12.
  expect offered([plane], wing: Wing { ..ranch_wing, offset: 0, width: 96, depth: 228, pitch: 13 })
    == ["Use a hip roof of 13 in 12."]
}

test "at the same pitch its own shape comes first, and then a gable" {
  narrow = Wing { ..ranch_wing, width: 120, depth: 36, pitch: 8 }
  expect offered([pitch_within(1)], wing: Wing { ..narrow, roof: :hip })
    == ["Use a hip roof of 7 in 12."]
  expect offered([pitch_within(1)], wing: Wing { ..narrow, roof: :shed })
    == ["Use a shed roof of 7 in 12."]

  // A shed of 5 in 12 is still 17' 4" tall.
  expect offered([height(168)], wing: Wing { ..ranch_wing, roof: :shed })
    == ["Use a gable roof of 6 in 12."]
}

test "a slide that would do either way goes toward the corner that it's measured from" {
  rule = Guideline { kind: :windows, counts_overhang: false }
  wing = Wing { ..ranch_wing, offset: 180, width: 120 }
  expect offered([rule], wing: wing, windows: [rear_window(222)])
    == [`Slide it 6' 6" toward the right line.`]
  expect offered([rule], wing: wing, windows: [rear_window(221)])
    == [`Slide it 6' 5" toward the left line.`]
}

test "a slide goes as far as the corner, and no further" {
  expect offered([to_walls(360)]) == ["Slide it 10' toward the left line."]
  expect offered([to_walls(360, side: :left)]) == ["Slide it 10' toward the right line."]
  expect offered([to_walls(361, side: each(Side.left, :right))]) == []
}

test "a slide names the line that it goes toward, on each wall" {
  (side, line, limit, toward) = each<(Side, Side, Int, Text)>(
    (:front, :left, 132, "right"),
    (:rear, :right, 132, "left"),
    (:left, :rear, 612, "front"),
    (:right, :front, 252, "rear"),
  )

  expect offered([to_walls(limit, side: line)], wing: Wing { ..corner_wing, side, depth: 96 })
    == ["Slide it 1' toward the {toward} line."]
}

test "an overhang is brought back onto the lot, with no guideline at all" {
  expect offered([], wing: Wing { ..corner_wing, side: :left, depth: 112 })
    == [`Shorten the overhang to 8".`]
}

test "no way runs into a structure that the wing is clear of, unless that's a low deck" {
  expect offered([to_walls(180)], wing: corner_wing, structures: [garage]) == [slide_five_feet]
  expect offered([to_walls(181)], wing: corner_wing, structures: [garage]) == []
  deck = Structure { ..garage, wall_height: 36 }
  expect offered([to_walls(181)], wing: corner_wing, structures: [deck])
    == [`Slide it 5' 1" toward the left line.`]
}

test "a way may stay in one structure, but not trade it for another of the same name" {
  near = Structure { ..garage, from_left: 540 }
  expect offered([to_walls(168)], wing: corner_wing, structures: [near, garage])
    == ["Slide it 4' toward the left line."]
  expect offered([to_walls(181)], wing: corner_wing, structures: [near, garage]) == []
}

test "the ways go by the coverage that's left once a structure is removed" {
  // The limit is 1,770 sq ft. With a 9" overhang the two roofs cover 1,768.6, and the shed is 168.
  coverage = Guideline { kind: :coverage, limit: 295 }
  expect offered([coverage], structures: [garden_shed]) == []
  expect offered([coverage], structures: [to_remove(garden_shed)])
    == [`Shorten the overhang to 9".`]
}

test "a slide and a roof are offered together when neither would do alone" {
  expect offered([to_walls(180), height(150)], wing: corner_wing)
    == ["Slide it 5' toward the left line, and use a gable roof of 4 in 12."]
}

test "no way covers a window that the wing leaves clear, though no guideline protects it" {
  // Clearing another window doesn't make up for it.
  windows = each<List<WallWindow>>([rear_window(300)], [rear_window(0), rear_window(300)])
  expect offered([to_walls(180)], wing: corner_wing, windows: windows) == [slide_five_feet]
  expect offered([to_walls(181)], wing: corner_wing, windows: windows) == []
}

test "an overhang that would cut across a window covers it" {
  upstairs = WallWindow { ..rear_window(300), sill: 72 }
  expect offered([to_walls(168)], wing: corner_wing, windows: [upstairs])
    == ["Slide it 4' toward the left line."]
  expect offered([to_walls(169)], wing: corner_wing, windows: [upstairs]) == []
}

test "no way brings a roof note that the wing doesn't have" {
  shallow = Wing { ..ranch_wing, pitch: 4 }
  expect offered([pitch_within(0)], wing: Wing { ..shallow, offset: 60, width: 360 })
    == ["Use a gable roof of 6 in 12."]
  expect offered([pitch_within(0)], wing: Wing { ..shallow, offset: 48, width: 384 }) == []
}

test "a flat roof's pitch is 0, whatever it was before it was made flat" {
  flat = Wing { ..ranch_wing, roof: :flat, pitch: each(2, 6, 9) }
  expect offered([pitch_within(0)], wing: flat) == ["Use a gable roof of 6 in 12."]
  expect offered([pitch_within(4)], wing: flat) == ["Use a gable roof of 3 in 12."]
}

// Returns how many ways there were.
fn try_each_way(proposal: Proposal) -> Int {
  (ways, notes) = (ways_for(proposal), notes_on(proposal.property, proposal.wing))
  for way in ways {
    expect ways_for(Proposal { ..proposal, wing: way.wing }) == []
    expect notes_on(proposal.property, way.wing).all(note => notes.has(note))
  }

  ways.size
}

test "any project can be searched for ways" (
  property: Property,
  wing: Wing,
  rules: [Guideline; 2],
) {
  set_time_limit(120s)
  fitted = wing.fitted_to(property.house)
  expect try_each_way(Proposal { property, wing: fitted, guidelines: rules }) <= 4
}

test "once a way is used there are no more, and no note is new" (
  roof: WingRoof,
  pitch: RoofPitch,
  stories: Stories,
  story_height: StoryHeight,
  overhang: Overhang,
) {
  // It's an inch too near the line, and an inch from the garage, so a slide always does.
  wing = Wing { ..corner_wing, roof, pitch, stories, story_height, overhang }
  property = Property { ..ranch, structures: [Structure { ..garage, from_left: 119 }] }
  setback = Guideline { kind: :setback, side: :right, limit: 121 - overhang }
  expect try_each_way(Proposal { property, wing, guidelines: [setback] })
    == if overhang > 6 { 2 } else { 1 }
}
