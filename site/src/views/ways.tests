import test_tabs { BrowserTab, css }

import ../rules/fixtures {
  corner_wing, garage, garden_shed, rain_note, ranch, ranch_wing, same_notes, to_remove,
}
import ../rules/guideline { Guideline }
import ../rules/property { House, Structure, WallWindow }
import ../rules/wing { Wing }
import ../steps { enter, findings, headline, on_both, open_ranch }

with test_tabs

const setback = Guideline { kind: :setback, side: :right, limit: 114 }
const slide = `Slide it 6" toward the left line.`
const shorten = `Shorten the overhang to 6".`
const try_another = "Try another side, position or roof."

// Each way is followed by its notes.
fn shown(tab: BrowserTab) -> List<Text> { on_both(tab, ".ways p") }

fn use(tab: BrowserTab, way: Str) { tab.click("Use this way: {way}") }

test "the ways are above the smaller size, and using one is one step for Undo" {
  set_time_limit(120s)
  tab = open_ranch([setback], wing: corner_wing)
  expect shown(tab) == [slide, shorten]
  expect on_both(tab, ":is(.ways, .suggestion) h3")
    == ["Ways to keep its full size", "Nearest smaller size that complies"]
  expect tab.texts(css(".suggestion .size")) == [`19' 6" wide × 20' deep, 1 story`]

  (way, offset, overhang) = each((slide, `6"`, "1'"), (shorten, "0'", `6"`))
  use(tab, way)
  expect findings(tab) == [`Right setback, Met: 9' 6" from the line`]
  expect tab.value("From the right corner") == offset and tab.value("Overhang") == overhang
  expect tab.value("Width along the house") == "20'" and tab.count(css(".ways")) == 0
  tab.press("ctrl+z")
  expect shown(tab) == [slide, shorten] and tab.is_disabled("Undo")
}

test "the submission has no buttons" {
  tab = open_ranch([setback], wing: corner_wing)
  expect tab.count(css(".ways button")) == 2
  tab.click("Submission")
  expect tab.count(css(".ways li")) == 2 and tab.count(css(".ways button")) == 0
}

test "the note about rain is written once, and with no note nothing is the same" {
  tab = open_ranch([setback], wing: Wing { ..corner_wing, stories: 2 })
  expect shown(tab) == [slide, same_notes, shorten, same_notes]
  expect on_both(tab, ".note") == [rain_note, same_notes, same_notes, same_notes]
  tab.click("1 story")
  expect on_both(tab, ":is(.way p, .note)") == [slide, shorten]
}

test "each way carries the notes that are true of it" {
  // The wing is 6" inside this garage.
  tab = open_ranch([setback], wing: corner_wing, structures: [
    Structure { ..garage, from_left: 594, width: 120 },
  ])
  expect shown(tab) == [slide, shorten, same_notes]
  tab.click("2 stories")
  expect shown(tab) == [slide, rain_note, shorten, same_notes]
}

test "a structure that's to be removed isn't among the notes that are repeated or compared" {
  removal = "Shed is to be removed."
  tab = open_ranch([setback], wing: corner_wing, structures: [to_remove(garden_shed)])
  expect on_both(tab, ".note") == [removal]
  tab.click("2 stories")
  expect on_both(tab, ".note") == [rain_note, removal, same_notes, same_notes, same_notes]
}

test "the ways follow a limit, and have no heading when there are none" {
  set_time_limit(120s)
  tab = open_ranch([Guideline { kind: :height, limit: 158 }])
  expect shown(tab) == ["Use a gable roof of 5 in 12.", `Lower each story to 8' 2".`]
  tab.click("Guidelines")
  tab.click("Edit Height")
  enter(tab, "Greatest height", `12' 11"`)
  expect tab.texts(css(".way p")) == ["Use a gable roof of 4 in 12."]
  enter(tab, "Greatest height", "10")
  expect tab.is_visible(try_another) and on_both(tab, ".ways") == []
}

test "with a way and no smaller size, the page doesn't say to try something else" {
  window = WallWindow { side: :rear, offset: 222, sill: 30, width: 36, height: 48 }
  tab = open_ranch(
    [Guideline { kind: :windows, counts_overhang: false }],
    house: House { ..ranch.house, windows: [window] },
    wing: Wing { ..ranch_wing, offset: 180, width: 120 },
  )

  expect shown(tab) == [`Slide it 6' 6" toward the right line.`]
  expect on_both(tab, ".suggestion :is(h3, p)") == [
    "No smaller size was found that complies",
    "Even the smallest wing in the middle of this one would break:",
  ]
}

test "a slide and a roof are used together, and undone together" {
  to_walls = Guideline { ..setback, limit: 180, counts_overhang: false }
  tab = open_ranch([to_walls, Guideline { kind: :height, limit: 150 }], wing: corner_wing)
  use(tab, "Slide it 5' toward the left line, and use a gable roof of 4 in 12.")
  expect headline(tab) == "Meets every measured guideline"
  expect tab.value("From the right corner") == "5'" and tab.value("Pitch") == "4"
  tab.click("Undo")
  expect tab.value("From the right corner") == "0'" and tab.value("Pitch") == "6"
}

test "four ways, each with a note, leave the broken guideline in sight on a laptop" {
  plane = Guideline { kind: :daylight, side: :right, limit: 106 }
  tab = open_ranch([plane], wing: Wing { ..corner_wing, stories: 2, overhang: 24 })
  tab.resize(1366, 768)
  expect tab.count(css(".ways .note")) == 4 and tab.is_visible("Use this size")
  outcome = tab.bounding_box(css(".finding .outcome"))
  expect outcome.y + outcome.height <= 768.0
}
