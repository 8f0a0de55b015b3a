import test_tabs { BrowserTab, css, role }

import ../rules/fixtures { above_note, garage, garage_note, rain_note, ranch_wing, same_notes }
import ../rules/guideline { Guideline }
import ../steps { depth_field, enter, findings, on_both, open_ranch, verdict_notes }

with test_tabs

const shed = Wing { ..ranch_wing, roof: :shed, pitch: 3 }

test "a roof that doesn't meet the old slope has a note, which changes no verdict" {
  set_time_limit(120s)
  tab = open_ranch([Guideline { kind: :height, limit: 360 }])
  expect verdict_notes(tab) == []
  enter(tab, "Pitch", "12")
  expect verdict_notes(tab) == [above_note]
  enter(tab, "Pitch", "6")
  tab.click("2 stories")
  expect verdict_notes(tab) == [rain_note]
  expect tab.texts(css(".verdict > *"))
    == ["Meets every measured guideline", "1 met, 0 broken, 0 unchecked"]
  expect tab.count(css(".suggestion")) == 0
  enter(tab, depth_field, "8")
  tab.click(role(:button, "Left"))
  expect verdict_notes(tab) == []
}

test "an inch of depth takes a shed off the old slope" {
  tab = open_ranch([Guideline { kind: :height, limit: 360 }], wing: Wing { ..shed, depth: 180 })
  expect findings(tab) == [`Height, Met: 16' 6" tall`] and verdict_notes(tab) == []
  enter(tab, depth_field, `15' 1"`)
  expect findings(tab) == [`Height, Met: 12' 10" tall`] and verdict_notes(tab) == [rain_note]
}

test "a suggested size carries the note that's true of it" {
  (limit, size, its_notes) =
    each<(Int, Text, List<Text>)>((384, "18'", [same_notes]), (420, "15'", []))
  setback = Guideline { kind: :setback, side: :rear, limit, counts_overhang: false }
  tab = open_ranch([setback], wing: shed)
  expect verdict_notes(tab) == [rain_note]
  expect tab.texts(css(".suggestion .size")) == ["20' wide × {size} deep, 1 story"]
  expect on_both(tab, ".suggestion .note") == its_notes
  tab.click("Use this size")
  expect verdict_notes(tab) == if its_notes.is_empty() { [] } else { [rain_note] }
}

test "a wing that runs into a garage has a note, which changes no verdict" {
  coverage = Guideline { kind: :coverage, limit: 350, counts_overhang: false }
  tab = open_ranch([coverage], structures: [garage])
  expect verdict_notes(tab) == [garage_note]
  expect findings(tab) == ["Lot coverage, Met: 1,925 sq ft, 32.1% of the lot"]
  expect tab.texts(css(".verdict > *"))
    == ["Meets every measured guideline", "1 met, 0 broken, 0 unchecked"]
  enter(tab, "From the right corner", "0")
  expect verdict_notes(tab) == []
}

test "a suggested size has the note about a structure only if it still runs into it" {
  (limit, size, its_notes) =
    each<(Int, Text, List<Text>)>((539, `5' 1"`, [same_notes]), (540, "5'", []))
  setback = Guideline { kind: :setback, side: :rear, limit, counts_overhang: false }
  tab = open_ranch([setback], structures: [garage])
  expect verdict_notes(tab) == [garage_note]
  expect tab.texts(css(".suggestion .size")) == ["20' wide × {size} deep, 1 story"]
  expect on_both(tab, ".suggestion .note") == its_notes
}
