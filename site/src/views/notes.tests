import test_tabs { BrowserTab, css, role }

import ../rules/fixtures { garage, ranch_wing }
import ../rules/guideline { Guideline }
import ../steps { enter, findings, on_both, open_ranch }

with test_tabs

const rain = "The new roof doesn't meet the old slope, so rain will collect behind it."
const above = "The new roof doesn't meet the old slope, so its end stands above the old roof."
const same = "Same notes as above."
const depth = "Depth out from the house"
const shed = Wing { ..ranch_wing, roof: :shed, pitch: 3 }

fn notes(tab: BrowserTab) -> List<Text> { on_both(tab, ".verdict ~ .note") }

test "a roof that doesn't meet the old slope has a note, which changes no verdict" {
  set_time_limit(120s)
  tab = open_ranch([Guideline { kind: :height, limit: 360 }])
  expect notes(tab) == []
  enter(tab, "Pitch", "12")
  expect notes(tab) == [above]
  enter(tab, "Pitch", "6")
  tab.click("2 stories")
  expect notes(tab) == [rain]
  expect tab.texts(css(".verdict > *"))
    == ["Meets every measured guideline", "1 met, 0 broken, 0 unchecked"]
  expect tab.count(css(".suggestion")) == 0
  enter(tab, depth, "8")
  tab.click(role(:button, "Left"))
  expect notes(tab) == []
}

test "an inch of depth takes a shed off the old slope" {
  tab = open_ranch([Guideline { kind: :height, limit: 360 }], wing: Wing { ..shed, depth: 180 })
  expect findings(tab) == [`Height, Met: 16' 6" tall`] and notes(tab) == []
  enter(tab, depth, `15' 1"`)
  expect findings(tab) == [`Height, Met: 12' 10" tall`] and notes(tab) == [rain]
}

test "a suggested size carries the note that's true of it" {
  (limit, size, its_notes) = each<(Int, Text, List<Text>)>((384, "18'", [same]), (420, "15'", []))
  setback = Guideline { kind: :setback, side: :rear, limit, counts_overhang: false }
  tab = open_ranch([setback], wing: shed)
  expect notes(tab) == [rain]
  expect tab.texts(css(".suggestion .size")) == ["20' wide × {size} deep, 1 story"]
  expect on_both(tab, ".suggestion .note") == its_notes
  tab.click("Use this size")
  expect notes(tab) == if its_notes.is_empty() { [] } else { [rain] }
}

const into_garage = "The addition runs into Garage."

test "a wing that runs into a garage has a note, which changes no verdict" {
  coverage = Guideline { kind: :coverage, limit: 350, counts_overhang: false }
  tab = open_ranch([coverage], structures: [garage])
  expect notes(tab) == [into_garage]
  expect findings(tab) == ["Lot coverage, Met: 1,925 sq ft, 32.1% of the lot"]
  expect tab.texts(css(".verdict > *"))
    == ["Meets every measured guideline", "1 met, 0 broken, 0 unchecked"]
  enter(tab, "From the right corner", "0")
  expect notes(tab) == []
}

test "a suggested size has the note about a structure only if it still runs into it" {
  (limit, size, its_notes) = each<(Int, Text, List<Text>)>((539, `5' 1"`, [same]), (540, "5'", []))
  setback = Guideline { kind: :setback, side: :rear, limit, counts_overhang: false }
  tab = open_ranch([setback], structures: [garage])
  expect notes(tab) == [into_garage]
  expect tab.texts(css(".suggestion .size")) == ["20' wide × {size} deep, 1 story"]
  expect on_both(tab, ".suggestion .note") == its_notes
}
