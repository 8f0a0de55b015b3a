import test_tabs { BrowserTab, css, open_tab, role }

import ../rules/fixtures { ranch_wing }
import ../rules/wing { Wing }
import ../steps { enter, findings, open_ranch }

with test_tabs

fn open_guidelines() -> BrowserTab {
  tab = open_tab("/")
  tab.click("Guidelines")
  tab
}

fn add_guideline(tab: BrowserTab, kind: Str) {
  tab.click("Add a guideline")
  tab.click(role(:menuitem, kind))
}

test "overhangs are measured only where a guideline says so" {
  tab = open_guidelines()
  for title in ["Rear setback", "Left daylight plane", "Lot coverage"] {
    tab.click("Edit {title}")
    tab.click("Roof overhangs count")
  }

  expect findings(tab)[..2] == [
    "Rear setback, Broken: 23' from the line, 2' too near",
    "Left daylight plane, Broken: 2' through the plane",
  ]

  // The house is 1,008 sq ft, the wing 400 and the shed 80, and 130 of the deck is outside the
  // wing.
  expect findings(tab).has("Lot coverage, Met: 1,618 sq ft, 29.4% of the lot")
  expect findings(tab).has(`Right daylight plane, Met: 19' 6" under the plane`)
}

test "a new guideline is unchecked until it has a limit, and again if that's erased" {
  tab = open_guidelines()
  add_guideline(tab, "Privacy")
  expect findings(tab).has("Left privacy, Unchecked: Needs a limit")
  enter(tab, "Least distance", "10")
  expect findings(tab).has("Left privacy, Broken: Upstairs windows 8' from the line")
  expect tab.texts(css(".stage .legend li")).has("Overlooks a neighbor")
  tab.click(role(:button, "Right"))
  expect findings(tab).has("Right privacy, Met: Upstairs windows 30' from the line")
  enter(tab, "Least distance", "")
  expect findings(tab).has("Right privacy, Unchecked: Needs a limit")
}

test "a daylight plane's angle and start can be changed" {
  tab = open_guidelines()
  tab.click("Edit Left daylight plane")
  enter(tab, "Starting height", "16")
  enter(tab, "Angle from level", "60")
  enter(tab, "Start inside the line", "6")

  // The eave is 17' up and 6" past the start, where the plane has climbed 10.4".
  expect findings(tab).has(`Left daylight plane, Broken: 2" through the plane`)
}

test "every kind is listed once when it's added, even beside its twin" {
  set_time_limit(120s)
  tab = open_guidelines()
  for kind in Kind.all { add_guideline(tab, kind.label) }

  expect findings(tab).size == 21
  expect tab.texts(css(".verdict p")) == ["6 met, 4 broken, 11 unchecked"]
}

test "a guideline that no size can meet is named, and nothing is offered" {
  tab = open_guidelines()
  add_guideline(tab, "Ridge below the house")
  enter(tab, "Least drop", "20")
  expect tab.texts(css(".suggestion h3, .suggestion li"))
    == ["No smaller size was found that complies", "Ridge below the house"]
  expect not tab.is_visible("Use this size")
}

test "with no guidelines, the page doesn't call the addition a pass" {
  tab = open_guidelines()
  expect tab.count(css(".editor .alert")) == 1
  for _ in 0..10 {
    tab.click(css(".folding-row:first-child > button"))
    tab.click("Remove")
  }

  expect tab.texts(css(".verdict > *"))
    == ["No guideline was measured", "0 met, 0 broken, 0 unchecked"]
  expect tab.count(css(".editor .alert")) == 0
  expect tab.count(css("[data-paint=covered]")) == 2
}

const share = "Greatest share of the lot"

test "a share is judged and printed to the tenth that was entered, and is never rounded" {
  // The house and the wing are 1,600 sq ft, which is 26.67% of the lot.
  kind = each(Kind.coverage, :floor_area)
  tab = open_ranch([Guideline { kind, counts_overhang: false }])
  tab.click("Guidelines")
  tab.click("Edit {kind.label}")
  expect tab.attribute(share, "inputmode") == "decimal"
  enter(tab, share, "27.0")
  expect tab.value(share) == "27" and tab.has_text(css(".requirement"), "t most 27% of the lot")
  enter(tab, share, "26.7")
  expect findings(tab) == ["{kind.label}, Met: 1,600 sq ft, 26.7% of the lot"]
  enter(tab, share, "26.6")
  enter(tab, share, "26.65")
  most = if kind == :coverage { 100 } else { 500 }
  expect tab.has_text(
    css(".toast"),
    "“26.65” wasn't used. Enter a number with at most one decimal place, from 0 to {most}.",
  )
  expect tab.value(share) == "26.6"
  tab.reload()
  expect findings(tab) == ["{kind.label}, Broken: 1,600 sq ft, 26.7% of the lot"]
  tab.click("Submission")
  expect tab.has_text(css(".checklist"), "t most 26.6% of the lot")
}

test "a tenth of a degree decides a daylight plane, and its color" {
  // The 18' wall is 5' past the start, where the plane is 215.8" up at 63.4° and 216.3" at 63.5°.
  plane = Guideline { kind: :daylight, side: :left, limit: 96, inset: 60, counts_overhang: false }
  tab = open_ranch([plane], wing: Wing { ..ranch_wing, stories: 2, offset: 240 })
  tab.click("Guidelines")
  tab.click("Edit Left daylight plane")
  enter(tab, "Angle from level", "63.5")
  expect findings(tab) == ["Left daylight plane, Met: Just touches the plane"]
  expect tab.count(css("[data-paint=too_shady]")) == 0
  enter(tab, "Angle from level", "63.4")
  expect findings(tab) == [`Left daylight plane, Broken: 1" through the plane`]
  expect tab.count(css("[data-paint=too_shady]")) > 0
  tab.click("Submission")
  expect tab.has_text(css(".checklist"), "Under a 63.4° plane from 8'")
}
