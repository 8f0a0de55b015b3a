import test_tabs { BrowserTab, css, open_tab, role }

import ../steps { enter, findings }

with test_tabs

fn open_guidelines() -> BrowserTab {
  tab = open_tab("/")
  tab.click("Guidelines")
  tab
}

fn add_guideline(tab: BrowserTab, kind: Str) {
  tab.click("Add a guideline")
  tab.click(role(:menuitem, kind))
}

test "overhangs are measured only where a guideline says so" {
  tab = open_guidelines()
  for title in ["Rear setback", "Left daylight plane", "Lot coverage"] {
    tab.click("Edit {title}")
    tab.click("Roof overhangs count")
  }

  expect findings(tab)[..2] == [
    "Rear setback, Broken: 23' from the line, 2' too near",
    "Left daylight plane, Broken: 2' through the plane",
  ]

  // The house is 1,008 sq ft, the wing 400 and the shed 80, and 130 of the deck is outside the
  // wing.
  expect findings(tab).has("Lot coverage, Met: 1,618 sq ft, 29.4% of the lot")
  expect findings(tab).has(`Right daylight plane, Met: 19' 6" under the plane`)
}

test "a new guideline is unchecked until it has a limit, and again if that's erased" {
  tab = open_guidelines()
  add_guideline(tab, "Privacy")
  expect findings(tab).has("Left privacy, Unchecked: Needs a limit")
  enter(tab, "Least distance", "10")
  expect findings(tab).has("Left privacy, Broken: Upstairs windows 8' from the line")
  expect tab.texts(css(".stage .legend li")).has("Overlooks a neighbor")
  tab.click(role(:button, "Right"))
  expect findings(tab).has("Right privacy, Met: Upstairs windows 30' from the line")
  enter(tab, "Least distance", "")
  expect findings(tab).has("Right privacy, Unchecked: Needs a limit")
}

test "a daylight plane's angle and start can be changed" {
  tab = open_guidelines()
  tab.click("Edit Left daylight plane")
  enter(tab, "Starting height", "16")
  enter(tab, "Angle from level", "60")
  enter(tab, "Start inside the line", "6")

  // The eave is 17' up and 6" past the start, where the plane has climbed 10.4".
  expect findings(tab).has(`Left daylight plane, Broken: 2" through the plane`)
}

test "every kind is listed once when it's added, even beside its twin" {
  set_time_limit(120s)
  tab = open_guidelines()
  for kind in Kind.all { add_guideline(tab, kind.label) }

  expect findings(tab).size == 21
  expect tab.texts(css(".verdict p")) == ["6 met, 4 broken, 11 unchecked"]
}

test "a guideline that no size can meet is named, and nothing is offered" {
  tab = open_guidelines()
  add_guideline(tab, "Ridge below the house")
  enter(tab, "Least drop", "20")
  expect tab.texts(css(".suggestion h3, .suggestion li"))
    == ["No smaller size was found that complies", "Ridge below the house"]
  expect not tab.is_visible("Use this size")
}

test "with no guidelines, the page doesn't call the addition a pass" {
  tab = open_guidelines()
  expect tab.count(css(".editor .alert")) == 1
  for _ in 0..10 {
    tab.click(css(".entry:first-child > button"))
    tab.click("Remove")
  }

  expect tab.texts(css(".verdict > *"))
    == ["No guideline was measured", "0 met, 0 broken, 0 unchecked"]
  expect tab.count(css(".editor .alert")) == 0
  expect tab.count(css("[data-paint=covered]")) == 2
}

test "a limit that's still being typed is heeded by Use this size" {
  tab = open_guidelines()
  tab.click("Edit Rear setback")
  tab.type("Least distance", "30")
  tab.click("Use this size")
  expect findings(tab).has("Rear setback, Met: 30' from the line")
}

test "a limit that's refused on the way to the submission is still pointed out" {
  tab = open_guidelines()
  tab.click("Edit Lot coverage")
  tab.type("Greatest share of the lot", "32.5")
  tab.click("Submission")
  expect tab.is_visible("Print")
  expect tab.has_text(css("body"), "Greatest share of the lot: “32.5” wasn't used.")
}
