import test_tabs { css, open_tab, wait }

import ./steps { depth_field, enter, figures, findings, headline }

with test_tabs

test "the README's worked example runs as shown" {
  set_time_limit(120s)
  tab = open_tab("/")
  tab.click("Enter your own house")
  for (field, text) in [
    ("Lot width", "60"),
    ("Lot depth", "100"),
    ("House width", "40"),
    ("House depth", "30"),
    ("From the left line", "10"),
    ("From the front line", "20"),
  ] {
    enter(tab, field, text)
  }

  expect tab.texts(css(".yards")) == ["That leaves 10' on the right, and 50' at the rear."]
  tab.click("1 story")
  tab.click("The rear wall has no windows")
  tab.click("Guidelines")
  tab.click("Edit Rear setback")
  enter(tab, "Least distance", "30")
  expect tab.is_checked("Roof overhangs count")

  tab.click("Addition")
  enter(tab, "Width along the house", "20")
  enter(tab, depth_field, "20")
  expect headline(tab) == "Breaks 1 guideline"
  expect findings(tab)[0] == `Rear setback, Broken: 28' 6" from the line, 1' 6" too near`
  expect tab.texts(css(".suggestion .size")) == [`20' wide × 18' 6" deep, 1 story`]

  tab.click("Use this size")
  expect tab.texts(css(".verdict > *"))
    == ["Meets every measured guideline", "2 met, 0 broken, 7 unchecked"]
  expect findings(tab).count(line => line.ends_with("Needs a limit")) == 7
  tab.click("Submission")
  expect figures(tab).has(`Width × depth: 20' × 18' 6"`) and tab.is_visible("Print")
}

test "the model turns by itself until it's paused" {
  tab = open_tab("/")
  lawn = css("[data-paint=lawn]")
  at_first = tab.attribute(lawn, "d")
  wait(200ms)
  expect tab.attribute(lawn, "d") != at_first
  tab.click("Pause")
  paused = tab.attribute(lawn, "d")
  wait(200ms)
  expect tab.attribute(lawn, "d") == paused
}

test "the example's three faults are colored and named, and its limits can be hidden" {
  tab = open_tab("/")
  expect tab.texts(css(".stage .legend li"))
    == ["Addition", "Through a daylight plane", "Too near a lot line", "Covers a window"]
  expect tab.count(css("[data-paint=too_near]")) > 0
    and tab.count(css("[data-paint=too_shady]")) > 0
  expect tab.count(css("[data-paint=covered]")) == 2
  expect tab.count(css("[data-paint=setback_line]")) == 4
  tab.click("Show limits")
  expect tab.count(css("[data-paint=setback_line]")) == 0
}

test "each of the example's guidelines is listed once, with its own figure" {
  tab = open_tab("/")
  expect tab.texts(css(".verdict > *")) == ["Breaks 3 guidelines", "6 met, 3 broken, 1 unchecked"]
  expect findings(tab) == [
    `Rear setback, Broken: 21' 6" from the line, 3' 6" too near`,
    `Left daylight plane, Broken: 2' 6" through the plane`,
    "Existing windows, Broken: Covers 2 windows",
    "Reviewer's judgment, Unchecked: For a reviewer to judge",
    "Front setback, Met: 52' from the line",
    "Left setback, Met: 8' from the line",
    "Right setback, Met: 30' from the line",
    `Right daylight plane, Met: 19' 6" under the plane`,
    `Height, Met: 24' 8" tall`,
    // The roofs are 39' by 31', 23' by 20' and 9' by 11', and 11.5' by 8.5' of the deck is open.
    "Lot coverage, Met: 1,865.8 sq ft, 33.9% of the lot",
  ]
}

test "the suggested size is the one that's used, and it clears every color" {
  tab = open_tab("/")
  expect tab.texts(css(".suggestion p, .suggestion li")) == [
    `16' wide × 16' 6" deep, 2 stories`,
    `Move its rear wall in by 3' 6".`,
    `Move its right wall in by 1' 6".`,
    `Move its left wall in by 2' 6".`,
    "Keeps 528 sq ft of the proposed 800 sq ft.",
  ]
  tab.click("Use this size")
  expect tab.texts(css(".verdict > *"))
    == ["Meets every measured guideline", "9 met, 0 broken, 1 unchecked"]
  expect findings(tab).has("Rear setback, Met: 25' from the line")
  expect tab.texts(css(".stage .legend li")) == ["Addition"]
  expect tab.count(css(".suggestion")) == 0
}

test "Show stops the turning, and swings round to the fault" {
  tab = open_tab("/")
  tab.click("View from the front")
  wait(1s)
  expect tab.is_visible("Turn") and tab.count(css("[data-paint=covered]")) == 0
  tab.click("Show existing windows")
  wait(1s)
  expect tab.count(css("[data-paint=covered]")) == 2
}

test "every screen fits a phone" {
  tab = open_tab("/")
  tab.resize(360, 740)
  for screen in ["Lot & house", "Guidelines", "Addition", "Submission"] {
    tab.click(css("button", text: screen))
    expect not tab.overflows_horizontally(css("html"))
  }
}

test "clicking and typing at random breaks nothing" {
  set_time_limit(240s)
  tab = open_tab("/")
  tab.click("Pause")
  tab.run_random_steps(80)
}
