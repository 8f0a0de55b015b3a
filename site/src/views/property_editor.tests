import test_tabs { BrowserTab, css, open_tab, role }

import ../steps { enter, findings }

with test_tabs

fn open_property() -> BrowserTab {
  tab = open_tab("/")
  tab.click("Lot & house")
  tab
}

test "the lot and the house's place on it decide the distances" {
  tab = open_property()
  for (field, text) in [
    ("Lot width", "70"),
    ("Lot depth", "120"),
    ("House width", "40"),
    ("House depth", "30"),
    ("From the left line", "12"),
    ("From the front line", "21"),
  ] {
    enter(tab, field, text)
  }

  expect tab.texts(css(".yards")) == ["That leaves 18' on the right, and 69' at the rear."]
  expect findings(tab).filter(line => line.contains("setback")) == [
    "Front setback, Met: 51' from the line",
    `Rear setback, Met: 47' 6" from the line`,
    "Left setback, Met: 17' from the line",
    "Right setback, Met: 33' from the line",
  ]
}

test "a lot that's too small for the house is pointed out until it's mended" {
  tab = open_property()
  enter(tab, "From the left line", "23")
  expect tab.texts(css(".conflict")) == ["The house runs past the lot line."]
  enter(tab, "Lot width", "59")
  expect tab.count(css(".conflict")) == 0
}

test "a slip in the house's width doesn't lose the wing's" {
  tab = open_property()
  enter(tab, "House width", "10")
  enter(tab, "House width", "36")
  tab.click(role(:tab, "Addition"))
  expect (tab.value("Width along the house"), tab.value("From the right corner")) == ("20'", "15'")
}

test "the walls' height follows the number of stories" {
  tab = open_property()
  tab.click("1 story")
  expect tab.value("Wall height") == "9'"

  // The other two upstairs windows still fit, in the gables.
  expect tab.texts(css(".conflict")) == ["Windows 2, 4, 6, 8 don't fit on their walls."]
}

test "windows can be added, moved and removed" {
  tab = open_property()
  tab.click("Add a window")
  enter(tab, "From right corner", "20")
  expect findings(tab).has("Existing windows, Broken: Covers 3 windows")
  enter(tab, "Sill above ground", "17")
  expect tab.texts(css(".conflict")) == ["Window 13 doesn't fit on its wall."]
  tab.click("Remove")
  tab.click("Edit Window 7")
  tab.click("Remove")
  expect findings(tab).has("Existing windows, Broken: Covers 1 window")
  expect not tab.is_visible("Remove")
}

test "a structure adds to coverage only where it's out in the open" {
  tab = open_property()
  tab.click("Add a structure")
  expect findings(tab).has("Lot coverage, Broken: 1,945.8 sq ft, 35.4% of the lot")
  enter(tab, "To the left line", "10")
  enter(tab, "To the front line", "55")
  expect findings(tab).has("Lot coverage, Met: 1,865.8 sq ft, 33.9% of the lot")
  for _ in 0..3 { tab.click("Add a structure") }

  expect tab.is_disabled("Add a structure")
}

test "each field keeps its own entry" {
  tab = open_property()
  house = [("Wall height", "19'"), ("Overhang", "2'"), ("Pitch", "5")]
  window = [
    ("From left corner", "1'"), ("Sill above ground", "2'"), ("Window width", "5'"),
    ("Window height", "3'"),
  ]
  shed = [("Width", "9'"), ("Depth", "7'"), ("Height of walls", "8'"), ("Roof overhang", "1'")]
  tab.type("Roof shape", "Hip")
  for (row, entries) in [("Window 1", house[..] + window), ("Shed", shed[..] + house)] {
    tab.click("Edit {row}")
    for (field, text) in entries { enter(tab, field, text) }

    for (field, text) in entries { expect tab.value(field) == text }
  }

  expect tab.value("Roof shape") == "hip"
}
