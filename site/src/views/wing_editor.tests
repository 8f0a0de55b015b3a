import test_tabs { css, open_tab, role }

import ../steps { depth_field, enter, findings, headline }

with test_tabs

test "a typed size and a slid one are both checked at once" {
  tab = open_tab("/")
  enter(tab, depth_field, "16 ft 7 in")
  expect tab.value(depth_field) == `16' 7"`
  expect findings(tab)[0] == `Rear setback, Broken: 24' 11" from the line, 1" too near`
  tab.type("{depth_field} slider", "120")
  expect tab.value(depth_field) == "10'"
  expect findings(tab).has(`Rear setback, Met: 31' 6" from the line`)
}

test "an entry that can't be used is put back, with the reason" {
  tab = open_tab("/")
  enter(tab, "Width along the house", "37")
  expect tab.texts(css(".refusal")) == ["“37” wasn't used. Enter a length from 6' to 36'."]
  expect tab.value("Width along the house") == "20'"
  enter(tab, "Width along the house", "")
  expect tab.texts(css(".refusal")) == ["Enter a length from 6' to 36'."]
  tab.type("Width along the house slider", "144")
  expect tab.count(css(".refusal")) == 0
}

test "a wing that's widened or moved stays on its wall" {
  tab = open_tab("/")
  enter(tab, "Width along the house", "30")
  expect tab.value("From the right corner") == "6'"
  tab.click(role(:button, "Left"))
  expect (tab.value("Width along the house"), tab.value("From the rear corner")) == ("28'", "0'")
  expect headline(tab).starts_with("Crosses the lot line, and breaks")
}

test "stories, shape, pitch and overhang each change the measurements" {
  tab = open_tab("/")
  tab.click("1 story")
  expect findings(tab).has(`Height, Met: 15' 8" tall`)
  enter(tab, "Pitch", "3")
  enter(tab, "Height of each story", "10")
  expect findings(tab).has(`Height, Met: 12' 6" tall`)
  tab.click("Shed")
  expect findings(tab).has("Height, Met: 15' tall")
  tab.click("Flat")
  expect findings(tab).has("Height, Met: 10' tall") and not tab.is_visible("Pitch")
  enter(tab, "Overhang", `6"`)
  expect findings(tab)[0] == `Rear setback, Broken: 22' 6" from the line, 2' 6" too near`
}

test "a wall that's too short for its windows says so" {
  tab = open_tab("/")
  enter(tab, "Facing left", "5")
  expect tab.is_visible("Room for 4")
  tab.click("Wide")
  expect tab.is_visible("Room for 3")
}

test "a wing that's moved to a wall whose windows weren't entered isn't said to cover none" {
  tab = open_tab("/")
  tab.click("Enter your own house")
  tab.click("Add a window")
  expect findings(tab).has("Existing windows, Met: Covers none")
  tab.click(role(:tab, "Addition"))
  tab.click(role(:button, "Right"))
  expect findings(tab).has("Existing windows, Unchecked: No windows are entered for the right wall")
  expect headline(tab) == "No guideline was measured"
}

test "a period after ft keeps the inches, and one before them is refused with a notice" {
  tab = open_tab("/")
  enter(tab, depth_field, "12ft.6in")
  expect tab.value(depth_field) == `12' 6"`
  enter(tab, depth_field, "12'.5")
  expect tab.value(depth_field) == `12' 6"`
  expect tab.texts(css(".refusal")) == ["“12'.5” wasn't used. Enter a length from 3' to 40'."]
}
