import test_tabs { BrowserTab, css, role }

import ../rules/guideline { Guideline }
import ../steps { findings, headline, open_ranch }

with test_tabs

const rear_mark = "The rear wall has no windows"
const met = "Existing windows, Met: The rear wall is marked as having no windows"
const unchecked = "Existing windows, Unchecked: No windows are entered for the rear wall"

fn open_marked() -> BrowserTab {
  tab = open_ranch([Guideline { kind: :windows }])
  tab.click("Lot & house")
  expect findings(tab) == [unchecked]
  tab.click(rear_mark)
  expect findings(tab) == [met]
  tab
}

fn move_wing(tab: BrowserTab, side: Str) {
  tab.click(role(:tab, "Addition"))
  tab.click(role(:button, side))
  tab.click("Lot & house")
}

test "a wall that's marked as having no windows passes, and no other wall does" {
  tab = open_marked()
  tab.reload()
  expect findings(tab) == [met] and headline(tab) == "Meets every measured guideline"
  move_wing(tab, "Left")
  expect findings(tab) == ["Existing windows, Unchecked: No windows are entered for the left wall"]
  tab.click("The left wall has no windows")
  expect findings(tab) == ["Existing windows, Met: The left wall is marked as having no windows"]
  move_wing(tab, "Rear")
  tab.click("Submission")
  expect tab.texts(css(".checklist tbody td"))[2..]
    == ["The rear wall is marked as having no windows", "Met"]
}

test "a window that's added to a wall clears its mark for good" {
  tab = open_marked()
  tab.click("Add a window")
  expect findings(tab) == ["Existing windows, Met: Covers none"] and not tab.is_visible(rear_mark)
  tab.click("Remove")
  expect findings(tab) == [unchecked] and not tab.is_checked(rear_mark)
}

test "a window that's moved to a wall clears its mark, and one elsewhere leaves it" {
  tab = open_marked()
  move_wing(tab, "Front")
  tab.click("Add a window")
  tab.click(role(:button, "Left"))
  expect tab.is_checked(rear_mark)
  tab.click(role(:button, "Rear"))
  tab.click(role(:button, "Left"))
  move_wing(tab, "Rear")
  expect findings(tab) == [unchecked]
}

test "Undo covers making a mark, taking it off, and clearing it with a window" {
  tab = open_marked()
  tab.click(each(rear_mark, "Add a window"))
  expect findings(tab) != [met]
  tab.click("Undo")
  expect findings(tab) == [met] and tab.is_checked(rear_mark)
  tab.click("Undo")
  expect findings(tab) == [unchecked] and not tab.is_checked(rear_mark)
}
