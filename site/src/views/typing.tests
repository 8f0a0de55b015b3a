import test_tabs { BrowserTab, css, open_tab }

import ../steps { findings, headline }

with test_tabs

// Presses and releases the mouse without following a control that moves in between.
fn click_in_place(tab: BrowserTab, target: Str, x: F64) {
  tab.point_at(target, x, tab.bounding_box(target).height / 2.0)
  tab.pointer_down()
  tab.pointer_up()
}

fn open_on_laptop() -> BrowserTab {
  tab = open_tab("/")
  tab.resize(1280, 800)
  tab.click("Pause")
  tab
}

test "a setback that's still being typed is used, and then the click that clears its overhangs" {
  set_time_limit(120s)
  overhangs = "Roof overhangs count"
  tab = open_on_laptop()
  for button in ["Enter your own house", "Guidelines", "Edit Rear setback"] { tab.click(button) }

  tab.type("Least distance", "30")
  (target, x) = each((overhangs, 8.0), (css("label", text: overhangs)[..], 80.0))
  click_in_place(tab, target, x)
  expect not tab.is_checked(overhangs)
  expect findings(tab).has("Rear setback, Met: 31' from the line")
  tab.click("Undo")
  expect tab.is_checked(overhangs) and tab.value("Least distance") == "30'"
}

test "a shed's width that's still being typed is used, and then the click that marks it" {
  set_time_limit(120s)
  tab = open_on_laptop()
  tab.click("Lot & house")
  tab.click("Edit Shed")
  tab.type("Width", "12")
  click_in_place(tab, "To be removed", 8.0)
  expect tab.value("Width") == "12'" and tab.is_checked("To be removed")
}

test "a click lands on a link that's taken away by the entry which it finishes" {
  tab = open_on_laptop()
  tab.click("Lot & house")
  tab.type("Lot width", "70")
  click_in_place(tab, "Enter your own house", 8.0)
  expect headline(tab) == "No guideline was measured" and tab.value("Lot width") == "58'"
  tab.click("Undo")
  expect tab.value("Lot width") == "70'"
}
