import test_tabs { css, open_tab, wait }

import ../steps { depth_field, enter, headline, store_text }

with test_tabs

test "the project is still there after a reload" {
  tab = open_tab("/")
  tab.click("Use this size")
  tab.reload()
  expect (headline(tab), tab.value(depth_field)) == ("Meets every measured guideline", `16' 6"`)
}

test "changes are undone and redone one at a time, and a repeat isn't a change" {
  tab = open_tab("/")
  expect tab.is_disabled("Undo")
  enter(tab, depth_field, "12")
  tab.click("1 story")
  tab.click("1 story")
  tab.press("ctrl+z")
  expect tab.attribute("2 stories", "aria-pressed") == "true" and tab.value(depth_field) == "12'"
  tab.click("Undo")
  expect tab.value(depth_field) == "20'" and tab.is_disabled("Undo")
  tab.press("ctrl+shift+z")
  expect tab.value(depth_field) == "12'"
}

test "a whole drag of a slider is one step" {
  tab = open_tab("/")
  tab.point_at("{depth_field} slider", 20, 10)
  tab.pointer_down()
  for x in [40.0, 60.0, 80.0] { tab.point_at("{depth_field} slider", x, 10) }

  tab.pointer_up()
  expect tab.value(depth_field) != "20'"
  tab.click("Undo")
  expect tab.value(depth_field) == "20'" and tab.is_disabled("Undo")
}

test "two tabs keep each other's work, and neither can undo the other's" {
  (first, second) = (open_tab("/"), open_tab("/"))
  enter(first, depth_field, "12")
  wait(100ms)
  enter(second, "Width along the house", "14")
  wait(100ms)
  for tab in [first, second] {
    expect (tab.value(depth_field), tab.value("Width along the house")) == ("12'", "14'")
  }

  expect first.is_disabled("Undo")
}

test "the page still works when nothing can be saved" {
  tab = open_tab("/")
  tab.set_storage_full(true)
  enter(tab, depth_field, "12")
  expect tab.value(depth_field) == "12'"
}

test "a save that can't be read is reported" {
  tab = open_tab("/")
  store_text(tab, `{"property": 3}`)
  tab.reload()
  expect tab.has_text(css(".findings"), "couldn't be read, so this is the example")
}
