import test_tabs { css, open_tab, wait }

with test_tabs

test "the model turns by itself until it's paused" {
  tab = open_tab("/")
  lawn = css("[data-paint=lawn]")
  at_first = tab.attribute(lawn, "d")
  wait(200ms)
  expect tab.attribute(lawn, "d") != at_first
  tab.click("Pause")
  paused = tab.attribute(lawn, "d")
  wait(200ms)
  expect tab.attribute(lawn, "d") == paused
}

test "the example's three faults are colored and named, and its limits can be hidden" {
  tab = open_tab("/")
  expect tab.texts(css(".stage .legend li"))
    == ["Addition", "Through a daylight plane", "Too near a lot line", "Covers a window"]
  expect tab.count(css("[data-paint=too_near]")) > 0
    and tab.count(css("[data-paint=too_shady]")) > 0
  expect tab.count(css("[data-paint=covered]")) == 2
  expect tab.count(css("[data-paint=setback_line]")) == 4
  tab.click("Show limits")
  expect tab.count(css("[data-paint=setback_line]")) == 0
}
