import test_tabs { css, open_tab, wait }

with test_tabs

test "the model turns by itself until it's paused" {
  tab = open_tab("/")
  lawn = css("[data-paint=lawn]")
  at_first = tab.attribute(lawn, "d")
  wait(200ms)
  expect tab.attribute(lawn, "d") != at_first
  tab.click("Pause")
  paused = tab.attribute(lawn, "d")
  wait(200ms)
  expect tab.attribute(lawn, "d") == paused
}
