import ../steps { depth_field }

import test_tabs { BrowserTab, css, open_blank_tab, open_tab, wait }

with test_tabs

const stage = css(".stage")

// From above, the rear wall's handle is at the top, and the street is at the bottom.
fn find_rear_handle(tab: BrowserTab) -> (F64, F64) {
  tab.click("View from above")
  wait(1s)
  (frame, knob) = (tab.bounding_box(stage), tab.bounding_box(css("[data-facing=rear] circle")))
  (knob.x + knob.width / 2.0 - frame.x, knob.y + knob.height / 2.0 - frame.y)
}

fn drag_rear_wall_toward_street(tab: BrowserTab) {
  (x, y) = find_rear_handle(tab)

  // The lawn is 95' deep, which gives the picture's scale.
  five_feet = tab.bounding_box(css("[data-paint=lawn]")).height / 19.0
  tab.point_at(stage, x, y)
  tab.pointer_down()
  tab.point_at(stage, x + 5.0, y + five_feet / 2.0)
  tab.point_at(stage, x + 30.0, y + five_feet)
}

test "a wall follows its handle, and the drag is one step to undo" {
  tab = open_tab("/")
  drag_rear_wall_toward_street(tab)
  expect tab.texts(css(".handle text")) == ["15' deep"]
  tab.pointer_up()
  tab.point_at(stage, 10, 10)
  expect tab.value(depth_field) == "15'"
  tab.click("Undo")
  expect tab.value(depth_field) == "20'" and tab.is_disabled("Undo")
}

test "Escape gives up a drag" {
  tab = open_tab("/")
  drag_rear_wall_toward_street(tab)
  tab.press("escape")
  tab.point_at(stage, 200, 200)
  tab.pointer_up()
  expect tab.value(depth_field) == "20'" and tab.is_disabled("Undo")
}

test "a drag elsewhere, or an arrow key, turns the model and changes nothing" {
  tab = open_tab("/")
  tab.click("Pause")
  lawn = css("[data-paint=lawn]")
  at_first = tab.attribute(lawn, "d")
  tab.point_at(stage, 50, 100)
  tab.pointer_down()
  tab.point_at(stage, 150, 100)
  tab.pointer_up()
  dragged = tab.attribute(lawn, "d")
  tab.press_in(css(".model"), "left")
  expect at_first != dragged and dragged != tab.attribute(lawn, "d")
  expect tab.is_disabled("Undo")
}

test "a touch that the browser takes over gives up its drag" {
  tab = open_blank_tab()
  tab.add_touch_screen()
  tab.visit("/")
  (x, y) = find_rear_handle(tab)
  tab.finger_down(stage, x, y)
  tab.finger_move(stage, x, y + 30.0)
  expect tab.value(depth_field) != "20'"
  tab.cancel_touch()
  expect tab.value(depth_field) == "20'" and tab.is_disabled("Undo")
}

test "the lot lines' labels are hidden in a side view, and come back from above" {
  tab = open_tab("/")
  tab.click("View from the left")
  wait(1s)
  expect tab.count(css(".sign")) == 0
  tab.click("View from above")
  wait(1s)
  expect tab.texts(css(".sign")) == ["Street", "Rear line", "Left line", "Right line"]
}
