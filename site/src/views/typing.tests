// An entry that's still being typed, and then a click, a drag or the end of the page.
import test_tabs { BrowserTab, css, open_blank_tab, open_tab, wait }

import ../rules/fixtures { corner_wing, garage, ranch, ranch_wing }
import ../rules/guideline { Guideline }
import ../rules/project { Project }
import ../rules/wing { Wing }
import ../steps {
  depth_field, figures, findings, headline, open_ranch, store_project, stored_project,
}

with test_tabs

const too_late = "That no longer applies after your entry, so it wasn't used."

// Presses and releases the mouse without following a control that moves in between.
fn click_in_place(tab: BrowserTab, target: Str, x: F64) {
  tab.point_at(target, x, 8)
  tab.pointer_down()
  tab.pointer_up()
}

fn open_on_laptop() -> BrowserTab {
  tab = open_tab("/")
  tab.resize(1280, 800)
  tab.click("Pause")
  tab
}

test "a setback that's still being typed is used, and then the click that clears its overhangs" {
  set_time_limit(120s)
  overhangs = "Roof overhangs count"
  tab = open_on_laptop()
  for button in ["Enter your own house", "Guidelines", "Edit Rear setback"] { tab.click(button) }

  tab.type("Least distance", "30")
  (target, x) = each((overhangs, 8.0), (css("label", text: overhangs)[..], 80.0))
  click_in_place(tab, target, x)
  expect not tab.is_checked(overhangs)
  expect findings(tab).has("Rear setback, Met: 31' from the line")
  tab.click("Undo")
  expect tab.is_checked(overhangs) and tab.value("Least distance") == "30'"
}

test "a shed's width that's still being typed is used, and then the click that marks it" {
  set_time_limit(120s)
  tab = open_on_laptop()
  tab.click("Lot & house")
  tab.click("Edit Shed")
  tab.type("Width", "12")
  click_in_place(tab, "To be removed", 8.0)
  expect tab.value("Width") == "12'" and tab.is_checked("To be removed")
}

test "a click lands on a button that's moved by the entry which it finishes" {
  // A line under the field says why the entry wasn't used.
  tab = open_tab("/")
  tab.type("Width along the house", "wide")
  before = tab.bounding_box("1 story")
  tab.click("1 story")
  expect tab.bounding_box("1 story").y > before.y + before.height / 2.0
  expect tab.attribute("1 story", "aria-pressed") == "true" and tab.is_focused("1 story")
}

test "a click lands on a link that's taken away by the entry which it finishes" {
  tab = open_on_laptop()
  tab.click("Lot & house")
  tab.type("Lot width", "70")
  click_in_place(tab, "Enter your own house", 8.0)
  expect headline(tab) == "No guideline was measured" and tab.value("Lot width") == "58'"
  tab.click("Undo")
  expect tab.value("Lot width") == "70'"
}

test "a name that's still being typed reaches the sheet when Print is pressed" {
  tab = open_tab("/")
  tab.click("Submission")
  tab.type("Your name", "Ada Okafor")
  tab.type("Address", "12 Elm St")
  tab.click("Print")
  expect tab.texts(css(".sheet header dd"))[..2] == ["Ada Okafor", "12 Elm St"]
  tab.click("Design")
  expect tab.is_visible("Use this size")
}

test "a limit that's refused on the way to the submission is still pointed out" {
  tab = open_tab("/")
  tab.click("Guidelines")
  tab.click("Edit Lot coverage")
  tab.type("Greatest share of the lot", "32.55")
  tab.click("Submission")
  expect tab.is_visible("Print")
  expect tab.has_text(css("body"), "Greatest share of the lot: “32.55” wasn't used.")
}

test "whichever way a field is left, an entry that wasn't used is pointed out" {
  set_time_limit(120s)
  (screen, row, field) = each(
    ("Lot & house", "Window 1", "Sill above ground"),
    ("Lot & house", "Shed", "Height of walls"),
    ("Guidelines", "Height", "Greatest height"),
  )

  tab = open_tab("/")
  tab.click("Pause")
  tab.click(screen)
  tab.click("Edit {row}")
  tab.type(field, "9 m")
  tab.click(each("Edit {row}", "Addition", "Submission"))
  expect tab.count(css(".folding-row input")) == 0
  expect tab.has_text(css("body"), "{field}: “9 m” wasn't used.")
}

test "a limit that's still being typed is heeded by Use this size" {
  tab = open_tab("/")
  tab.click("Guidelines")
  tab.click("Edit Rear setback")
  tab.type("Least distance", "30")
  tab.click("Use this size")
  expect findings(tab).has("Rear setback, Met: 30' from the line")
}

const right_setback = Guideline { kind: :setback, side: :right, limit: 114 }

test "a limit that's still being typed is heeded by a way's button" {
  tab = open_ranch([right_setback], wing: corner_wing)
  tab.click("Guidelines")
  tab.click("Edit Right setback")
  tab.type("Least distance", "11")
  tab.click(`Use this way: Slide it 6" toward the left line.`)
  expect findings(tab) == ["Right setback, Met: 11' from the line"]
}

test "Use this size is still hit when the entry that it finishes takes the ways away" {
  // The wing can't slide more than 5' without running into the garage.
  tab = open_ranch([right_setback], wing: corner_wing, structures: [garage])
  tab.resize(1366, 768)
  tab.click("Guidelines")
  tab.click("Edit Right setback")
  tab.type("Least distance", "23")
  expect tab.bounding_box(css(".ways")).height > tab.bounding_box("Use this size").height
  tab.click("Use this size")
  expect findings(tab) == ["Right setback, Met: 23' from the line"]
}

test "advice that's clicked, but that the entry takes away, says that it wasn't used" {
  setback = Guideline { kind: :setback, limit: 30 * 12, side: :rear }
  tab = open_ranch([setback], wing: Wing { ..ranch_wing, depth: 19 * 12 + 6 })
  tab.type(depth_field, "12")
  tab.click(each("Use this size", `Use this way: Shorten the overhang to 6".`))
  expect tab.value(depth_field) == "12'" and tab.value("Overhang") == "1'"
  expect tab.has_text(css("body"), too_late)
}

test "the keys for Redo give no notice when there's nothing to redo" {
  tab = open_tab("/")
  tab.press("ctrl+shift+z")
  expect tab.count(css(".toast")) == 0 and tab.is_disabled("Undo") and stored_project(tab) is none
}

test "Redo says that it wasn't used if the entry leaves nothing to redo" {
  tab = open_tab("/")
  tab.click("Hip")
  tab.click("Undo")
  tab.type(depth_field, "12")
  tab.click("Redo")
  expect tab.value(depth_field) == "12'" and tab.attribute("Gable", "aria-pressed") == "true"
  expect tab.has_text(css("body"), too_late)
}

test "Show turns to the guideline that was clicked, though the entry puts another in its place" {
  views = [true, false].map(is_typing => {
    tab = open_tab("/", browser: "{is_typing}")
    if is_typing { tab.type(depth_field, "12") }
    tab.click("Show rear setback")
    wait(2s)
    tab.attribute(css("[data-paint=lawn]"), "d")
  })

  expect views[0] == views[1]
}

type Pointer = mouse | finger

// What's saved, what's shown and where the next key would go.
fn outcome(tab: BrowserTab) -> (Project?, Text, Text) {
  focus = css(":is(button, input, select, textarea):focus")
  (stored_project(tab), tab.screen(), if tab.count(focus) == 0 { "" } else { tab.name_of(focus) })
}

// Each kind of control and of label, with a field above it and the way to that field.
const controls: List<(List<Text>, Text, Text)> = [
  ([], "Width along the house", "Hip"),
  (["Lot & house"], "Lot width", "House depth"),
  (["Lot & house"], "Lot width", css("label", text: "House depth")),
  (["Lot & house"], "Lot width", css("label", text: "Lot width")),
  (["Lot & house"], "Lot width", css("select")),
  (["Lot & house"], "Lot width", css("label:has(select)")),
  (["Guidelines", "Edit Rear setback"], "Least distance", "Roof overhangs count"),
  (
    ["Guidelines", "Edit Rear setback"],
    "Least distance",
    css(".folding-row label:has([type=checkbox])"),
  ),
  (["Guidelines", "Edit Rear setback"], "Least distance", css("textarea")),
  (["Guidelines", "Edit Rear setback"], "Least distance", css("label:has(textarea)")),
  (["Guidelines", "Edit Rear setback"], "Least distance", "Add a guideline"),
]

test "any control does the same after an entry, whether or not Enter was pressed" {
  set_time_limit(240s)
  ((clicks, field, control), pointer) = (each(controls), each(Pointer.all))
  outcomes = [true, false].map(presses_enter => {
    tab = open_tab("/", browser: "{presses_enter}")
    tab.resize(1280, 1200)
    tab.click("Pause")
    for button in clicks { tab.click(button) }

    // A refused entry gets a line, which moves all that's under it.
    tab.type(field, "wide")
    if presses_enter { tab.press("enter") }
    if pointer == :mouse {
      click_in_place(tab, control, 8.0)
    } else {
      tab.finger_down(control, 8, 8)
      tab.finger_up()
    }

    outcome(tab)
  })

  expect outcomes[0] == outcomes[1]
}

test "a finger's drag of a slider stands over a depth that was typed before it" {
  set_time_limit(120s)
  project = Project {
    property: ranch,
    wing: corner_wing,
    guidelines: [Guideline { kind: :setback, side: :rear, limit: 30 * 12 }],
  }

  tab = open_blank_tab()
  tab.add_touch_screen()
  tab.resize(390, 844)
  tab.visit("/")
  store_project(tab, project)
  tab.click("Pause")
  tab.type(depth_field, "24")

  // The slider runs from 3' to 40', and its knob stops short of each end.
  slider = "{depth_field} slider"
  track = tab.bounding_box(slider).width - 16.0
  tab.finger_down(slider, 8.0 + track * 17.0 / 37.0, 12)
  tab.finger_move(slider, 8.0 + track * 9.5 / 37.0, 12)
  tab.finger_up()
  expect tab.value(depth_field) == `12' 6"`
  if each(true, false) { tab.tap("Hip") }
  tab.tap("Submission")
  expect figures(tab).has(`Width × depth: 20' × 12' 6"`)
  expect tab.texts(css(".checklist tbody td"))[2..] == [`36' 6" from the line`, "Met"]
}

// Each slider after its own field, some after another or a refused entry, and the model's handles.
const drags: List<(Text, Text, Text)> = [
  ("Width along the house", "14", "Width along the house slider"),
  (depth_field, "24", "{depth_field} slider"),
  ("From the right corner", "2", "From the right corner slider"),
  ("Pitch", "15", "Pitch slider"),
  ("Width along the house", "30", "From the right corner slider"),
  (depth_field, "deep", "{depth_field} slider"),
  (depth_field, "12", css("[data-facing=rear] circle")),
  ("Width along the house", "14", css("[data-facing=rear] circle")),
  ("From the right corner", "2", css("[data-facing=right] circle")),
]

// Drags from the middle of the target, up and to the left.
fn drag(tab: BrowserTab, pointer: Pointer, target: Str) {
  (page, box) = (css(".app"), tab.bounding_box(target))
  (x, y) = (box.x + box.width / 2.0, box.y + box.height / 2.0)
  if pointer == :mouse {
    tab.point_at(page, x, y)
    tab.pointer_down()
    tab.point_at(page, x - 40.0, y - 15.0)
    tab.pointer_up()
  } else {
    tab.finger_down(page, x, y)
    tab.finger_move(page, x - 40.0, y - 15.0)
    tab.finger_up()
  }
}

test "any drag does the same after an entry, whether or not Enter was pressed" {
  set_time_limit(240s)
  ((field, typed, target), pointer) = (each(drags), each(Pointer.all))
  outcomes = [true, false].map(presses_enter => {
    tab = open_tab("/", browser: "{presses_enter}")
    tab.resize(1280, 1000)
    tab.click("View from above")
    wait(1s)
    tab.type(field, typed)
    if presses_enter { tab.press("enter") }
    drag(tab, pointer, target)
    (dragged, shown) = (stored_project(tab), tab.screen())

    // Nothing is left to be used later, and the drag is a step of its own.
    tab.click("Undo")
    undone = stored_project(tab)
    tab.click("Redo")
    expect undone != dragged and stored_project(tab) == dragged
    (shown, dragged?.wing, undone?.wing)
  })

  expect outcomes[0] == outcomes[1]
}

test "a finger that lands just beside a handle holds it, though the entry then moves it" {
  set_time_limit(120s)
  tab = open_tab("/")
  tab.resize(1280, 1000)
  tab.click("View from above")
  wait(1s)
  tab.type(depth_field, "12")
  (page, knob) = (css(".app"), tab.bounding_box(css("[data-facing=rear] circle")))
  (x, y) = (knob.x + knob.width / 2.0 + 20.0, knob.y + knob.height / 2.0)

  // The lawn is 95' deep, which gives the picture's scale.
  five_feet = tab.bounding_box(css("[data-paint=lawn]")).height / 19.0
  tab.finger_down(page, x, y)
  tab.finger_move(page, x, y + five_feet)
  tab.finger_up()
  expect tab.value(depth_field) == "7'"
}

test "wording that's still being typed is there after a reload" {
  tab = open_tab("/")
  tab.click("Guidelines")
  tab.click("Edit Reviewer's judgment")
  tab.type(css("textarea"), "Roofs are slate.")
  tab.reload()
  expect tab.texts(css(".finding .requirement")).has("Roofs are slate.")
}

test "any kind of entry that's still being typed outlasts the page" {
  set_time_limit(120s)
  (clicks, field, typed) = each(
    (["Addition"][..], depth_field, "11'"),
    (["Lot & house", "Edit Deck"][..], "Name", "Porch"),
    (["Guidelines", "Edit Height"][..], "Section or note", "4.2"),
    (["Submission"][..], "Address", "12 Elm St"),
  )

  (hasty, careful) = (open_tab("/"), open_tab("/", browser: "careful"))
  for tab in [hasty, careful] {
    for button in clicks { tab.click(button) }

    tab.type(field, typed)
  }

  hasty.close()
  careful.press("tab")
  finished = careful.stored(:local, "project") else panic("leaving a field saves it")
  expect open_tab("/").stored(:local, "project") == finished
}
