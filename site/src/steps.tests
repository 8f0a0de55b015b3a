// Helpers that fill the page in, and read it back.
import json
import test_tabs { BrowserTab, css, open_tab, wait }

import ./rules/fixtures { ranch, ranch_wing }
import ./rules/guideline { Guideline }
import ./rules/project { Project }
import ./rules/property { House, Property, Structure }
import ./rules/wing { Wing }

pub const depth_field = "Depth out from the house"
pub const bring_back = "Bring back the replaced project"

// The page hears this as a change that was saved in another tab.
pub fn store_project(tab: BrowserTab, project: Project) { store_text(tab, json.encode(project)) }

// This is for what today's page wouldn't write, such as an older save or a damaged one.
pub fn store_text(tab: BrowserTab, text: Str, slot: Str = "project") {
  tab.store(:local, slot, text)
}

pub fn open_project(project: Project) -> BrowserTab {
  tab = open_tab("/")
  store_project(tab, project)
  tab
}

pub fn open_ranch(
  guidelines: List<Guideline>,
  house: House = ranch.house,
  wing: Wing = ranch_wing,
  structures: List<Structure> = [],
) -> BrowserTab {
  open_project(Project { property: Property { ..ranch, house, structures }, wing, guidelines })
}

pub fn stored_project(tab: BrowserTab) -> Project? {
  json.try_decode<Project>(try tab.stored(:local, "project"))
}

pub fn findings(tab: BrowserTab) -> List<Text> {
  titles = tab.texts(css(".finding h3"))
  (statuses, outcomes) = (tab.texts(css(".finding .badge")), tab.texts(css(".finding .outcome")))
  List.filled_by(titles.size, index => "{titles[index]}, {statuses[index]}: {outcomes[index]}")
}

// The measurements on the submission.
pub fn figures(tab: BrowserTab) -> List<Text> {
  (labels, values) = (tab.texts(css(".measurements dt")), tab.texts(css(".measurements dd")))
  List.filled_by(labels.size, index => "{labels[index]}: {values[index]}")
}

// Types in a field, and then presses Enter, which is when the entry is used.
pub fn enter(tab: BrowserTab, field: Str, text: Str) {
  tab.type(field, text)
  tab.press("enter")
}

pub fn headline(tab: BrowserTab) -> Text { tab.texts(css(".verdict h2")).join("") }

// What's found is the same on the screen and on the submission.
pub fn on_both(tab: BrowserTab, selector: Str) -> List<Text> {
  shown = tab.texts(css(selector))
  tab.click("Submission")
  expect tab.texts(css(".sheet {selector}")) == shown
  tab.click("Design")
  shown
}

pub fn verdict_notes(tab: BrowserTab) -> List<Text> { on_both(tab, ".verdict ~ .note") }

// Chooses from the Project menu.
pub fn choose(tab: BrowserTab, item: Str) {
  tab.click("Project")
  tab.click(item)
}

// Opens a file that has these bytes, from the bar.
pub fn open_text(tab: BrowserTab, bytes: [u8]) {
  tab.add_file("saved.json", "application/json", bytes)
  tab.type(css(".bar input[type=file]"), "saved.json")
  wait(100ms)
}

pub fn open_as_guidelines(tab: BrowserTab, bytes: [u8]) {
  tab.click("Guidelines")
  tab.add_file("saved.json", "application/json", bytes)
  tab.type(css(".editor input[type=file]"), "saved.json")
  wait(100ms)
}
