// Helpers that fill the page in, and read it back.
import json
import test_tabs { BrowserTab, css, open_tab }

import ./rules/fixtures { ranch, ranch_wing }
import ./rules/guideline { Guideline }
import ./rules/project { Project }
import ./rules/property { House, Property, Structure }
import ./rules/wing { Wing }

pub fn open_ranch(
  guidelines: List<Guideline>,
  house: House = ranch.house,
  wing: Wing = ranch_wing,
  structures: List<Structure> = [],
) -> BrowserTab {
  project = Project { property: Property { ..ranch, house, structures }, wing, guidelines }
  tab = open_tab("/")
  tab.store(:local, "project", json.encode(project))
  tab
}

pub fn stored_project(tab: BrowserTab) -> Project? {
  json.try_decode<Project>(try tab.stored(:local, "project"))
}

pub fn findings(tab: BrowserTab) -> List<Text> {
  titles = tab.texts(css(".finding h3"))
  (statuses, outcomes) = (tab.texts(css(".finding .badge")), tab.texts(css(".finding .outcome")))
  List.filled_by(titles.size, index => "{titles[index]}, {statuses[index]}: {outcomes[index]}")
}

// The measurements on the submission.
pub fn figures(tab: BrowserTab) -> List<Text> {
  (labels, values) = (tab.texts(css(".measurements dt")), tab.texts(css(".measurements dd")))
  List.filled_by(labels.size, index => "{labels[index]}: {values[index]}")
}

// Types in a field, and then presses Enter, which is when the entry is used.
pub fn enter(tab: BrowserTab, field: Str, text: Str) {
  tab.type(field, text)
  tab.press("enter")
}

pub fn headline(tab: BrowserTab) -> Text { tab.texts(css(".verdict h2")).join("") }

// What's found is the same on the screen and on the submission.
pub fn on_both(tab: BrowserTab, selector: Str) -> List<Text> {
  shown = tab.texts(css(selector))
  tab.click("Submission")
  expect tab.texts(css(".sheet {selector}")) == shown
  tab.click("Design")
  shown
}
