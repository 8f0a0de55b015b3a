// The editor and the submission both point out what's left of the made-up example.
import test_tabs { BrowserTab, css, open_tab }

import ../rules/example { blank, example }
import ../rules/guideline { Guideline }
import ../rules/project { Project }
import ../rules/property { Property }
import ../steps { choose, findings, open_project, open_text, store_project, stored_project }

with test_tabs

const keep_link = "Enter your own house, and keep these guidelines"

const house_warning = "The lot and house are the page's example, and not a real property."

const guidelines_warning =
  "Checked against the page's example guidelines, and not a neighborhood's."

fn warnings(tab: BrowserTab) -> List<Text> {
  tab.click("Submission")
  shown = tab.texts(css(".sheet .alert.warning"))
  tab.click("Design")
  shown
}

test "a reviewer's guidelines don't hide that the house is made up, and go on to a new project" {
  guidelines: List<Guideline> = [Guideline { kind: :setback, side: :rear, limit: 25 * 12 }]
  reviewer = open_project(Project { ..blank, guidelines })
  reviewer.click("Guidelines")
  reviewer.click("Save guidelines")
  tab = open_tab("/", browser: "owner")
  open_text(tab, reviewer.downloads()[0].body)
  expect tab.texts(css(".welcome")) == ["This is an example. {keep_link}"]
  expect warnings(tab) == [house_warning]

  tab.click(keep_link)
  expect stored_project(tab) == Project { ..blank, guidelines } and tab.is_visible("Lot width")
  expect findings(tab) == [`Rear setback, Met: 29' 6" from the line`]
  expect warnings(tab).is_empty()
  tab.click("Undo")
  expect stored_project(tab) == Project { ..example, guidelines }
}

test "the house and the guidelines are each pointed out exactly while they're the example's" {
  set_time_limit(120s)
  (is_made_up, home) = (true, example.property)
  (has_made_up_house, property) = each(
    (is_made_up, home),
    (not is_made_up, Property { ..home, lot_depth: home.lot_depth + 1 }),
    (not is_made_up, Property { ..home, house: blank.property.house }),
    (not is_made_up, Property { ..home, structures: [] }),
  )

  (has_made_up_guidelines, guidelines) = each(
    (is_made_up, example.guidelines),
    (not is_made_up, example.guidelines.reversed()),
    (not is_made_up, List<Guideline>()),
  )

  tab = open_tab("/")
  tab.click("Pause")
  project = Project { owner: "Ada Okafor", property, wing: blank.wing, guidelines }
  store_project(tab, project)
  shown = warnings(tab)
  expect shown.has(house_warning) == has_made_up_house
  expect shown.has(guidelines_warning) == has_made_up_guidelines
  expect tab.count(css(".welcome")) == if has_made_up_house { 1 } else { 0 }

  // The link never drops real guidelines, nor keeps made-up ones.
  if has_made_up_house {
    tab.click(if has_made_up_guidelines { "Enter your own house" } else { keep_link })
    expect stored_project(tab)
      == if has_made_up_guidelines { blank } else { Project { ..blank, guidelines } }
    tab.click("Undo")
    expect stored_project(tab) == project
  }

  choose(tab, "Start a new project")
  expect stored_project(tab) == blank
}
