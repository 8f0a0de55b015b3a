// Opening files, and replacing the project. Files from earlier versions are in older_saves.tests.
import test_tabs { css, open_tab }

import ../rules/fixtures { garage, garden_shed, to_remove }
import ../rules/property { Structure }
import ../steps {
  bring_back, choose, enter, findings, headline, open_as_guidelines, open_project, open_ranch,
  open_text, store_project, stored_project,
}

with test_tabs

test "a new project has no limits left over from the example, and can be undone" {
  tab = open_tab("/")
  tab.click("Enter your own house")
  expect tab.is_visible("Lot width")
  expect tab.texts(css(".verdict > *"))
    == ["No guideline was measured", "0 met, 0 broken, 9 unchecked"]
  tab.click("Undo")
  expect headline(tab) == "Breaks 3 guidelines"
}

test "a saved project opens in another browser" {
  tab = open_tab("/")
  tab.click("Use this size")
  tab.click("Project")
  tab.click("Save the project as a file")
  other = open_tab("/", browser: "reviewer")
  open_text(other, tab.downloads()[0].body)
  expect findings(other) == findings(tab)
  expect headline(other) == "Meets every measured guideline"
}

test "a reviewer's guidelines replace a homeowner's, and leave the wing alone" {
  reviewer = open_tab("/")
  reviewer.click("Guidelines")
  reviewer.click("Edit Height")
  enter(reviewer, "Greatest height", "20")
  reviewer.click("Save guidelines")
  owner = open_tab("/", browser: "owner")
  enter(owner, "Pitch", "6")
  open_text(owner, reviewer.downloads()[0].body)
  expect findings(owner).has("Height, Broken: 23' tall, 3' too tall")
}

test "a file that's damaged or isn't ours changes nothing" {
  tab = open_tab("/")
  damaged = json.encode(blank).replace(`"lot_width":696`, `"lot_width":-1`)
  open_text(tab, each("hello", "\{}", damaged[..]))
  expect tab.has_text(css(".toast"), "That isn't a project or guidelines")
  expect tab.is_disabled("Undo")
}

test "Open guidelines takes only the guidelines from a neighbor's whole project" {
  tab = open_tab("/")
  enter(tab, "Pitch", "6")
  neighbors = Project { ..blank, guidelines: [Guideline { kind: :height, limit: 240 }] }
  open_as_guidelines(tab, json.encode(neighbors))
  expect findings(tab) == ["Height, Broken: 23' tall, 3' too tall"]
}

test "whatever file is opened as guidelines, nothing but the guidelines changes" {
  // Their project differs from ours in every field.
  theirs = each(example, Project { ..example, guidelines: [] })
  ours = Project { ..blank, owner: "Ada Okafor", address: "12 Elm St" }
  tab = open_project(ours)
  guidelines = theirs.guidelines
  open_as_guidelines(tab, each(json.encode(theirs), json.encode(GuidelinesFile { guidelines })))
  expect stored_project(tab) == Project { ..ours, guidelines }
}

test "guidelines with the neighborhood's full wording open again once they're saved" {
  wording = "Siding and trim match the existing house. ".repeat(60)
  guidelines = List.filled(40, Guideline { kind: :judged, note: wording })
  reviewer = open_project(Project { ..example, guidelines })
  reviewer.click("Guidelines")
  reviewer.click("Save guidelines")
  owner = open_tab("/", browser: "owner")
  open_as_guidelines(owner, reviewer.downloads()[0].body)
  expect owner.has_text(css(".toast"), "Opened 40 guidelines.")
}

test "the largest project that a browser keeps opens again from either kind of file" {
  set_time_limit(120s)

  // A browser keeps about five million bytes for a site.
  guidelines: List<Guideline> = [Guideline { kind: :judged, note: "屋".repeat(1_600_000) }]
  tab = open_tab("/")
  tab.click("Pause")
  store_project(tab, Project { ..example, guidelines })
  for button in each(["Project", "Save the project as a file"], ["Guidelines", "Save guidelines"]) {
    tab.click(button)
  }

  other = open_tab("/", browser: "other")
  open_text(other, tab.downloads()[0].body)
  expect findings(other) == ["Reviewer's judgment, Unchecked: For a reviewer to judge"]
}

test "a look at the example doesn't lose the project when the page is reloaded" {
  tab = open_tab("/")
  tab.click("Enter your own house")
  enter(tab, "Lot width", "71")
  choose(tab, "Load the example")
  tab.reload()
  expect tab.is_disabled("Undo")
  choose(tab, bring_back)
  tab.click("Lot & house")
  expect tab.value("Lot width") == "71'"
}

type Replacement = new_project | the_example | project_file | guidelines_file

test "however a project is replaced, it can be brought back when Undo no longer can" {
  set_time_limit(120s)
  ours = Project { ..blank, owner: "Ada Okafor" }
  theirs = Project { ..example, owner: "Bo Lind" }
  tab = open_tab("/")
  tab.click("Pause")
  store_project(tab, ours)
  match each(Replacement.all) {
    :new_project => choose(tab, "Start a new project")
    :the_example => {
      // The example is nobody's work, so replacing that in turn mustn't push ours out.
      choose(tab, "Load the example")
      tab.click("Enter your own house")
    }
    :project_file => open_text(tab, json.encode(theirs))
    :guidelines_file => open_as_guidelines(tab, json.encode(theirs))
  }

  tab.reload()
  replacement = stored_project(tab)
  choose(tab, bring_back)
  expect stored_project(tab) == ours

  // Bringing it back loses nothing either.
  tab.reload()
  if replacement != blank {
    choose(tab, bring_back)
    expect stored_project(tab) == replacement
  }
}

test "a project's file keeps its marks, and can't mark a wall that has a window" {
  var marked = blank
  marked.property.house.set_windowless(:rear, true)
  expect json.try_decode<Project>(json.encode(marked)) == marked
  edited = json.encode(example).replace(`"windowless":[]`, `"windowless":["rear"]`)
  expect json.try_decode<Project>(edited) is none
}

test "a file with a length limit over 500' is refused, however it's opened" {
  set_time_limit(120s)
  guidelines: List<Guideline> = [
    Guideline { kind: :height, limit: 300 },
    Guideline { kind: :setback, limit: 6001 },
  ]

  text =
    each(json.encode(Project { ..blank, guidelines }), json.encode(GuidelinesFile { guidelines }))
  tab = open_tab("/")
  if each(true, false) { open_text(tab, text) } else { open_as_guidelines(tab, text) }

  expect tab.has_text(css(".toast"), "That isn't a project or guidelines")
  expect tab.is_disabled("Undo")
}

test "only a length is refused for being over 500'" {
  (kind, limit) = (each(guideline.Kind.all), each(6000, 6001, 60_000))
  guidelines: List<Guideline> = [Guideline { kind, limit }]
  is_too_long = limit > 6000 and kind is :setback | :daylight | :height | :privacy | :ridge
  expect guidelines_in(json.encode(GuidelinesFile { guidelines }))
    == if is_too_long { none } else { some(guidelines) }
}

test "a project's file keeps which structures are to be removed" {
  structures: List<Structure> = [to_remove(garden_shed), garage]
  tab = open_ranch([], structures: structures)
  choose(tab, "Save the project as a file")
  other = open_tab("/", browser: "reviewer")
  open_text(other, tab.downloads()[0].body)
  expect stored_project(other)?.property.structures == structures
  expect other.texts(css(".note")) == ["The addition runs into Garage.", "Shed is to be removed."]
}
