import test_tabs { BrowserTab, css, open_tab, wait }

import ../rules/fixtures { garage, garden_shed, ranch, ranch_wing, to_remove }
import ../rules/limits
import ../rules/property { Property, Structure }
import ../steps {
  enter, findings, headline, open_project, open_ranch, store_project, store_text, stored_project,
}

with test_tabs

fn open_text(tab: BrowserTab, bytes: [u8]) {
  tab.add_file("saved.json", "application/json", bytes)
  tab.type(css(".bar input[type=file]"), "saved.json")
  wait(100ms)
}

test "a new project has no limits left over from the example, and can be undone" {
  tab = open_tab("/")
  tab.click("Enter your own house")
  expect tab.is_visible("Lot width")
  expect tab.texts(css(".verdict > *"))
    == ["No guideline was measured", "0 met, 0 broken, 9 unchecked"]
  tab.click("Undo")
  expect headline(tab) == "Breaks 3 guidelines"
}

test "a saved project opens in another browser" {
  tab = open_tab("/")
  tab.click("Use this size")
  tab.click("Project")
  tab.click("Save the project as a file")
  other = open_tab("/", browser: "reviewer")
  open_text(other, tab.downloads()[0].body)
  expect findings(other) == findings(tab)
  expect headline(other) == "Meets every measured guideline"
}

test "a reviewer's guidelines replace a homeowner's, and leave the wing alone" {
  reviewer = open_tab("/")
  reviewer.click("Guidelines")
  reviewer.click("Edit Height")
  enter(reviewer, "Greatest height", "20")
  reviewer.click("Save guidelines")
  owner = open_tab("/", browser: "owner")
  enter(owner, "Pitch", "6")
  open_text(owner, reviewer.downloads()[0].body)
  expect findings(owner).has("Height, Broken: 23' tall, 3' too tall")
}

test "a file that's damaged or isn't ours changes nothing" {
  tab = open_tab("/")
  damaged = json.encode(blank).replace(`"lot_width":696`, `"lot_width":-1`)
  open_text(tab, each("hello", "\{}", damaged[..]))
  expect tab.has_text(css(".toast"), "That isn't a project or guidelines")
  expect tab.is_disabled("Undo")
}

fn open_as_guidelines(tab: BrowserTab, bytes: [u8]) {
  tab.click("Guidelines")
  tab.add_file("saved.json", "application/json", bytes)
  tab.type(css(".editor input[type=file]"), "saved.json")
  wait(100ms)
}

test "Open guidelines takes only the guidelines from a neighbor's whole project" {
  tab = open_tab("/")
  enter(tab, "Pitch", "6")
  neighbors = Project { ..blank, guidelines: [Guideline { kind: :height, limit: 240 }] }
  open_as_guidelines(tab, json.encode(neighbors))
  expect findings(tab) == ["Height, Broken: 23' tall, 3' too tall"]
}

test "whatever file is opened as guidelines, nothing but the guidelines changes" {
  // Their project differs from ours in every field.
  theirs = each(example, Project { ..example, guidelines: [] })
  ours = Project { ..blank, owner: "Ada Okafor", address: "12 Elm St" }
  tab = open_project(ours)
  guidelines = theirs.guidelines
  open_as_guidelines(tab, each(json.encode(theirs), json.encode(GuidelinesFile { guidelines })))
  expect stored_project(tab) == Project { ..ours, guidelines }
}

test "guidelines with the neighborhood's full wording open again once they're saved" {
  wording = "Siding and trim match the existing house. ".repeat(60)
  guidelines = List.filled(40, Guideline { kind: :judged, note: wording })
  reviewer = open_project(Project { ..example, guidelines })
  reviewer.click("Guidelines")
  reviewer.click("Save guidelines")
  owner = open_tab("/", browser: "owner")
  open_as_guidelines(owner, reviewer.downloads()[0].body)
  expect owner.has_text(css(".toast"), "Opened 40 guidelines.")
}

test "the largest project that a browser keeps opens again from either kind of file" {
  set_time_limit(120s)

  // A browser keeps about five million bytes for a site.
  guidelines: List<Guideline> = [Guideline { kind: :judged, note: "屋".repeat(1_600_000) }]
  tab = open_tab("/")
  tab.click("Pause")
  store_project(tab, Project { ..example, guidelines })
  for button in each(["Project", "Save the project as a file"], ["Guidelines", "Save guidelines"]) {
    tab.click(button)
  }

  other = open_tab("/", browser: "other")
  open_text(other, tab.downloads()[0].body)
  expect findings(other) == ["Reviewer's judgment, Unchecked: For a reviewer to judge"]
}

fn choose(tab: BrowserTab, item: Str) {
  tab.click("Project")
  tab.click(item)
}

const bring_back = "Bring back the replaced project"

test "a look at the example doesn't lose the project when the page is reloaded" {
  tab = open_tab("/")
  tab.click("Enter your own house")
  enter(tab, "Lot width", "71")
  choose(tab, "Load the example")
  tab.reload()
  expect tab.is_disabled("Undo")
  choose(tab, bring_back)
  tab.click("Lot & house")
  expect tab.value("Lot width") == "71'"
}

type Replacement = new_project | the_example | project_file | guidelines_file

test "however a project is replaced, it can be brought back when Undo no longer can" {
  set_time_limit(120s)
  ours = Project { ..blank, owner: "Ada Okafor" }
  theirs = Project { ..example, owner: "Bo Lind" }
  tab = open_tab("/")
  tab.click("Pause")
  store_project(tab, ours)
  match each(Replacement.all) {
    :new_project => choose(tab, "Start a new project")
    :the_example => {
      // The example is nobody's work, so replacing that in turn mustn't push ours out.
      choose(tab, "Load the example")
      tab.click("Enter your own house")
    }
    :project_file => open_text(tab, json.encode(theirs))
    :guidelines_file => open_as_guidelines(tab, json.encode(theirs))
  }

  tab.reload()
  replacement = stored_project(tab)
  choose(tab, bring_back)
  expect stored_project(tab) == ours

  // Bringing it back loses nothing either.
  tab.reload()
  if replacement != blank {
    choose(tab, bring_back)
    expect stored_project(tab) == replacement
  }
}

// The page wrote these when shares and angles were whole numbers.
const whole_guidelines = """
  "guidelines":[
  \{"kind":"coverage","note":"4.2","side":"left","limit":27,"counts_overhang":false,"angle":45,"inset":0},
  \{"kind":"floor_area","note":"","side":"left","limit":500,"counts_overhang":true,"angle":45,"inset":0},
  \{"kind":"daylight","note":"","side":"right","limit":96,"counts_overhang":true,"angle":45,"inset":60},
  \{"kind":"coverage","note":"","side":"left","counts_overhang":true,"angle":45,"inset":0}]
  """

const whole_project = """
  \{"owner":"","address":"","property":\{"lot_width":720,"lot_depth":1200,"house":\{"from_left":120,
  "from_front":240,"width":480,"depth":360,"stories":1,"wall_height":108,"roof":"side_gable",
  "pitch":6,"overhang":12,"windows":[]},"structures":[]},"wing":\{"side":"rear","offset":120,
  "width":240,"depth":240,"stories":1,"story_height":108,"roof":"gable","pitch":6,"overhang":12,
  "windows":\{"style":"standard","left":1,"outer":2,"right":0}},{whole_guidelines}}
  """

const same_limits: List<Text> = [
  "At most 27% of the lot is built on, not counting overhangs (4.2).",
  "The house and addition total at most 500% of the lot's area.",
  "Under a 45° plane from 8' above a point 5' inside the line, counting overhangs.",
  "No limit entered, counting overhangs.",
]

fn requirements(tab: BrowserTab) -> List<Text> {
  tab.click("Guidelines")
  tab.texts(css(".entry small"))
}

type OldSave = stored | replaced | project | guidelines | project_as_guidelines

test "whatever was saved in whole numbers opens with the same limits, and keeps them" {
  set_time_limit(120s)
  tab = open_tab("/")
  tab.click("Pause")
  old_save = each(OldSave.all)
  match old_save {
    :stored => store_text(tab, whole_project)
    :replaced => {
      store_text(tab, whole_project, slot: "replaced project")
      choose(tab, bring_back)
    }
    :project => open_text(tab, whole_project)
    :guidelines => open_text(tab, "\{{whole_guidelines}}")
    :project_as_guidelines => open_as_guidelines(tab, whole_project)
  }

  if old_save is :stored | :replaced | :project {
    expect stored_project(tab)?.property == ranch and stored_project(tab)?.wing == ranch_wing
  }

  // Saving them again, in the browser or in either kind of file, mustn't convert them twice.
  tab.reload()
  tab.click("Shed")
  choose(tab, "Save the project as a file")
  tab.click("Guidelines")
  tab.click("Save guidelines")
  saves = tab.downloads().map(file => file.body)
  tab.reload()
  expect requirements(tab) == same_limits
  for index, saved in saves {
    other = open_tab("/", browser: "other {index}")
    open_text(other, saved)
    expect requirements(other) == same_limits
  }
}

test "a project's file keeps its marks, and can't mark a wall that has a window" {
  var marked = blank
  marked.property.house.set_windowless(:rear, true)
  expect json.try_decode<Project>(json.encode(marked)) == marked
  edited = json.encode(example).replace(`"windowless":[]`, `"windowless":["rear"]`)
  expect json.try_decode<Project>(edited) is none
}

test "any whole share or angle that an older file could hold is kept" (
  whole: limits.Distance,
  kind: guideline.Kind,
) {
  angle = each(10, 63, 80)
  text = "\{\"guidelines\":[\{\"kind\":\"{kind.name}\",\"limit\":{whole},\"angle\":{angle}}]}"
  limit = if kind is :coverage | :floor_area { 10 * whole } else { whole }
  expect guidelines_in(text) == [Guideline { kind, limit, angle: 10 * angle }]
}

test "a file with a length limit over 500' is refused, however it's opened" {
  set_time_limit(120s)
  guidelines: List<Guideline> = [
    Guideline { kind: :height, limit: 300 },
    Guideline { kind: :setback, limit: 6001 },
  ]

  text =
    each(json.encode(Project { ..blank, guidelines }), json.encode(GuidelinesFile { guidelines }))
  tab = open_tab("/")
  if each(true, false) { open_text(tab, text) } else { open_as_guidelines(tab, text) }

  expect tab.has_text(css(".toast"), "That isn't a project or guidelines")
  expect tab.is_disabled("Undo")
}

test "only a length is refused for being over 500'" {
  (kind, limit) = (each(guideline.Kind.all), each(6000, 6001, 60_000))
  guidelines: List<Guideline> = [Guideline { kind, limit }]
  is_too_long = limit > 6000 and kind is :setback | :daylight | :height | :privacy | :ridge
  expect guidelines_in(json.encode(GuidelinesFile { guidelines }))
    == if is_too_long { none } else { some(guidelines) }
}

test "a project that's already in the browser isn't lost for a length limit over 500'" {
  tab = open_ranch([Guideline { kind: :height, limit: 6001 }])
  tab.reload()
  expect requirements(tab) == [`At most 500' 1" tall.`]
}

test "a project's file keeps which structures are to be removed" {
  structures: List<Structure> = [to_remove(garden_shed), garage]
  tab = open_ranch([], structures: structures)
  choose(tab, "Save the project as a file")
  other = open_tab("/", browser: "reviewer")
  open_text(other, tab.downloads()[0].body)
  expect stored_project(other)?.property.structures == structures
  expect other.texts(css(".note")) == ["The addition runs into Garage.", "Shed is to be removed."]
}

const older_structures = """
  "structures":[\{"name":"Shed","from_left":24,"from_front":1020,"width":120,"depth":144,
  "wall_height":84,"overhang":12}]
  """

test "a project from before structures could be marked opens with none to be removed" {
  older = whole_project.replace(`"structures":[]`, older_structures)
  tab = open_tab("/")
  if each(true, false) { store_text(tab, older) } else { open_text(tab, older) }
  tab.click("Lot & house")
  expect tab.texts(css(".entry :is(strong, small)")) == ["Shed", "10' × 12'"]
  expect tab.count(css(".note")) == 0
}

const keep_link = "Enter your own house, and keep these guidelines"
const house_warning = "The lot and house are the page's example, and not a real property."

const guidelines_warning =
  "Checked against the page's example guidelines, and not a neighborhood's."

fn warnings(tab: BrowserTab) -> List<Text> {
  tab.click("Submission")
  shown = tab.texts(css(".sheet .alert.warning"))
  tab.click("Design")
  shown
}

test "a reviewer's guidelines don't hide that the house is made up, and go on to a new project" {
  guidelines: List<Guideline> = [Guideline { kind: :setback, side: :rear, limit: 25 * 12 }]
  tab = open_tab("/")
  open_text(tab, json.encode(GuidelinesFile { guidelines }))
  expect tab.texts(css(".welcome")) == ["This is an example. {keep_link}"]
  expect warnings(tab) == [house_warning]

  tab.click(keep_link)
  expect stored_project(tab) == Project { ..blank, guidelines } and tab.is_visible("Lot width")
  expect findings(tab) == [`Rear setback, Met: 29' 6" from the line`]
  expect warnings(tab).is_empty()
  tab.click("Undo")
  expect stored_project(tab) == Project { ..example, guidelines }
}

test "the house and the guidelines are each pointed out exactly while they're the example's" {
  set_time_limit(120s)
  (is_made_up, home) = (true, example.property)
  (has_made_up_house, property) = each(
    (is_made_up, home),
    (not is_made_up, Property { ..home, lot_depth: home.lot_depth + 1 }),
    (not is_made_up, Property { ..home, house: blank.property.house }),
    (not is_made_up, Property { ..home, structures: [] }),
  )

  (has_made_up_guidelines, guidelines) = each(
    (is_made_up, example.guidelines),
    (not is_made_up, example.guidelines.reversed()),
    (not is_made_up, List<Guideline>()),
  )

  tab = open_tab("/")
  tab.click("Pause")
  project = Project { owner: "Ada Okafor", property, wing: blank.wing, guidelines }
  store_project(tab, project)
  shown = warnings(tab)
  expect shown.has(house_warning) == has_made_up_house
  expect shown.has(guidelines_warning) == has_made_up_guidelines
  expect tab.count(css(".welcome")) == if has_made_up_house { 1 } else { 0 }

  // The link never drops real guidelines, nor keeps made-up ones.
  if has_made_up_house {
    tab.click(if has_made_up_guidelines { "Enter your own house" } else { keep_link })
    expect stored_project(tab)
      == if has_made_up_guidelines { blank } else { Project { ..blank, guidelines } }
    tab.click("Undo")
    expect stored_project(tab) == project
  }

  choose(tab, "Start a new project")
  expect stored_project(tab) == blank
}
