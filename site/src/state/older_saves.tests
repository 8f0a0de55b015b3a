// What earlier versions of the page saved, in the browser or in a file, still opens.
import test_tabs { BrowserTab, css, open_tab }

import ../rules/fixtures { ranch, ranch_wing }
import ../rules/guideline { Guideline }
import ../rules/limits
import ../steps {
  bring_back, choose, open_as_guidelines, open_ranch, open_text, store_text, stored_project,
}
import ./files { guidelines_in }

with test_tabs

// The page wrote these when shares and angles were whole numbers.
const whole_guidelines = """
  "guidelines":[
  \{"kind":"coverage","note":"4.2","side":"left","limit":27,"counts_overhang":false,"angle":45,"inset":0},
  \{"kind":"floor_area","note":"","side":"left","limit":500,"counts_overhang":true,"angle":45,"inset":0},
  \{"kind":"daylight","note":"","side":"right","limit":96,"counts_overhang":true,"angle":45,"inset":60},
  \{"kind":"coverage","note":"","side":"left","counts_overhang":true,"angle":45,"inset":0}]
  """

const whole_project = """
  \{"owner":"","address":"","property":\{"lot_width":720,"lot_depth":1200,"house":\{"from_left":120,
  "from_front":240,"width":480,"depth":360,"stories":1,"wall_height":108,"roof":"side_gable",
  "pitch":6,"overhang":12,"windows":[]},"structures":[]},"wing":\{"side":"rear","offset":120,
  "width":240,"depth":240,"stories":1,"story_height":108,"roof":"gable","pitch":6,"overhang":12,
  "windows":\{"style":"standard","left":1,"outer":2,"right":0}},{whole_guidelines}}
  """

const same_limits: List<Text> = [
  "At most 27% of the lot is built on, not counting overhangs (4.2).",
  "The house and addition total at most 500% of the lot's area.",
  "Under a 45° plane from 8' above a point 5' inside the line, counting overhangs.",
  "No limit entered, counting overhangs.",
]

fn requirements(tab: BrowserTab) -> List<Text> {
  tab.click("Guidelines")
  tab.texts(css(".folding-row small"))
}

type OldSave = stored | replaced | project | guidelines | project_as_guidelines

test "whatever was saved in whole numbers opens with the same limits, and keeps them" {
  set_time_limit(120s)
  tab = open_tab("/")
  tab.click("Pause")
  old_save = each(OldSave.all)
  match old_save {
    :stored => store_text(tab, whole_project)
    :replaced => {
      store_text(tab, whole_project, slot: "replaced project")
      choose(tab, bring_back)
    }
    :project => open_text(tab, whole_project)
    :guidelines => open_text(tab, "\{{whole_guidelines}}")
    :project_as_guidelines => open_as_guidelines(tab, whole_project)
  }

  if old_save is :stored | :replaced | :project {
    expect stored_project(tab)?.property == ranch and stored_project(tab)?.wing == ranch_wing
  }

  // Saving them again, in the browser or in either kind of file, mustn't convert them twice.
  tab.reload()
  tab.click("Shed")
  choose(tab, "Save the project as a file")
  tab.click("Guidelines")
  tab.click("Save guidelines")
  saves = tab.downloads().map(file => file.body)
  tab.reload()
  expect requirements(tab) == same_limits
  for index, saved in saves {
    other = open_tab("/", browser: "other {index}")
    open_text(other, saved)
    expect requirements(other) == same_limits
  }
}

test "any whole share or angle that an older file could hold is kept" (
  whole: limits.Distance,
  kind: guideline.Kind,
) {
  angle = each(10, 63, 80)
  text = "\{\"guidelines\":[\{\"kind\":\"{kind.name}\",\"limit\":{whole},\"angle\":{angle}}]}"
  limit = if kind is :coverage | :floor_area { 10 * whole } else { whole }
  expect guidelines_in(text) == [Guideline { kind, limit, angle: 10 * angle }]
}

test "a project that's already in the browser isn't lost for a length limit over 500'" {
  tab = open_ranch([Guideline { kind: :height, limit: 6001 }])
  tab.reload()
  expect requirements(tab) == [`At most 500' 1" tall.`]
}

const older_structures = """
  "structures":[\{"name":"Shed","from_left":24,"from_front":1020,"width":120,"depth":144,
  "wall_height":84,"overhang":12}]
  """

test "a project from before structures could be marked opens with none to be removed" {
  older = whole_project.replace(`"structures":[]`, older_structures)
  tab = open_tab("/")
  if each(true, false) { store_text(tab, older) } else { open_text(tab, older) }
  tab.click("Lot & house")
  expect tab.texts(css(".folding-row :is(strong, small)")) == ["Shed", "10' × 12'"]
  expect tab.count(css(".note")) == 0
}
