import test_tabs { BrowserTab, css }

import ../rules/fixtures { garage, garden_shed, ranch_wing, to_remove }
import ../rules/guideline { Guideline }
import ../rules/wing { Wing }
import ../steps { figures, on_both, open_ranch }

with test_tabs

const mark = "To be removed"

fn open_lot(structures: List<Structure>, guidelines: List<Guideline> = []) -> BrowserTab {
  tab = open_ranch(guidelines, wing: Wing { ..ranch_wing, offset: 0 }, structures: structures)
  tab.click("Lot & house")
  tab
}

fn toggle_mark(tab: BrowserTab, name: Str) {
  tab.click("Edit {name}")
  tab.click(mark)
}

fn notes(tab: BrowserTab) -> List<Text> { on_both(tab, ".verdict ~ .note") }

test "each marked structure is named under the verdict, in the order entered" {
  set_time_limit(120s)
  tab = open_lot([garden_shed, garage])
  toggle_mark(tab, "Garage")
  expect notes(tab) == ["Garage is to be removed."]
  toggle_mark(tab, "Shed")
  expect notes(tab) == ["Shed is to be removed.", "Garage is to be removed."]
  toggle_mark(tab, "Shed")
  expect notes(tab) == ["Garage is to be removed."]
}

test "both lists of other structures say which are to be removed" {
  tab = open_lot([to_remove(garden_shed), garage])
  expect tab.texts(css(".entry small")) == ["10' × 12' (to be removed)", "20' × 20'"]
  tab.click("Submission")
  expect figures(tab).has("Other structures: Shed 10' × 12' (to be removed), Garage 20' × 20'")
}

test "a mark is one step for Undo" {
  tab = open_lot([garden_shed])
  toggle_mark(tab, "Shed")
  tab.press("ctrl+z")
  expect not tab.is_checked(mark) and tab.is_disabled("Undo")
  tab.click("Redo")
  expect tab.is_checked(mark)
}

test "a mark outlasts a reload, and a new structure has none" {
  tab = open_lot([garden_shed])
  toggle_mark(tab, "Shed")
  tab.reload()
  tab.click("Lot & house")
  tab.click("Edit Shed")
  expect tab.is_checked(mark)
  tab.click("Add a structure")
  expect not tab.is_checked(mark)
}
