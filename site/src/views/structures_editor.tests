import test_tabs { BrowserTab, css }

import ../rules/fixtures { corner_wing, garage, garden_shed, to_remove }
import ../rules/guideline { Guideline }
import ../rules/limits { percent }
import ../steps { figures, findings, on_both, open_ranch, verdict_notes }

with test_tabs

const mark = "To be removed"

fn open_lot(structures: List<Structure>, guidelines: List<Guideline> = []) -> BrowserTab {
  tab = open_ranch(guidelines, wing: corner_wing, structures: structures)
  tab.click("Lot & house")
  tab
}

fn coverage(share: Int) -> Guideline {
  Guideline { kind: :coverage, limit: share * percent, counts_overhang: false }
}

fn toggle_mark(tab: BrowserTab, name: Str) {
  tab.click("Edit {name}")
  tab.click(mark)
}

test "each marked structure is named under the verdict, in the order entered" {
  set_time_limit(120s)
  tab = open_lot([garden_shed, garage])
  toggle_mark(tab, "Garage")
  expect verdict_notes(tab) == ["Garage is to be removed."]
  toggle_mark(tab, "Shed")
  expect verdict_notes(tab) == ["Shed is to be removed.", "Garage is to be removed."]
  toggle_mark(tab, "Shed")
  expect verdict_notes(tab) == ["Garage is to be removed."]
}

test "both lists of other structures say which are to be removed" {
  tab = open_lot([to_remove(garden_shed), garage])
  expect tab.texts(css(".folding-row small")) == ["10' × 12' (to be removed)", "20' × 20'"]
  tab.click("Submission")
  expect figures(tab).has("Other structures: Shed 10' × 12' (to be removed), Garage 20' × 20'")
}

test "a mark takes a structure off the proposed coverage, and is one step for Undo" {
  broken = "Lot coverage, Broken: 1,720 sq ft, 28.7% of the lot"
  tab = open_lot([garden_shed], guidelines: [coverage(27)])
  expect findings(tab) == [broken]
  toggle_mark(tab, "Shed")
  expect findings(tab) == ["Lot coverage, Met: 1,600 sq ft, 26.7% of the lot"]
  expect tab.texts(css(".verdict ~ .note")) == ["Shed is to be removed."]
  tab.press("ctrl+z")
  expect findings(tab) == [broken] and tab.count(css(".note")) == 0
  expect not tab.is_checked(mark) and tab.is_disabled("Undo")
  tab.click("Redo")
  expect tab.is_checked(mark)
}

test "a mark outlasts a reload, and a new structure has none" {
  tab = open_lot([garden_shed])
  toggle_mark(tab, "Shed")
  tab.reload()
  tab.click("Lot & house")
  tab.click("Edit Shed")
  expect tab.is_checked(mark)
  tab.click("Add a structure")
  expect not tab.is_checked(mark)
}

test "the smaller size gains the ground that a marked structure gives up" {
  tab = open_lot([garden_shed], guidelines: [coverage(25)])
  expect tab.is_visible("Keeps 180 sq ft of the proposed 400 sq ft.")
  toggle_mark(tab, "Shed")
  expect tab.is_visible("Keeps 300 sq ft of the proposed 400 sq ft.")
  expect on_both(tab, ".suggestion .note") == []
}

test "a marked structure blocks no way" {
  setback = Guideline { kind: :setback, side: :right, limit: 181, counts_overhang: false }
  tab = open_lot([garage], guidelines: [setback])
  expect tab.count(css(".ways")) == 0
  toggle_mark(tab, "Garage")
  expect on_both(tab, ".ways p") == [`Slide it 5' 1" toward the left line.`]
}

fn coverage_rows(structures: List<Structure>) -> List<Text> {
  tab = open_lot(structures)
  tab.click("Submission")
  figures(tab).filter(figure => figure.ends_with("%"))
}

test "a Removed row follows each Now row, but only while a structure is marked" {
  expect coverage_rows([to_remove(garden_shed)]) == [
    "Now, to walls: 1,320 sq ft, 22.0%",
    "Removed, to walls: 120 sq ft, 2.0%",
    "Proposed, to walls: 1,600 sq ft, 26.7%",
    "Now, with overhangs: 1,512 sq ft, 25.2%",
    "Removed, with overhangs: 168 sq ft, 2.8%",
    "Proposed, with overhangs: 1,784 sq ft, 29.8%",
  ]
  expect coverage_rows([garden_shed]) == [
    "Now, to walls: 1,320 sq ft, 22.0%",
    "Proposed, to walls: 1,720 sq ft, 28.7%",
    "Now, with overhangs: 1,512 sq ft, 25.2%",
    "Proposed, with overhangs: 1,952 sq ft, 32.6%",
  ]
}

test "the Removed rows take in every marked structure" {
  rows = coverage_rows([to_remove(garden_shed), to_remove(garage)])
  expect rows.filter(row => row.starts_with("Removed"))
    == ["Removed, to walls: 520 sq ft, 8.7%", "Removed, with overhangs: 568 sq ft, 9.5%"]
}

test "a marked structure that runs past the lot line is pointed out, and counts as far as that" {
  tab = open_lot([to_remove(Structure { ..garden_shed, from_left: 55 * 12 })])
  tab.click("Submission")
  expect tab.texts(css(".verdict ~ p"))
    == ["Shed is to be removed.", "Shed runs past the lot line."]
  expect figures(tab).filter(figure => figure.ends_with("%")) == [
    "Now, to walls: 1,260 sq ft, 21.0%",
    "Removed, to walls: 60 sq ft, 1.0%",
    "Proposed, to walls: 1,600 sq ft, 26.7%",
    "Now, with overhangs: 1,428 sq ft, 23.8%",
    "Removed, with overhangs: 84 sq ft, 1.4%",
    "Proposed, with overhangs: 1,784 sq ft, 29.8%",
  ]
}

test "each marked structure is outlined in the model and on the site plan" {
  outline = "[data-paint=removed]"
  tab = open_lot([to_remove(garden_shed), to_remove(garage)])
  expect tab.count(css(".model {outline}")) == 2
  tab.click("Submission")
  expect tab.count(css(".portrait {outline}")) == 2
  expect tab.count(css(".drawing:first-child {outline}")) == 2
}
