// What README.md lists as known limits. If one of these is mended, take it off that list too.
import test_tabs { open_tab }

import ./rules/example { example }
import ./rules/fixtures { above_note, corner_wing, ranch }
import ./rules/guideline { Guideline }
import ./rules/project { Project }
import ./rules/property { House }
import ./rules/wing { Wing }
import ./steps { bring_back, choose, enter, findings, open_ranch, stored_project, verdict_notes }

with test_tabs

test "a ridge that's too tall by less than an inch can meet its guideline" {
  // The old ridge is 16' 6¼" up, and the new one 16' 7" or 16' 7¼".
  (width, finding) = each((364, "Met: Level with the house"), (365, `Broken: 1" taller`))
  tab = open_ranch(
    [Guideline { kind: :ridge, limit: 0 }],
    house: House { ..ranch.house, depth: 361 },
    wing: Wing { ..corner_wing, width },
  )

  expect findings(tab) == ["Ridge below the house, {finding}"]
  expect verdict_notes(tab) == [above_note]
}

test "a daylight plane is checked as sloping on, between its start and the lot line" {
  // The wing's 9' wall is 2' nearer the line than the start, where the plane is down to 10'.
  plane = Guideline { kind: :daylight, side: :right, limit: 144, inset: 60, counts_overhang: false }
  tab = open_ranch([plane], house: House { ..ranch.house, from_left: 204 }, wing: corner_wing)
  expect findings(tab) == ["Right daylight plane, Met: 1' under the plane"]
}

test "a wing that's slid by widening it doesn't slide back when it's narrowed" {
  (width, place) = ("Width along the house", "From the right corner")
  tab = open_tab("/")
  enter(tab, width, "36'")
  enter(tab, width, "20'")
  expect tab.value(place) == "0'"
  tab.click("Undo")
  tab.click("Undo")
  expect (tab.value(width), tab.value(place)) == ("20'", "15'")
}

test "changing the house's stories, and changing them back, can lose an inch of its walls" {
  tab = open_ranch([], house: House { ..ranch.house, stories: 2, wall_height: 209 })
  tab.click("Lot & house")
  tab.click("1 story")
  expect tab.value("Wall height") == `8' 8"`
  tab.click("2 stories")
  expect tab.value("Wall height") == `17' 4"`
}

test "only the last project that was replaced can be brought back after a reload" {
  tab = open_tab("/")
  tab.click("Enter your own house")
  enter(tab, "Lot width", "77'")
  choose(tab, "Load the example")
  tab.click("Addition")
  tab.click("Hip")
  choose(tab, "Load the example")
  tab.reload()
  choose(tab, bring_back)
  expect stored_project(tab) == Project { ..example, wing: Wing { ..example.wing, roof: :hip } }
  tab.click("Lot & house")
  expect tab.value("Lot width") == "58'"
}
