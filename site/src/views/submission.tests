import test_tabs { BrowserTab, css, open_tab }

import ../rules/example { example }
import ../rules/fixtures { ranch, ranch_wing }
import ../rules/guideline { Guideline }
import ../rules/project { Project }
import ../rules/property { House }
import ../rules/wing { Wing }
import ../steps { depth_field, enter, figures, findings, open_project, open_ranch }

with test_tabs

fn column(tab: BrowserTab, number: Int) -> List<Text> {
  tab.texts(css(".checklist tbody td:nth-child({number})"))
}

test "the submission gives the example's measurements" {
  tab = open_tab("/")
  enter(tab, depth_field, "21")
  enter(tab, "Facing left", "1")
  enter(tab, "Pitch", "6")
  tab.click("Submission")
  expect figures(tab) == [
    "Place: Rear wall, 15' from the right corner",
    "Width × depth: 20' × 21'",
    "Floor area: 840 sq ft, 2 stories",
    "Height: 23', walls 18'",
    `Roof: Gable, 6 in 12, 1' 6" overhang`,
    "Windows: 4 right, 6 rear, 2 left, each 3' × 4'",
    "Lot: 58' × 95', 5,510 sq ft",
    "House: 36' × 28', 2 stories",
    "House to lines: 24' front, 7' left",
    `Height: 27' 4", walls 18'`,
    `Roof: Gable, 8 in 12, 1' 6" overhang`,
    "Other structures: Deck 20' × 10', Shed 8' × 10'",
    `Front line: 52' to wall, 44' 6" to roof edge`,
    `Rear line: 22' to wall, 20' 6" to roof edge`,
    `Left line: 8' to wall, 6' 6" to roof edge`,
    `Right line: 30' to wall, 28' 6" to roof edge`,
    "Now, to walls: 1,288 sq ft, 23.4%",
    "Proposed, to walls: 1,638 sq ft, 29.8%",
    "Now, with overhangs: 1,478 sq ft, 26.9%",
    "Proposed, with overhangs: 1,888.8 sq ft, 34.3%",
  ]
}

test "the submission lists each guideline once, in the order entered, and the nearest size" {
  tab = open_tab("/")
  tab.click("Submission")
  expect column(tab, 1) == [
    "1. Front setback", "2. Rear setback", "3. Left setback", "4. Right setback",
    "5. Left daylight plane", "6. Right daylight plane", "7. Height", "8. Lot coverage",
    "9. Existing windows", "10. Reviewer's judgment",
  ]
  expect column(tab, 4).join(" ") == "Met Broken Met Met Broken Met Met Met Broken Unchecked"
  expect column(tab, 2)[1] == "At least 25' from the line, counting overhangs."
  expect column(tab, 3)[1] == `21' 6" from the line, 3' 6" too near`
  expect tab.texts(css(".suggestion .size")) == [`16' wide × 16' 6" deep, 2 stories`]
  expect tab.has_text(css(".sheet"), "example guidelines")
}

test "a submission with no guidelines says so, and doesn't pass" {
  tab = open_project(Project { ..example, guidelines: [] })
  tab.click("Submission")
  expect tab.texts(css(".checklist .table-message")) == ["No guidelines were entered."]
  expect tab.texts(css(".verdict h2")) == ["No guideline was measured"]
}

test "a long list of guidelines is all on the sheet, and not only the part in view" {
  guidelines = List.filled_by(120, index => Guideline { kind: :judged, note: "Rule {index}" })
  tab = open_project(Project { ..example, guidelines })
  tab.click("Submission")
  expect column(tab, 2) == List.filled_by(120, index => "Rule {index}")
}

test "a shed is as tall as where it meets the old slope, wherever its height is given" {
  // The roofs meet 7' 7.2" back and 15' 4" up. The old ridge is 21' 6" up.
  tab = open_ranch(
    [Guideline { kind: :height, limit: 184 }, Guideline { kind: :ridge, limit: 74 }],
    house: House { ..ranch.house, pitch: 10 },
    wing: Wing { ..ranch_wing, depth: 120, story_height: 96, roof: :shed, pitch: 5 },
  )

  expect findings(tab) == [`Height, Met: 15' 4" tall`, `Ridge below the house, Met: 6' 2" lower`]
  expect tab.count(css(".suggestion, [data-paint=too_tall]")) == 0
  tab.click("Guidelines")
  tab.click("Edit Height")
  enter(tab, "Greatest height", `15' 3"`)
  expect findings(tab)[0] == `Height, Broken: 15' 4" tall, 1" too tall`
  expect tab.count(css("[data-paint=too_tall]")) > 0
  tab.click("Submission")
  expect figures(tab).has(`Height: 15' 4", walls 8'`)
  expect tab.texts(css(".drawing [data-purpose] text")).count(label => label == `15' 4"`) == 2
}

test "an eave at the corner counts only as far back as it's built, wherever coverage is given" {
  // The old roof is 42' by 32', and the new one adds 29' by 14', less 28' by 1' under the old eave.
  tab = open_ranch(
    [Guideline { kind: :coverage, limit: 287 }],
    house: House { ..ranch.house, stories: 2, wall_height: 216, pitch: 4 },
    wing: Wing { ..ranch_wing, offset: 0, width: 300, depth: 144, pitch: 12, overhang: 24 },
  )

  expect findings(tab) == ["Lot coverage, Met: 1,722 sq ft, 28.7% of the lot"]
  tab.click("Submission")
  expect figures(tab).has("Proposed, with overhangs: 1,722 sq ft, 28.7%")
}
