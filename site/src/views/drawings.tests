import test_tabs { BoundingBox, BrowserTab, css, open_tab, role }

import ../rules/addition { Addition }
import ../rules/fixtures { corner_wing, drawn_site, ranch, ranch_wing }
import ../rules/ground { Side }
import ../rules/length { length_text }
import ../rules/project { Project }
import ../rules/property { House }
import ../rules/wing { Wing }
import ../steps { depth_field, enter, open_ranch, store_project }

with test_tabs

const plan = css(".drawing:first-child > svg")
const labels = css(".drawing:first-child text:not(.sign)")

fn open_submission() -> BrowserTab {
  tab = open_tab("/")
  tab.click("Submission")
  tab
}

// A figure may have a name before it.
fn without_name(label: Str) -> Text { label.cut_text(": ").1 else label }
fn plan_figures(tab: BrowserTab) -> List<Text> { tab.texts(labels).map(without_name).sorted() }

fn are_apart(one: BoundingBox, other: BoundingBox) -> Bool {
  max(one.x, other.x) > min(one.x + one.width, other.x + other.width)
    or max(one.y, other.y) > min(one.y + one.height, other.y + other.height)
}

fn expect_legible(tab: BrowserTab) {
  (frame, texts, boxes) = (tab.bounding_box(plan), tab.texts(labels), tab.bounding_boxes(labels))
  for index, box in boxes {
    expect boxes[..index].all(other => are_apart(box, other))
    expect frame.x <= box.x and box.x + box.width <= frame.x + frame.width
    expect frame.y <= box.y and box.y + box.height <= frame.y + frame.height

    // The letters are 14 high on a plan that's 440 wide. Only the shortest figures are narrower.
    expect texts[index].size <= 3 or min(box.width, box.height) >= frame.width * 14.0 / 440.0
  }
}

test "the drawings are dimensioned, and follow the wing to another side" {
  tab = open_tab("/")
  enter(tab, depth_field, "11")
  tab.click(role(:button, "Right"))
  tab.click("Submission")
  expect tab.texts(css("figcaption"))[1..] == ["Right elevation", "Front elevation"]
  expect tab.texts(css(".drawing:nth-child(1) [data-purpose] text"))
    == ["58'", "95'", "32'", "4'", "43'", "20'", "11'"]
  expect tab.texts(css(".drawing:nth-child(2) [data-purpose] text"))
    == ["Front line", "Rear line", "20'", `24' 8"`]
  expect tab.texts(css(".drawing:nth-child(3) [data-purpose] text"))
    == ["Left line", "Right line", "11'", `24' 8"`]
}

test "no label on the site plan is written over another, for a small wing near a line" {
  set_time_limit(120s)
  wing = Wing { ..ranch_wing, side: each(Side.all), offset: 6, width: 102, depth: 66 }
  tab = open_ranch([], wing: wing)
  tab.click("Submission")
  expect tab.texts(css(".drawing:first-child [data-purpose] text"))[5..] == [`8' 6"`, `5' 6"`]
  expect_legible(tab)
}

test "a figure that has no room on the site plan is listed under it, by name" {
  house = House { ..ranch.house, from_left: 90 }
  tab = open_ranch([], house: house, wing: Wing { ..corner_wing, width: 144, depth: 126 })
  tab.click("Submission")
  expect tab.texts(css(".drawing:first-child [data-purpose] text"))
    == ["60'", "100'", `12' 6"`, `39' 6"`, `35' 6"`, "12'"]
  expect tab.texts(css(".drawing:first-child > svg > text:not(.sign)"))
    == [`Addition's depth: 10' 6"`]
}

test "all seven of the site plan's figures can be read on a large lot" {
  set_time_limit(120s)
  (lot_width, lot_depth, from_left, distances) = each(
    (100, 200, 570, [`75' 6"`, `139' 6"`]),
    (150, 290, 1170, [`125' 6"`, `229' 6"`]),
    (500, 500, 5370, [`475' 6"`, `439' 6"`]),
  )

  tab = open_submission()
  house = House { ..ranch.house, from_left }
  property = Property { ..ranch, lot_width: lot_width * 12, lot_depth: lot_depth * 12, house }
  wing = Wing { ..corner_wing, width: 144, depth: 126 }
  store_project(tab, Project { property, wing, guidelines: [] })

  figures: List<Text> = [
    "{lot_width}'",
    "{lot_depth}'",
    distances[0],
    distances[1],
    `12' 6"`,
    "12'",
    `10' 6"`,
  ]
  for is_printing in [false, true] {
    tab.set_printing(is_printing)
    expect plan_figures(tab) == figures.sorted()
    expect_legible(tab)
  }
}

test "on any lot, the site plan has every figure, whole and clear of the others" {
  set_time_limit(240s)
  batch = each(0..4)
  tab = open_submission()
  for seed in 20 * batch..20 * (batch + 1) {
    (property, wing) = drawn_site(seed)
    store_project(tab, Project { property, wing, guidelines: [] })
    footprint = Addition(property.house, wing).footprint
    gaps = wing.facings().map(side => footprint.gap_to(property.lot(), side)).filter(gap => gap > 0)
    sizes: List<Int> = [property.lot_width, property.lot_depth, wing.width, wing.depth]
    expect plan_figures(tab) == (sizes + gaps).map(length_text).sorted()
    expect_legible(tab)
  }
}

test "a small wing's height is clear of its width in the elevation of a long house" {
  tab = open_submission()
  house = House { ..ranch.house, from_left: 1200, width: 1800 }
  (property, wing) =
    (Property { ..ranch, lot_width: 4800, house }, Wing { ..ranch_wing, width: 102 })
  store_project(tab, Project { property, wing, guidelines: [] })
  figures = css(".drawing:nth-child(2) text:not([data-purpose=lot_line] *)")
  expect tab.texts(figures).map(without_name).sorted() == [`11' 2"`, `8' 6"`]
  boxes = tab.bounding_boxes(figures)
  expect are_apart(boxes[0], boxes[1])
}

test "the picture of the model has the whole lawn in it" {
  set_time_limit(120s)
  tab = open_ranch([], wing: Wing { ..ranch_wing, side: each(Side.all), depth: 96 })
  tab.click("Submission")
  frame = tab.bounding_box(css(".portrait > svg"))
  lawn = tab.bounding_box(css(".portrait [data-paint=lawn]"))
  expect frame.x < lawn.x and lawn.x + lawn.width < frame.x + frame.width
  expect frame.y < lawn.y and lawn.y + lawn.height < frame.y + frame.height
}
