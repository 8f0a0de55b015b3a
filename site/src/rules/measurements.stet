// The figures that a submission gives, whether or not a guideline asks for them.
import ./addition { Addition }
import ./coverage { area_now, area_proposed, area_removed }
import ./ground { Rect, Side }
import ./length { area_text, coverage_text, length_text }
import ./property { House, Property }
import ./wall { left_of }
import ./wording { percent_text, stories_text }

pub data Measurement { label: Text, value: Text }
pub data Group { key title: Text, rows: List<Measurement> }

pub fn measurements(property: Property, addition: Addition) -> List<Group> {
  [
    Group { title: "The addition", rows: addition_rows(property.house, addition) },
    Group { title: "Lot and house", rows: property_rows(property) },
    Group { title: "Addition to lot lines", rows: distance_rows(property.lot(), addition) },
    Group { title: "Lot coverage", rows: coverage_rows(property, addition) },
  ]
}

fn row(label: Str, value: Str) -> Measurement { Measurement { label, value } }

fn size_of(width: Int, depth: Int) -> Text { "{length_text(width)} × {length_text(depth)}" }

fn roof_text(shape: Str, pitch: Int, overhang: Int) -> Text {
  slope = if pitch == 0 { "" } else { ", {pitch} in 12" }
  "{shape}{slope}, {length_text(overhang)} overhang"
}

fn addition_rows(house: House, addition: Addition) -> List<Measurement> {
  (wing, style) = (addition.wing, addition.wing.windows.style)
  counts = wing.facings().map(side => "{wing.window_count(side) * wing.stories} {side.name}")
  [
    row(
      "Place",
      "{wing.side.label} wall, {length_text(wing.offset)} from the {left_of(wing.side).name} corner",
    ),
    row("Width × depth", size_of(wing.width, wing.depth)),
    row("Floor area", "{area_text(wing.floor_area())}, {stories_text(wing.stories)}"),
    row("Height", "{length_text(addition.height(house))}, walls {length_text(wing.wall_height())}"),
    row("Roof", roof_text(wing.roof.label, addition.building.pitch, wing.overhang)),
    row("Windows", "{counts.join(", ")}, each {size_of(style.width, style.height)}"),
  ]
}

fn property_rows(property: Property) -> List<Measurement> {
  house = property.house
  shape = if house.roof is :side_gable | :front_gable { "Gable" } else { house.roof.label }
  structures = property.structures.map(it => "{it.title()} {it.summary()}")
  [
    row(
      "Lot",
      "{size_of(property.lot_width, property.lot_depth)}, {area_text(property.lot().area())}",
    ),
    row("House", "{size_of(house.width, house.depth)}, {stories_text(house.stories)}"),
    row(
      "House to lines",
      "{length_text(house.from_front)} front, {length_text(house.from_left)} left",
    ),
    row(
      "Height",
      "{length_text(house.building().height())}, walls {length_text(house.wall_height)}",
    ),
    row("Roof", roof_text(shape, house.roof_pitch(), house.overhang)),
    row("Other structures", if structures.is_empty() { "None" } else { structures.join(", ") }),
  ]
}

fn distance_rows(lot: Rect, addition: Addition) -> List<Measurement> {
  Side.all.map(side => {
    (wall, roof) =
      (addition.outline(false).gap_to(lot, side), addition.outline(true).gap_to(lot, side))
    row("{side.label} line", "{length_text(wall)} to wall, {length_text(roof)} to roof edge")
  })
}

fn coverage_rows(property: Property, addition: Addition) -> List<Measurement> {
  lot = property.lot()
  var rows = List<Measurement>()
  for with_overhang in [false, true] {
    extent = if with_overhang { "with overhangs" } else { "to walls" }
    rows.push(row("Now, {extent}", share_text(lot, area_now(property, with_overhang))))
    if property.structures.any(it => it.is_to_be_removed) {
      rows.push(row("Removed, {extent}", share_text(lot, area_removed(property, with_overhang))))
    }

    proposed = area_proposed(property, addition, with_overhang)
    rows.push(row("Proposed, {extent}", share_text(lot, proposed)))
  }

  rows
}

fn share_text(lot: Rect, area: Int) -> Text {
  "{coverage_text(area)}, {percent_text(area, lot.area())}"
}
