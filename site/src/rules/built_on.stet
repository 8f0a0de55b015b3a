// What counts toward lot coverage, taken from the entries one square inch at a time. The claims in
// coverage.stet are written in these words, and its code uses none of them. The wing's own ground
// is spelled out in as_built.stet.
import ./addition { Addition }
import ./property { House, Property, Structure }

spec fn is_within(at: Int, start: Int, size: Int, beyond: Int) -> Bool {
  start - beyond <= at < start + size + beyond
}

// Each of these is about the square inch that begins at a point.
spec fn is_under_house(house: House, with_overhang: Bool, x: Int, y: Int) -> Bool {
  eave = if with_overhang { house.overhang } else { 0 }
  is_within(x, house.from_left, house.width, eave)
    and is_within(y, house.from_front, house.depth, eave)
}

spec fn is_under(structure: Structure, with_overhang: Bool, x: Int, y: Int) -> Bool {
  beyond = if with_overhang { structure.overhang } else { 0 }
  is_within(x, structure.from_left, structure.width, beyond)
    and is_within(y, structure.from_front, structure.depth, beyond)
}

// Every structure counts today, even one that's to be removed.
pub spec fn is_built_on_now(property: Property, with_overhang: Bool, x: Int, y: Int) -> Bool {
  is_under_house(property.house, with_overhang, x, y)
    or any structure in property.structures { is_under(structure, with_overhang, x, y) }
}

pub spec fn is_kept(property: Property, with_overhang: Bool, x: Int, y: Int) -> Bool {
  is_under_house(property.house, with_overhang, x, y) or any structure in property.structures {
    not structure.is_to_be_removed and is_under(structure, with_overhang, x, y)
  }
}

pub spec fn is_proposed(
  property: Property,
  addition: Addition,
  with_overhang: Bool,
  x: Int,
  y: Int,
) -> Bool {
  addition.ground(property.house, with_overhang).any(part => part.covers(x, y))
    or is_kept(property, with_overhang, x, y)
}

pub spec fn squares_proposed(property: Property, addition: Addition, with_overhang: Bool) -> Int {
  range_list(0, property.lot_width).sum(
    x => range_list(0, property.lot_depth)
      .count(y => is_proposed(property, addition, with_overhang, x, y))
  )
}

pub spec fn squares_now(property: Property, with_overhang: Bool) -> Int {
  range_list(0, property.lot_width)
    .sum(x => now_in_strip(property, with_overhang, x, property.lot_depth))
}

// These are built on today, and bare once the marked structures have gone.
pub spec fn squares_removed(property: Property, with_overhang: Bool) -> Int {
  range_list(0, property.lot_width)
    .sum(x => removed_in_strip(property, with_overhang, x, property.lot_depth))
}

// A strip is an inch wide, and runs back from the front line.
spec fn now_in_strip(property: Property, with_overhang: Bool, x: Int, rear: Int) -> Int {
  range_list(0, rear).count(y => is_built_on_now(property, with_overhang, x, y))
}

spec fn kept_in_strip(property: Property, with_overhang: Bool, x: Int, rear: Int) -> Int {
  range_list(0, rear).count(y => is_kept(property, with_overhang, x, y))
}

spec fn removed_in_strip(property: Property, with_overhang: Bool, x: Int, rear: Int) -> Int {
  range_list(0, rear).count(
    y => is_built_on_now(property, with_overhang, x, y)
      and not is_kept(property, with_overhang, x, y)
  )
}

// Each square inch that's built on today is either kept or removed, as far as any `right`.
pub proof fn now_is_kept_or_removed(property: Property, with_overhang: Bool, right: Int) {
  spec rear = property.lot_depth
  claim range_list(0, right).sum(x => now_in_strip(property, with_overhang, x, rear))
    == range_list(0, right).sum(x => kept_in_strip(property, with_overhang, x, rear))
      + range_list(0, right).sum(x => removed_in_strip(property, with_overhang, x, rear))

  decreases max(right, 0)

  if right > 0 {
    now_is_kept_or_removed(property, with_overhang, right - 1)
    strip_is_kept_or_removed(property, with_overhang, right - 1, rear)
  }
}

proof fn strip_is_kept_or_removed(property: Property, with_overhang: Bool, x: Int, rear: Int) {
  claim now_in_strip(property, with_overhang, x, rear)
    == kept_in_strip(property, with_overhang, x, rear)
      + removed_in_strip(property, with_overhang, x, rear)

  decreases max(rear, 0)

  if rear > 0 {
    strip_is_kept_or_removed(property, with_overhang, x, rear - 1)
  }
}
