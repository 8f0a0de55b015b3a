// How much of the lot is built on. Each kind of ground has one name, here and in built_on.stet:
// - now: under the house or any structure.
// - kept: under the house, or a structure that isn't to be removed.
// - removed: built on now, and not kept.
// - proposed: kept, or under the addition.
import ./addition { Addition }
import ./built_on {
  is_built_on_now, is_kept, is_proposed, now_is_kept_or_removed, squares_now, squares_proposed,
  squares_removed,
}
import ./ground { Rect }
import ./property { Property, Structure }

pub fn area_now(property: Property, with_overhang: Bool) -> Int {
  claim result == squares_now(property, with_overhang)

  covered_area(property.lot(), footprints_of(property, :now, with_overhang))
}

pub fn area_removed(property: Property, with_overhang: Bool) -> Int {
  claim result == squares_removed(property, with_overhang)

  // A reviewer is never told that more is taken down than is there.
  claim 0 <= result <= area_now(property, with_overhang)

  proof now_is_kept_or_removed(property, with_overhang, property.lot_width)
  area_kept = covered_area(property.lot(), footprints_of(property, :kept, with_overhang))
  area_now(property, with_overhang) - area_kept
}

pub fn area_proposed(property: Property, addition: Addition, with_overhang: Bool) -> Int {
  claim result == squares_proposed(property, addition, with_overhang)

  covered_area(property.lot(), footprints_proposed(property, addition, with_overhang))
}

// The two properties differ only in which of their structures are marked.
pub proof fn marks_leave_now_alone(one: Property, other: Property, with_overhang: Bool) {
  require other == Property { ..one, structures: other.structures }
  require other.structures.size == one.structures.size
  require every index, structure in other.structures {
    structure == Structure { ..one.structures[index], is_to_be_removed: structure.is_to_be_removed }
  }

  claim area_now(one, with_overhang) == area_now(other, with_overhang)
}

type Standing = now | kept

// The footprints of the house and of the structures that count.
fn footprints_of(property: Property, standing: Standing, with_overhang: Bool) -> List<Rect> {
  claim every x: Int, y: Int {
    result.any(outline => outline.covers(x, y)) == match standing {
      :now => is_built_on_now(property, with_overhang, x, y)
      :kept => is_kept(property, with_overhang, x, y)
    }
  }

  var all: List<Rect> = [property.house.building().outline(with_overhang)]
  for structure in property.structures {
    if standing == :now or not structure.is_to_be_removed {
      all.push(structure.outline(with_overhang))
    }
  }

  all
}

fn footprints_proposed(property: Property, addition: Addition, with_overhang: Bool) -> List<Rect> {
  claim every x: Int, y: Int {
    result.any(outline => outline.covers(x, y))
      == is_proposed(property, addition, with_overhang, x, y)
  }

  // With nothing marked, all that's built on now is still counted.
  claim if property.structures.all(structure => not structure.is_to_be_removed) {
    every x: Int, y: Int {
      if is_built_on_now(property, with_overhang, x, y) {
        result.any(outline => outline.covers(x, y))
      }
    }
  }

  var all = addition.ground(property.house, with_overhang)
  all.append(footprints_of(property, :kept, with_overhang))
  all
}

// The area of the lot that's under at least one footprint.
fn covered_area(lot: Rect, footprints: [Rect]) -> Int {
  // Each square inch of the lot counts once, however many footprints are over it.
  claim result == squares_covered(lot, footprints)
  decreases footprints.size

  if footprints.is_empty() or lot.is_empty() { return 0 }

  // The first footprint adds only the ground that none of the others has.
  (first, others) = (lot.overlap(footprints[0]), footprints[1..])
  proof first_adds_new_ground(lot, footprints, lot.right)
  covered_area(lot, others) + first.area() - covered_area(first, others)
}

// What coverage means: go over the lot a square inch at a time, and count those that are built on.
spec fn squares_covered(lot: Rect, footprints: [Rect]) -> Int {
  squares_up_to(lot, footprints, lot.right)
}

spec fn squares_up_to(lot: Rect, footprints: [Rect], right: Int) -> Int {
  range_list(lot.left, right).sum(x => squares_in_strip(footprints, x, lot.front, lot.rear))
}

spec fn squares_in_strip(footprints: [Rect], x: Int, front: Int, rear: Int) -> Int {
  range_list(front, rear).count(y => footprints.any(footprint => footprint.covers(x, y)))
}

// The step that `covered_area` takes is right for the lot as far as any `right`.
proof fn first_adds_new_ground(lot: Rect, footprints: [Rect], right: Int) {
  require footprints.size > 0

  spec first = lot.overlap(footprints[0])
  spec end = min(right, footprints[0].right)
  claim squares_up_to(lot, footprints, right)
    == squares_up_to(lot, footprints[1..], right)
      + max(end - first.left, 0) * max(first.rear - first.front, 0)
      - squares_up_to(first, footprints[1..], end)

  decreases max(right - lot.left, 0)

  if right > lot.left {
    first_adds_new_ground(lot, footprints, right - 1)
    first_adds_to_strip(footprints, right - 1, lot.front, lot.rear)
  }
}

// The same, for a strip that's an inch wide.
proof fn first_adds_to_strip(footprints: [Rect], x: Int, front: Int, rear: Int) {
  require footprints.size > 0

  spec first = footprints[0]
  spec from = max(front, first.front)
  spec to = min(rear, first.rear)
  spec added = max(to - from, 0) - squares_in_strip(footprints[1..], x, from, to)
  claim squares_in_strip(footprints, x, front, rear)
    == squares_in_strip(footprints[1..], x, front, rear)
      + (if first.left <= x < first.right { added } else { 0 })

  decreases max(rear - front, 0)

  if rear > front { first_adds_to_strip(footprints, x, front, rear - 1) }
}
