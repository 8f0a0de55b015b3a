// How much of the lot is built on.
import ./ground { Rect }

// The area of the lot that's under at least one footprint.
pub fn covered_area(lot: Rect, footprints: [Rect]) -> Int {
  // Each square inch of the lot counts once, however many footprints are over it.
  claim result == squares_covered(lot, footprints)
  decreases footprints.size

  if footprints.is_empty() or lot.is_empty() { return 0 }

  // The first footprint adds only the ground that none of the others has.
  (first, others) = (lot.overlap(footprints[0]), footprints[1..])
  proof first_adds_new_ground(lot, footprints, lot.right)
  covered_area(lot, others) + first.area() - covered_area(first, others)
}

// What coverage means: go over the lot a square inch at a time, and count those that are built on.
pub spec fn squares_covered(lot: Rect, footprints: [Rect]) -> Int {
  squares_up_to(lot, footprints, lot.right)
}

spec fn squares_up_to(lot: Rect, footprints: [Rect], right: Int) -> Int {
  range_list(lot.left, right).sum(x => squares_in_strip(footprints, x, lot.front, lot.rear))
}

spec fn squares_in_strip(footprints: [Rect], x: Int, front: Int, rear: Int) -> Int {
  range_list(front, rear).count(y => footprints.any(footprint => footprint.covers(x, y)))
}

// The step that `covered_area` takes is right for the lot as far as any `right`.
proof fn first_adds_new_ground(lot: Rect, footprints: [Rect], right: Int) {
  require footprints.size > 0

  spec first = lot.overlap(footprints[0])
  spec end = min(right, footprints[0].right)
  claim squares_up_to(lot, footprints, right)
    == squares_up_to(lot, footprints[1..], right)
      + max(end - first.left, 0) * max(first.rear - first.front, 0)
      - squares_up_to(first, footprints[1..], end)

  decreases max(right - lot.left, 0)

  if right > lot.left {
    first_adds_new_ground(lot, footprints, right - 1)
    first_adds_to_strip(footprints, right - 1, lot.front, lot.rear)
  }
}

// The same, for a strip that's an inch wide.
proof fn first_adds_to_strip(footprints: [Rect], x: Int, front: Int, rear: Int) {
  require footprints.size > 0

  spec first = footprints[0]
  spec from = max(front, first.front)
  spec to = min(rear, first.rear)
  spec added = max(to - from, 0) - squares_in_strip(footprints[1..], x, from, to)
  claim squares_in_strip(footprints, x, front, rear)
    == squares_in_strip(footprints[1..], x, front, rear)
      + (if first.left <= x < first.right { added } else { 0 })

  decreases max(rear - front, 0)

  if rear > front { first_adds_to_strip(footprints, x, front, rear - 1) }
}
