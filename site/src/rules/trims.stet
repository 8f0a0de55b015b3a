// What it means for one wing to be a smaller size of another. The claims about a suggested size are
// written in these words, and the search uses none of them.
import ./length { foot }
import ./limits { wing_depths, wing_widths }
import ./wing { Wing }

// The part stands inside the whole, and differs from it only in its place, size and stories.
pub spec fn is_cut_from(whole: Wing, part: Wing) -> Bool {
  Wing { offset, width, depth, stories, .. } = part
  whole.offset <= offset
    and offset + width <= whole.offset + whole.width
    and depth <= whole.depth
    and stories <= whole.stories
    and part == Wing { ..whole, offset, width, depth, stories }
}

// Each wall has moved in by whole feet. The right end and the outer wall may instead have stopped
// at the smallest wing.
pub spec fn is_trim_of_whole_feet(whole: Wing, part: Wing) -> Bool {
  is_cut_from(whole, part)
    and (part.offset - whole.offset) % foot == 0
    and ((whole.width - part.width) % foot == 0 or part.width == wing_widths.least)
    and ((whole.depth - part.depth) % foot == 0 or part.depth == wing_depths.least)
}

// One of the three outside walls is an inch further out, and the others are where they were.
pub spec fn is_an_inch_larger(larger: Wing, wing: Wing) -> Bool {
  gains = (wing.offset - larger.offset, larger.end() - wing.end(), larger.depth - wing.depth)
  larger.stories == wing.stories
    and (gains == (1, 0, 0) or gains == (0, 1, 0) or gains == (0, 0, 1))
}
