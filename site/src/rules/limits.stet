// The ranges of what can be entered. Each is both a type, so that a saved file can't hold anything
// else, and a value, so that a field can say what it accepts. Lengths are in inches, and shares
// and angles are in tenths.

pub const percent = 10
pub const degree = 10

pub data Limits { least: Int, most: Int }

pub fn Limits.allow(self, value: Int) -> Bool { @least <= value <= @most }

pub const lot_sizes = Limits { least: 240, most: 6000 }
pub const distances = Limits { least: 0, most: 6000 }
pub const house_sizes = Limits { least: 120, most: 1800 }
pub const wall_heights = Limits { least: 84, most: 480 }
pub const overhangs = Limits { least: 0, most: 48 }
pub const window_sizes = Limits { least: 12, most: 240 }
pub const heights = Limits { least: 0, most: 600 }
pub const structure_sizes = Limits { least: 24, most: 1200 }
pub const wing_widths = Limits { least: 72, most: 720 }
pub const wing_depths = Limits { least: 36, most: 480 }
pub const story_heights = Limits { least: 84, most: 168 }
pub const story_counts = Limits { least: 1, most: 3 }
pub const pitches = Limits { least: 1, most: 18 }
pub const window_counts = Limits { least: 0, most: 6 }
pub const angles = Limits { least: 10 * degree, most: 80 * degree }

pub type LotSize = Int where lot_sizes.least <= it <= lot_sizes.most
pub type Distance = Int where distances.least <= it <= distances.most
pub type HouseSize = Int where house_sizes.least <= it <= house_sizes.most
pub type WallHeight = Int where wall_heights.least <= it <= wall_heights.most
pub type Overhang = Int where overhangs.least <= it <= overhangs.most
pub type WindowSize = Int where window_sizes.least <= it <= window_sizes.most
pub type Height = Int where heights.least <= it <= heights.most
pub type StructureSize = Int where structure_sizes.least <= it <= structure_sizes.most
pub type WingWidth = Int where wing_widths.least <= it <= wing_widths.most
pub type WingDepth = Int where wing_depths.least <= it <= wing_depths.most
pub type StoryHeight = Int where story_heights.least <= it <= story_heights.most
pub type Stories = Int where story_counts.least <= it <= story_counts.most
pub type RoofPitch = Int where pitches.least <= it <= pitches.most
pub type WindowCount = Int where window_counts.least <= it <= window_counts.most
pub type Angle = Int where angles.least <= it <= angles.most

// A guideline's limit is a length, a count, a pitch or a share. This has room for any share that
// was saved in whole percents.
pub type Limit = Int where 0 <= it <= distances.most * percent
