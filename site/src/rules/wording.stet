// Puts guidelines, findings and advice into words, for the screen and for the submission alike.
import ./addition { Addition }
import ./advice { Obstacle }
import ./entry { Unit }
import ./guideline { Guideline, Kind }
import ./length { area_text, coverage_text, length_text }
import ./property { Property }
import ./review { Finding, looks_out_upstairs }
import ./wall { left_of, right_of }
import ./ways { Way }
import ./wing { Wing }

pub fn title_of(rule: Guideline) -> Text {
  if rule.kind.has_side() {
    "{rule.side.label} {rule.kind.label.lower_ascii()}"
  } else {
    rule.kind.label
  }
}

pub fn stories_text(count: Int) -> Text { count.with_noun("story", "stories") }

// This rounds up, so that a share that's over its limit is never shown as equal to it.
pub fn percent_text(part: Int, whole: Int) -> Text {
  tenths = (part * 1000).ceil_div(whole)
  "{tenths / 10}.{tenths % 10}%"
}

// What the guideline asks for.
pub fn requirement_of(rule: Guideline) -> Text {
  if rule.kind == :judged {
    return if rule.note.is_blank() { "No wording entered." } else { rule.note }
  }

  demand = demand_of(rule) else "No limit entered"
  overhang = if not rule.kind.may_count_overhang() {
    ""
  } else if rule.counts_overhang {
    ", counting overhangs"
  } else {
    ", not counting overhangs"
  }

  if rule.note.is_blank() { "{demand}{overhang}." } else { "{demand}{overhang} ({rule.note})." }
}

fn demand_of(rule: Guideline) -> Text? {
  if rule.kind == :windows { return "No existing window is covered" }
  limit = try rule.limit
  length = length_text(limit)
  match rule.kind {
    :setback => "At least {length} from the line"
    :daylight => {
      start = if rule.inset == 0 {
        "the line"
      } else {
        "a point {length_text(rule.inset)} inside the line"
      }

      "Under a {Unit.degrees.written(rule.angle)}° plane from {length} above {start}"
    }
    :height => "At most {length} tall"
    :stories => "At most {stories_text(limit)}"
    :coverage => "At most {Unit.percent.written(limit)}% of the lot is built on"
    :floor_area =>
      "The house and addition total at most {Unit.percent.written(limit)}% of the lot's area"
    :privacy => "No upstairs window faces the line from less than {length}"
    :ridge => if limit == 0 {
      "No taller than the house"
    } else {
      "At least {length} lower than the house"
    }
    :pitch => if limit == 0 {
      "The same pitch as the house"
    } else {
      "Within {limit} in 12 of the house's pitch"
    }
    :windows | :judged => none
  }
}

// What was measured, or why nothing was.
pub fn outcome_of(finding: Finding, property: Property, addition: Addition) -> Text {
  (rule, lot, wall) = (finding.guideline, property.lot(), addition.wing.side)
  measured = finding.measured else return reason_unchecked(rule.kind, addition)
  (length, limit) = (length_text(measured.abs()), rule.limit else 0)
  fault = if finding.status == :broken { length_text((measured - limit).abs()) } else { "" }
  match rule.kind {
    :setback => "{from_line(measured)}{if fault.is_empty() { "" } else { ", {fault} too near" }}"
    :daylight =>
      compared(measured, "through the plane", "Just touches the plane", "under the plane")
    :height => "{length} tall{if fault.is_empty() { "" } else { ", {fault} too tall" }}"
    :stories => stories_text(measured)
    :coverage => "{coverage_text(measured)}, {percent_text(measured, lot.area())} of the lot"
    :floor_area => "{area_text(measured)}, {percent_text(measured, lot.area())} of the lot"
    :windows if property.house.windowless.has(wall) =>
      "The {wall.name} wall is marked as having no windows"
    :windows => if measured == 0 {
      "Covers none"
    } else {
      "Covers {measured.with_noun("window", "windows")}"
    }
    :privacy if looks_out_upstairs(rule, addition) => "Upstairs windows {from_line(measured)}"
    :privacy => "No upstairs window faces it"
    :ridge => compared(measured, "lower", "Level with the house", "taller")
    :pitch => if measured == 0 { "The same pitch" } else { "Differs by {measured} in 12" }
    :judged => reason_unchecked(rule.kind, addition)
  }
}

fn from_line(gap: Int) -> Text {
  compared(gap, "from the line", "On the line", "over the line")
}

fn compared(inches: Int, if_positive: Str, if_zero: Str, if_negative: Str) -> Text {
  if inches == 0 { return if_zero }
  "{length_text(inches.abs())} {if inches > 0 { if_positive } else { if_negative }}"
}

fn reason_unchecked(kind: Kind, addition: Addition) -> Text {
  match kind {
    :judged => "For a reviewer to judge"
    :windows => "No windows are entered for the {addition.wing.side.name} wall"
    else => "Needs a limit"
  }
}

pub fn way_text(proposed: Wing, way: Way) -> Text {
  wing = way.wing
  line = if wing.offset < proposed.offset { left_of(wing.side) } else { right_of(wing.side) }
  distance = length_text((wing.offset - proposed.offset).abs())
  slide = "Slide it {distance} toward the {line.name} line"
  roof = "a {wing.roof.name} roof of {wing.pitch} in 12"
  match way.kind {
    :slide => "{slide}."
    :roof => "Use {roof}."
    :overhang => "Shorten the overhang to {length_text(wing.overhang)}."
    :walls => "Lower each story to {length_text(wing.story_height)}."
    :slide_and_roof => "{slide}, and use {roof}."
  }
}

pub fn size_text(wing: Wing) -> Text {
  "{length_text(wing.width)} wide × {length_text(wing.depth)} deep, {stories_text(wing.stories)}"
}

pub fn area_kept_text(proposed: Wing, smaller: Wing) -> Text {
  "Keeps {area_text(smaller.floor_area())} of the proposed {area_text(proposed.floor_area())}."
}

// The steps from the proposed wing to a smaller one.
pub fn changes(proposed: Wing, smaller: Wing) -> List<Text> {
  trims = [
    (proposed.side, proposed.depth - smaller.depth),
    (left_of(proposed.side), smaller.offset - proposed.offset),
    (right_of(proposed.side), proposed.end() - smaller.end()),
  ]

  var steps = List<Text>()
  for (facing, inches) in trims {
    if inches > 0 {
      steps.push("Move its {facing.name} wall in by {length_text(inches)}.")
    }
  }

  if smaller.stories < proposed.stories {
    steps.push("Build {stories_text(smaller.stories)}, not {proposed.stories}.")
  }

  // A shorter wall has room for fewer windows, which may be the very reason that it complies.
  for facing in proposed.facings() {
    lost = proposed.window_count(facing) - smaller.window_count(facing)
    if lost > 0 {
      windows = lost.with_noun("window", "windows")
      steps.push("Leave out {windows} facing {facing.name} on each story.")
    }
  }

  steps
}

pub fn obstacle_text(obstacle: Obstacle) -> Text {
  match obstacle {
    :guideline(rule) => title_of(rule)
    :lot_line => "The lot line"
  }
}
