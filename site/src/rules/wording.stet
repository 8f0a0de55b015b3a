// Puts guidelines and findings into words, for the screen and for the submission alike.
import ./addition { Addition }
import ./entry { Unit }
import ./guideline { Guideline, Kind }
import ./length { area_text, coverage_text, length_text }
import ./property { Property }
import ./review { Finding, looks_out_upstairs }

pub fn title_of(rule: Guideline) -> Text {
  if rule.kind.has_side() {
    "{rule.side.label} {rule.kind.label.lower_ascii()}"
  } else {
    rule.kind.label
  }
}

pub fn stories_text(count: Int) -> Text { count.with_noun("story", "stories") }

// This rounds up, so that a share that's over its limit is never shown as equal to it.
pub fn percent_text(part: Int, whole: Int) -> Text {
  tenths = (part * 1000).ceil_div(whole)
  "{tenths / 10}.{tenths % 10}%"
}

// What the guideline asks for.
pub fn requirement_of(rule: Guideline) -> Text {
  if rule.kind == :judged {
    return if rule.note.is_blank() { "No wording entered." } else { rule.note }
  }

  demand = demand_of(rule) else "No limit entered"
  overhang = if not rule.kind.may_count_overhang() {
    ""
  } else if rule.counts_overhang {
    ", counting overhangs"
  } else {
    ", not counting overhangs"
  }

  if rule.note.is_blank() { "{demand}{overhang}." } else { "{demand}{overhang} ({rule.note})." }
}

fn demand_of(rule: Guideline) -> Text? {
  if rule.kind == :windows { return "No existing window is covered" }
  limit = try rule.limit
  length = length_text(limit)
  match rule.kind {
    :setback => "At least {length} from the line"
    :daylight => {
      start = if rule.inset == 0 {
        "the line"
      } else {
        "a point {length_text(rule.inset)} inside the line"
      }

      "Under a {Unit.degrees.written(rule.angle)}° plane from {length} above {start}"
    }
    :height => "At most {length} tall"
    :stories => "At most {stories_text(limit)}"
    :coverage => "At most {Unit.percent.written(limit)}% of the lot is built on"
    :floor_area =>
      "The house and addition total at most {Unit.percent.written(limit)}% of the lot's area"
    :privacy => "No upstairs window faces the line from less than {length}"
    :ridge => if limit == 0 {
      "No taller than the house"
    } else {
      "At least {length} lower than the house"
    }
    :pitch => if limit == 0 {
      "The same pitch as the house"
    } else {
      "Within {limit} in 12 of the house's pitch"
    }
    :windows | :judged => none
  }
}

// What was measured, or why nothing was.
pub fn outcome_of(finding: Finding, property: Property, addition: Addition) -> Text {
  (rule, lot, wall) = (finding.guideline, property.lot(), addition.wing.side)
  measured = finding.measured else return reason_unchecked(rule.kind, addition)
  (length, limit) = (length_text(measured.abs()), rule.limit else 0)
  fault = if finding.status == :broken { length_text((measured - limit).abs()) } else { "" }
  match rule.kind {
    :setback => "{from_line(measured)}{if fault.is_empty() { "" } else { ", {fault} too near" }}"
    :daylight =>
      compared(measured, "through the plane", "Just touches the plane", "under the plane")
    :height => "{length} tall{if fault.is_empty() { "" } else { ", {fault} too tall" }}"
    :stories => stories_text(measured)
    :coverage => "{coverage_text(measured)}, {percent_text(measured, lot.area())} of the lot"
    :floor_area => "{area_text(measured)}, {percent_text(measured, lot.area())} of the lot"
    :windows if property.house.windowless.has(wall) =>
      "The {wall.name} wall is marked as having no windows"
    :windows => if measured == 0 {
      "Covers none"
    } else {
      "Covers {measured.with_noun("window", "windows")}"
    }
    :privacy if looks_out_upstairs(rule, addition) => "Upstairs windows {from_line(measured)}"
    :privacy => "No upstairs window faces it"
    :ridge => compared(measured, "lower", "Level with the house", "taller")
    :pitch => if measured == 0 { "The same pitch" } else { "Differs by {measured} in 12" }
    :judged => reason_unchecked(rule.kind, addition)
  }
}

fn from_line(gap: Int) -> Text {
  compared(gap, "from the line", "On the line", "over the line")
}

fn compared(inches: Int, if_positive: Str, if_zero: Str, if_negative: Str) -> Text {
  if inches == 0 { return if_zero }
  "{length_text(inches.abs())} {if inches > 0 { if_positive } else { if_negative }}"
}

fn reason_unchecked(kind: Kind, addition: Addition) -> Text {
  match kind {
    :judged => "For a reviewer to judge"
    :windows => "No windows are entered for the {addition.wing.side.name} wall"
    else => "Needs a limit"
  }
}
