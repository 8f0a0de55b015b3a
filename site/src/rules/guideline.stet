// A neighborhood's design guidelines, as someone enters them.
import json { Json }

import ./daylight { DaylightPlane }
import ./ground { Side }
import ./limits { Angle, Distance, Limit, degree, percent }

pub table Kind | label: Str {
  setback      | "Setback"
  daylight     | "Daylight plane"
  height       | "Height"
  stories      | "Stories"
  coverage     | "Lot coverage"
  floor_area   | "Floor area"
  windows      | "Existing windows"
  privacy      | "Privacy"
  ridge        | "Ridge below the house"
  pitch        | "Matching pitch"
  judged       | "Reviewer's judgment"
}

pub fn Kind.has_side(self) -> Bool { self is :setback | :daylight | :privacy }
pub fn Kind.may_count_overhang(self) -> Bool { self is :setback | :daylight | :coverage | :windows }
pub fn Kind.is_share(self) -> Bool { self is :coverage | :floor_area }
fn Kind.is_length(self) -> Bool { self is :setback | :daylight | :height | :privacy | :ridge }

// A new guideline has no limit, so that the page never checks against a number that it made up.
// `note` is the neighborhood's own wording, or its section number. Only a daylight plane uses
// `angle` and `inset`, and its limit is the height at which it starts.
pub data Guideline {
  kind: Kind,
  note: Text = "",
  side: Side = :left,
  limit: Limit? = none,
  counts_overhang: Bool = true,
  angle: Angle = 45 * degree,
  inset: Distance = 0,
}

pub Guideline is Json {
  version = 2

  fn upgrade(take old: GuidelineV1) -> Guideline {
    Guideline {
      kind: old.kind,
      note: old.note,
      side: old.side,
      limit: if old.limit is some(whole) and old.kind.is_share() {
        whole * percent
      } else {
        old.limit
      },
      counts_overhang: old.counts_overhang,
      angle: old.angle * degree,
      inset: old.inset,
    }
  }
}

pub Kind is Json

// Older projects and files have shares and angles as whole numbers.
data GuidelineV1 {
  kind: Kind,
  note: Text = "",
  side: Side = :left,
  limit: Distance? = none,
  counts_overhang: Bool = true,
  angle: WholeAngle = 45,
  inset: Distance = 0,
}

type WholeAngle = Int where 10 <= it <= 80

pub GuidelineV1 is Json

// `Limit` has room for a share in tenths, which is more than a length may be. This isn't a `where`,
// since that would lose a whole project that's already in a browser with such a limit.
pub fn Guideline.is_too_long(self) -> Bool {
  @kind.is_length() and @limit is some(inches) and inches > limits.distances.most
}

pub fn Guideline.plane(self, start_height: Limit) -> DaylightPlane {
  DaylightPlane { side: @side, start_height, inset: @inset, angle: @angle }
}
