// A neighborhood's design guidelines, as someone enters them.
import json { Json }

import ./daylight { DaylightPlane }
import ./ground { Side }
import ./limits { Angle, Distance }

pub table Kind | label: Str {
  setback      | "Setback"
  daylight     | "Daylight plane"
  height       | "Height"
  stories      | "Stories"
  coverage     | "Lot coverage"
  floor_area   | "Floor area"
  windows      | "Existing windows"
  privacy      | "Privacy"
  ridge        | "Ridge below the house"
  pitch        | "Matching pitch"
  judged       | "Reviewer's judgment"
}

pub fn Kind.has_side(self) -> Bool { self is :setback | :daylight | :privacy }
pub fn Kind.may_count_overhang(self) -> Bool { self is :setback | :daylight | :coverage | :windows }

// A new guideline has no limit, so that the page never checks against a number that it made up.
// `note` is the neighborhood's own wording, or its section number. Only a daylight plane uses
// `angle` and `inset`, and its limit is the height at which it starts.
pub data Guideline {
  kind: Kind,
  note: Text = "",
  side: Side = :left,
  limit: Distance? = none,
  counts_overhang: Bool = true,
  angle: Angle = 45,
  inset: Distance = 0,
}

pub Guideline is Json
pub Kind is Json

pub fn Guideline.plane(self, start_height: Distance) -> DaylightPlane {
  DaylightPlane { side: @side, start_height, inset: @inset, angle: @angle }
}
