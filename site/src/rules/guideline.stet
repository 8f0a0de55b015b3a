// A neighborhood's design guidelines, as someone enters them.
import json { Json }

import ./daylight { DaylightPlane }
import ./ground { Side }
import ./limits { Angle, Distance }

// What a guideline's limit is a number of.
pub type Unit = inches | percent | stories | pitch | nothing

pub table Kind | label: Str              | unit: Unit {
  setback      | "Setback"               | :inches
  daylight     | "Daylight plane"        | :inches
  height       | "Height"                | :inches
  stories      | "Stories"               | :stories
  coverage     | "Lot coverage"          | :percent
  floor_area   | "Floor area"            | :percent
  windows      | "Existing windows"      | :nothing
  privacy      | "Privacy"               | :inches
  ridge        | "Ridge below the house" | :inches
  pitch        | "Matching pitch"        | :pitch
  judged       | "Reviewer's judgment"   | :nothing
}

pub fn Kind.has_side(self) -> Bool { self is :setback | :daylight | :privacy }
pub fn Kind.may_count_overhang(self) -> Bool { self is :setback | :daylight | :coverage | :windows }

// A new guideline has no limit, so that the page never checks against a number that it made up.
// `note` is the neighborhood's own wording, or its section number. Only a daylight plane uses
// `angle` and `inset`, and its limit is the height at which it starts.
pub data Guideline {
  kind: Kind,
  note: Text = "",
  side: Side = :left,
  limit: Distance? = none,
  counts_overhang: Bool = true,
  angle: Angle = 45,
  inset: Distance = 0,
}

pub Guideline is Json
pub Kind is Json

pub fn Guideline.plane(self, start_height: Distance) -> DaylightPlane {
  DaylightPlane { side: @side, start_height, inset: @inset, angle: @angle }
}
