// Everything that a homeowner enters, which is also what's saved.
import json { Json }

import ./guideline { Guideline }
import ./property { Property }
import ./proposal { Proposal }
import ./roofline { fits_wall }
import ./wing { Wing }

pub data Project {
  owner: Text = "",
  address: Text = "",
  property: Property,
  wing: Wing,
  guidelines: List<Guideline>,
}

pub Project is Json { is_saved = true }

// The wing is fitted to its wall here, and not when the house is changed. So a slip while typing in
// the house's size doesn't lose the wing's.
pub fn Project.proposal(self) -> Proposal {
  claim result.property == @property, result.guidelines == @guidelines
  claim fits_wall(@property.house, result.wing)
  claim if fits_wall(@property.house, @wing) { result.wing == @wing }

  Proposal { property: @property, wing: @wing.fitted_to(@property.house), guidelines: @guidelines }
}
