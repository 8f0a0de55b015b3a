// A wing, with all that it's judged by. Both searches try changes to its wing.
import ./addition { Addition }
import ./guideline { Guideline }
import ./property { Property }
import ./review { complies }
import ./wing { Wing }

pub data Proposal { property: Property, wing: Wing, guidelines: List<Guideline> }

pub fn Proposal.allows(self, wing: Wing) -> Bool {
  complies(@property, Addition(@property.house, wing), @guidelines)
}
