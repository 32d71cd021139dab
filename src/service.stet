// A service whose developer has asked for operational support.
import ./design { Design }
import ./percent { Percent }
import ./person { Person, Signature }

// What the developer asks reviewers to believe.
pub data Proposal { submitted: Signature, promise: Percent, design: Design }

pub data Service { developer: Person, proposal: Proposal }
