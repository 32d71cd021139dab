// Who may call what. Everyone whom the admin has let in works for one organization, and may read
// every record. A newcomer may read none, since the records say where its systems are weakest.
import json { Json }
import server/verbs

// Each role may do all that the ones before it may.
pub type Role = newcomer | engineer | reviewer | admin
pub Role is Json

// The numbers that server/members stores for the roles.
pub const engineer_rank = 1
pub const reviewer_rank = 2
pub const admin_rank = 3

pub fn Role.rank(self) -> Int {
  match self {
    :newcomer => 0
    :engineer => engineer_rank
    :reviewer => reviewer_rank
    :admin => admin_rank
  }
}

// A handler takes one of these as its caller.
pub type Engineer = verbs.HasRole<Text, engineer_rank>
pub type Reviewer = verbs.HasRole<Text, reviewer_rank>
