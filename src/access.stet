// Who may do what. Every member may read the whole chart.
import json { Json }
import server/http
import server/saved_state { Tx }

// Each role may do all that the ones above it in this table may. Accounts store the rank.
pub table Role | rank: Int {
  owner        | 0
  diver        | 1
  harbormaster | 2
}

pub Role is Json

// main makes the harbormaster's rank the server's `staff_role`.
pub type Harbormaster = http.Staff<Text>

pub fn is_harbormaster(tx: Tx) -> Bool { tx.role >= Role.harbormaster.rank }
