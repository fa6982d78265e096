// Who may do what. Every member may read the whole chart.
import error
import json { Json }
import server/http
import server/saved_state { Tx }
import server/verbs
import ./mooring { Mooring, Survey }

// Each role may do all that the ones above it in this table may. Accounts store the rank.
pub table Role | rank: Int {
  owner        | 0
  diver        | 1
  harbormaster | 2
}

pub Role is Json

// main makes the harbormaster's rank the server's `staff_role`.
pub type Harbormaster = http.Staff<Text>

pub type Diver = verbs.HasRole<Text, 1>

fn is_diver(tx: Tx) -> Bool { tx.role >= Role.diver.rank }

pub fn is_harbormaster(tx: Tx) -> Bool { tx.role >= Role.harbormaster.rank }

// A route's caller has been tested for its role already, but the proofs of `State.rules` only know
// what's tested inside the change.
pub fn check_role(tx: Tx, role: Role) {
  if tx.role < role.rank { fail error.forbidden() }
}

pub fn may_edit_boat(tx: Tx, mooring: Mooring) -> Bool {
  mooring.owner == tx.user_id or is_harbormaster(tx)
}

pub fn check_may_edit_boat(tx: Tx, mooring: Mooring) {
  if not may_edit_boat(tx, mooring) { fail error.forbidden(code: "not_your_mooring") }
}

pub fn may_record(tx: Tx, survey: Survey) -> Bool { is_diver(tx) and survey.diver == tx.user_id }

// The routes refuse a caller before this is asked. It's for the day that one of them forgets to.
pub fn may_change(tx: Tx, before: Mooring?, after: Mooring?) -> Bool {
  if is_harbormaster(tx) { return true }
  (some(was), some(now)) = (before, after) else return false
  anchor = if is_diver(tx) { now.anchor } else { was.anchor }
  Mooring { boat, hauled, .. } = if may_edit_boat(tx, was) { now } else { was }
  now == Mooring { ..was, anchor, boat, hauled }
}
