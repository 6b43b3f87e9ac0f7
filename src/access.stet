// Who may do what. A desk is a signed-in member, and it works only with its own jobs. Handlers get
// a job's key from here, and don't test the caller themselves.
import server/saved_state { Tx }
import ./state { JobKey }

pub check Desk { pub readonly id: Text }

// The desk that a change is made for, which a handler can't set.
pub fn writer_for(tx: Tx) -> Desk {
  claim result.id == tx.user_id

  Desk { id: tx.user_id }
}

pub fn Desk.key(self, job_id: Str) -> JobKey { (@id, job_id) }
