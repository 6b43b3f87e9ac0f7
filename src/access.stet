// Who may do what. A desk is a signed-in member, and it works only with its own jobs. Handlers get
// a job's key from here, and don't test the caller themselves.
import error
import server/http
import server/saved_state { Tx }
import ./state { JobKey, State }

pub check Desk { pub readonly id: Text }

pub fn viewer_for(caller: http.SignedIn<Text>) -> Desk {
  claim result.id == caller.id

  Desk { id: caller.id }
}

// The desk that a change is made for, which a handler can't set.
pub fn writer_for(tx: Tx) -> Desk {
  claim result.id == tx.user_id

  Desk { id: tx.user_id }
}

pub fn Desk.key(self, job_id: Str) -> JobKey { (@id, job_id) }

// Another desk's job gets 404, as if it didn't exist.
pub fn Desk.find(self, state: State, job_id: Str) -> JobKey {
  claim if succeeds { result.0 == @id and result.1 == job_id }
  claim succeeds == (state.jobs.row(@key(job_id)) is not none)

  key = @key(job_id)
  if not state.jobs.has(key) { fail error.not_found() }
  key
}
