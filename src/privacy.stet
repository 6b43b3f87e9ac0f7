// Proves that asking about a job tells a desk nothing of other desks' jobs, except whether one is
// ahead of its own. Nothing calls this code.
import error
import ./access { Desk }
import ./report { Report }
import ./state { JobKey, State }

type Outcome = shown(Report) | refused(error.Error)

// What `GET /jobs/:id` and its events are made from, with `queued` and `printing` taken as one.
fn outcome_of(state: State, desk: Desk, id: Str) -> Outcome {
  var shown = report.for_desk(state, desk, id) catch refusal { return :refused(refusal) }
  if shown.status is :queued { shown.status = :printing }
  :shown(shown)
}

// If two states agree on the desk's own rows for this id, it gets the same report or the same
// refusal from both, whatever else they hold.
pub fn other_desks_are_hidden(a: State, b: State, desk: Desk, id: Str) -> ProofOnly<Bool>
    fails nothing {
  claim result

  own: JobKey = (desk.id, id)
  if a.jobs.get(own) != b.jobs.get(own) or a.documents.get(own) != b.documents.get(own) {
    return proof_only(true)
  }

  from_a = outcome_of(a, desk, id)
  from_b = outcome_of(b, desk, id)
  proof_only(identical(from_a, from_b))
}
