// Shows a job's progress live to its desk, as server-sent events.
import error
import json
import sse
import server/http { Request, SignedIn }
import server/rules
import server/updates
import server/verbs { Verbs }
import ./access
import ./report { Report }
import ./state { database }

pub fn add_routes(edit router: http.Router<Text>) { router.stream("GET /jobs/:id/events", watch) }

// Sends the job as it is now, and again whenever it changes, until it has ended. Each event has the
// whole job, so a client that misses some loses nothing.
fn watch(caller: SignedIn<Text>, edit out: http.Stream, request: Request, id: Str) {
  last_seen: Text = request.header("last-event-id") else ""
  updates.stream(
    request,
    rules.caller(caller),
    updates.Options { final_event: sse.Event { name: "gone", data: "\{\}" } },
    edit out,
    last_seen,
    () => (database.state(), database.members()),
    (state, sent, events) => {
      job = report.of(state, access.viewer_for(caller).find(state, id))
      version = event_id(job)
      if version == sent {
        // A browser reconnects when a stream ends, and only stops if it's refused.
        if job.status.is_final() { fail error.new(410, "The job has ended.", code: "ended") }
        return :wait
      }

      events.push(sse.Event { id: version, name: "progress", data: json.encode(job) })
      sent = version
      if job.status.is_final() { :end } else { :wait }
    },
  )
}

// Whatever else changes in a report follows from these two.
fn event_id(job: Report) -> Text { "{job.confirmed}-{job.status.name}" }
