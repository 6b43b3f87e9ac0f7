// Tells a desk at once when its job has moved on, by server-sent events.
import server/http { Request, SignedIn }
import server/updates
import server/verbs { Verbs }
import ./access
import ./report
import ./state { database }

pub fn add_routes(edit router: http.Router<Text>) { router.stream("GET /jobs/:id/events", watch) }

// Sends `changed` now, and again whenever the job's report differs. The desk then reads the job, so
// one that misses an event or reconnects loses nothing. The stream ends if the job is deleted.
fn watch(caller: SignedIn<Text>, edit out: http.Stream, request: Request, id: Str) {
  claim before report.of(_, key) { key.0 == caller.id and key.1 == id }

  updates.notify_on_change(request, caller.id, edit out, () => {
    some(report.for_desk(database.state(), access.viewer_for(caller), id))
  })
}
