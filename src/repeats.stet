// Keeps a request that's repeated under one idempotency key from being made again.
// - An upload's key is saved with its document, and lasts as long as the job (`find_upload`). The
//   library isn't asked, since it compares bytes, and a client picks a new boundary for each form.
// - The key of a release, a move or a change of count is kept in two places (`change_once`). The
//   library has it for a day, with the first reply. The job has its latest keys, with no replies.
// - A deletion leaves no job, so only the library keeps its key. It can't have one that the job
//   has kept (`require_unused_key`).
import error
import sha256
import server/http { Request, Response, SignedIn }
import server/marks
import server/saved_state { Tx }
import ./access { Desk }
import ./report
import ./state { Document, Job, JobKey, State, database }

// Returns the job that the desk has already submitted under this document's idempotency key. Fails
// if that job's upload asked for something else.
pub fn find_upload(state: State, desk: Desk, job: Job, document: Document) -> JobKey? {
  (key, earlier) = try state.documents.find(it => it.upload_key, (desk.id, try document.upload_key))
  earlier_job = state.jobs.get(key) else panic("a document has a job")
  is_same = earlier.sha256 == document.sha256
    and earlier.pages == document.pages
    and earlier_job.first_printer() == job.first_printer()
    and earlier_job.first_copies() == job.first_copies()
  if not is_same {
    fail error.conflict("That key was used for another job.", code: "key_reused")
  }

  key
}

const max_kept = 20

// The hashes of a request's idempotency key and of what it asked for, which may both be long.
pub data Keyed { key: [u8; 32], request: [u8; 32] }

// Returns none if the request has no key. As in the library, an empty key is none, and two requests
// are the same if their methods, targets and bodies are.
pub fn identify(request: Request, body: [u8]) -> Keyed? {
  key = try request.header_bytes("idempotency-key")
  if key.is_empty() { return none }
  asked = concat(["{request.method} {request.target()}\n", body])
  Keyed { key: sha256.sha256(key), request: sha256.sha256(asked) }
}

// Makes a change to one of the caller's jobs, unless the request is a repeat, and reports on the
// job.
pub inline fn change_once(
  caller: SignedIn<Text>,
  request: Request,
  id: Str,
  sent: http.Body,
  change: pure fn(edit State, edit Tx, JobKey) fails error.Error allowing marks.InTx,
) -> Response {
  keyed = identify(request, sent.bytes)
  database.write(request, caller, (state, tx) => {
    tx.allow_when_full()  // The printing goes on, and other jobs may be waiting behind this one.
    key = access.writer_for(tx).find(state, id)
    if reply_if_repeat(state, key, keyed) is some(reply) {
      tx.rollback()  // Otherwise the library would give this reply to the next day's repeats.
      return reply
    }

    change(edit state, edit tx, key)
    if keyed is some(new) { state.remember(key, new) }
    http.json_of(200, report.of(state, key))
  }) catch refusal {
    appeal_to_job(refusal, request, access.viewer_for(caller).key(id), keyed)
  }
}

// The library keeps keys by desk, so it refuses a late repeat whose key has since been used for
// another job. It does that before the change can ask the job, which has the last word.
fn appeal_to_job(refusal: error.Error, request: Request, key: JobKey, keyed: Keyed?) -> Response {
  if refusal.code != "key_reused" { fail refusal }
  database.read(request, state => reply_if_repeat(state, key, keyed) else fail refusal)
}

// Shows the job as it is now, if it remembers this request. Fails if another had that key.
fn reply_if_repeat(state: State, key: JobKey, keyed: Keyed?) -> Response? {
  sent = try keyed
  if not state.jobs.has(key) or not is_repeat(state.remembered(key), sent) { return none }
  http.json_of(200, report.of(state, key))
}

// Fails if the job remembers any request with this one's key.
pub fn require_unused_key(state: State, key: JobKey, keyed: Keyed?) {
  if keyed is some(sent) { refuse_reuse(state.remembered(key), sent) }
}

// Whether this is one of the earlier requests. Fails if one of the others had its key.
fn is_repeat(earlier: [Keyed], sent: Keyed) -> Bool {
  claim (succeeds and not result) == every used in earlier { used.key != sent.key }
  claim (succeeds and result) == earlier.has(sent)

  if earlier.has(sent) { return true }
  refuse_reuse(earlier, sent)
  false
}

fn refuse_reuse(earlier: [Keyed], sent: Keyed) {
  if earlier.any(used => used.key == sent.key) {
    fail error.conflict("That key was used for another request.", code: "key_reused")
  }
}

// Returns the requests to keep, oldest first, now that this one has succeeded.
pub fn latest(earlier: [Keyed], sent: Keyed) -> List<Keyed> {
  earlier.last_items(max_kept - 1) + [sent]
}
