// The rules that every change has to keep. rules.tests breaks each of them on purpose.
part of state

pub State is saved_state.Stored {
  keeps_members = true
  keeps_jobs = true

  // This runs after every change. If a rule is broken, nothing is saved. The proofs only go through
  // if each `proved require` is written out here, and the functions that they test are `inline`.
  fn rules(before: State, after: State, edit tx: Tx) {
    // A new table won't compile until it's listed here, so give it a rule below.
    State {
      jobs: _,
      documents: _,
      chunks: _,
      keyed_requests: _,
      strays: _,
      open_sends: _,
      doubts: _,
      erasures: _,
    } = after

    kept_own_jobs =
      tx.keeps_rule("only its desk adds or removes a job", own_jobs(before, after, tx.user_id))
    proved require kept_own_jobs

    kept_in_step =
      tx.keeps_rule("a job moves on from its first page, a page at a time", in_step(before, after))
    proved require kept_in_step

    kept_ends_final = tx.keeps_rule(
      "a job stays done, or refused until its desk moves it",
      ends_are_final(before, after, tx.user_id),
    )
    proved require kept_ends_final

    kept_tallies = tx.keeps_rule(
      "a page keeps its tally until it's released or moved",
      tallies_stay(before, after, tx.user_id),
    )
    proved require kept_tallies

    kept_unedited = tx.keeps_rule(
      "no desk edits a job, except to release, move or recount its own",
      unedited(before, after, tx.user_id),
    )
    proved require kept_unedited

    kept_copies = tx.keeps_rule(
      "only its desk changes a job's copies, and drops no started page",
      copies_stay(before, after, tx.user_id),
    )
    proved require kept_copies

    kept_moves = tx.keeps_rule(
      "a job goes where its desk moves it, after any wait",
      moves_wait(before, after, tx.user_id),
    )
    proved require kept_moves

    // No job is overtaken once it's first in line, so nobody else's pages land in the middle of it.
    if not tx.skips_proof {
      proved require after.keeps_first_places(before)
    }

    kept_strays = tx.keeps_rule(
      "a stray stays as it is until the spooler forgets it",
      strays_stay(before, after, tx.user_id),
    )
    proved require kept_strays

    kept_doubts = tx.keeps_rule(
      "only the spooler begins or ends the wait for a send",
      doubts_stay(before, after, tx.user_id),
    )
    proved require kept_doubts

    kept_documents =
      tx.keeps_rule("a job keeps the document that it came with", documents_stay(before, after))
    proved require kept_documents

    kept_counts =
      tx.keeps_rule("a job's page count is the length of its list", counts_match(before, after))
    proved require kept_counts

    kept_texts = tx.keeps_rule("a job keeps the text that it came with", texts_stay(before, after))
    proved require kept_texts

    kept_keys = tx.keeps_rule(
      "only its desk adds to a job's keys, which last as it does",
      keys_stay(before, after, tx.user_id),
    )
    proved require kept_keys

    kept_erasures = tx.keeps_rule(
      "a deleted job's text is due to be erased until it's gone",
      erasures_finish(before, after),
    )
    proved require kept_erasures

    tx.guard_rule("a change removes at most a batch of jobs", removes_few(before, after))
    tx.guard_rule("a change erases only a little text", erases_little(before, after))

    // An honest request can break this rule, so it has a message, and gets 409 and not 500.
    tx.guard_rule(
      "a desk stays within its quota",
      within_quota(after, tx.user_id),
      message: "Your jobs take up too much room. Delete some first.",
    )
  }
}

// The spooler's changes are made for no user.
fn is_spooler(user_id: Str) -> Bool { user_id == "" }

// Tests each job that the change edits, with its row as it was and as it is now.
inline fn all_job_edits(
  before: State,
  after: State,
  is_allowed: fn(JobKey, Job, Job) -> Bool,
) -> Bool {
  after.jobs.all_changes(before.jobs, (key, was, now) => match (was, now) {
    (some(earlier), some(later)) => is_allowed(key, earlier, later)
    else => true
  })
}

inline fn own_jobs(before: State, after: State, user_id: Str) -> Bool {
  after.jobs.all_changes(before.jobs, ((desk, _), was, now) => {
    desk == user_id or (was is not none and now is not none)
  })
}

// Together with `Progress.next`, this is what keeps a page from being skipped or sent again.
inline fn in_step(before: State, after: State) -> Bool {
  after.jobs.all_changes(before.jobs, (_, was, now) => match (was, now) {
    (some(earlier), some(later)) => later.follows(earlier)
    (none, some(added)) => added.is_new()
    (_, none) => true
  })
}

inline fn ends_are_final(before: State, after: State, user_id: Str) -> Bool {
  all_job_edits(before, after, ((desk, _), earlier, later) => {
    if later == earlier { return true }
    if earlier.is_done() { return false }
    if earlier.trouble is not some(:refused) { return true }

    is_moved = desk == user_id and later.has_changed_lines(earlier)
    is_recounted = later.is_recount_of(earlier) and not later.is_done()
    is_moved or is_recounted
  })
}

// A page's tally is its count of doubtful sends. Together with `job_to_print`, this limits it.
inline fn tallies_stay(before: State, after: State, user_id: Str) -> Bool {
  all_job_edits(before, after, ((desk, _), earlier, later) => {
    if earlier.is_held() { return later == earlier or desk == user_id }

    later.doubtful_sends >= earlier.doubtful_sends
      or later.progress.confirmed != earlier.progress.confirmed
      or later.has_changed_lines(earlier)
  })
}

inline fn unedited(before: State, after: State, user_id: Str) -> Bool {
  all_job_edits(before, after, ((desk, _), earlier, later) => {
    if is_spooler(user_id) { return true }

    desk == user_id
      and (later.is_release_of(earlier)
        or later.is_move_of(earlier)
        or later.is_recount_of(earlier))
  })
}

// So the printer's answer about a page that's on its way still has a job that's waiting for it.
inline fn copies_stay(before: State, after: State, user_id: Str) -> Bool {
  all_job_edits(before, after, (key, earlier, later) => {
    later.progress.copies == earlier.progress.copies
      or (key.0 == user_id
        and later.is_recount_of(earlier)
        and not (later.is_done() and before.has_started(key, earlier.printer)))
  })
}

// So a page that may be on its way to one printer doesn't go to another before its wait is over.
inline fn moves_wait(before: State, after: State, user_id: Str) -> Bool {
  all_job_edits(before, after, (key, earlier, later) => {
    if earlier.move is some(move) { return later.carries_out(move, earlier) }

    begins_wait = later.has_begun_moving(earlier)
    moves_at_once = not later.stays_put(earlier)
    if not begins_wait and not moves_at_once { return true }

    // Only its desk moves a job, which waits exactly if it has started.
    key.0 == user_id and begins_wait == before.has_started(key, earlier.printer)
  })
}

// So deleting the jobs behind a stray can't make its printer forget it, or wait any longer.
inline fn strays_stay(before: State, after: State, user_id: Str) -> Bool {
  after.strays.all_changes(before.strays, (_, was, now) => {
    was is none or (now is none and is_spooler(user_id))
  })
}

// So however a job leaves its line, the wait for its doubtful sends goes on.
inline fn doubts_stay(before: State, after: State, user_id: Str) -> Bool {
  after.open_sends.all_changes(before.open_sends, (_, _, _) => is_spooler(user_id))
    and after.doubts.all_changes(before.doubts, (_, _, _) => is_spooler(user_id))
}

inline fn documents_stay(before: State, after: State) -> Bool {
  State { jobs, documents, .. } = after
  jobs_have_documents = jobs.all_changes(before.jobs, (key, was, now) => {
    if now is none { not documents.has(key) } else { was is not none or documents.has(key) }
  })

  documents_have_jobs = documents.all_changes(before.documents, (key, was, now) => {
    if now is none { not jobs.has(key) } else { was is none and jobs.has(key) }
  })

  jobs_have_documents and documents_have_jobs
}

// Neither number changes afterward, by the rules above.
inline fn counts_match(before: State, after: State) -> Bool {
  after.jobs.all_changes(before.jobs, (key, was, now) => match (was, now) {
    (none, some(added)) =>
      after.documents.read(key, document => document.pages.size) == some(added.progress.page_count)
    else => true
  })
}

inline fn texts_stay(before: State, after: State) -> Bool {
  after.chunks.all_changes(before.chunks, ((desk, id, _), _, now) => {
    after.jobs.has((desk, id)) == (now is not none) and not before.jobs.has((desk, id))
  })
}

inline fn keys_stay(before: State, after: State, user_id: Str) -> Bool {
  after.keyed_requests.all_changes(before.keyed_requests, (key, _, now) => {
    if now is none { not after.jobs.has(key) } else { key.0 == user_id and after.jobs.has(key) }
  })
}

inline fn erasures_finish(before: State, after: State) -> Bool {
  State { jobs, chunks, keyed_requests, erasures, .. } = after
  all_begin = jobs.all_changes(before.jobs, (key, _, now) => now is not none or erasures.has(key))
  none_ends_early = erasures.all_changes(before.erasures, (key, _, now) => {
    now is not none or (chunks.count_under(key) == 0 and not keyed_requests.has(key))
  })

  all_begin and none_ends_early
}

fn removes_few(before: State, after: State) -> Bool {
  before.jobs.size() - after.jobs.size() <= max_jobs_removed
}

// However large a job is, removing it has to fit in what's left when memory is full.
fn erases_little(before: State, after: State) -> Bool {
  before.chunks.size() - after.chunks.size() <= texts.max_chunks_erased
}

// Jobs and their lists of pages are held in memory, and their texts on disk.
const max_jobs_per_desk = 10_000
const max_pages_per_desk = 1_000_000
const max_bytes_per_desk = 1 << 30

fn within_quota(state: State, desk: Str) -> Bool {
  state.jobs.count_under(desk) <= max_jobs_per_desk
    and state.documents.sum_by(it => it.desk_pages, desk) <= max_pages_per_desk
    and state.documents.sum_by(it => it.desk_bytes, desk) <= max_bytes_per_desk
}
