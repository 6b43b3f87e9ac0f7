// The rules that every change has to keep. rules.tests breaks each of them on purpose.
part of state

pub State is saved_state.Stored {
  keeps_members = true
  keeps_jobs = true

  // This runs after every change. If a rule is broken, nothing is saved.
  fn rules(before: State, after: State, edit tx: Tx) {
    // A new table won't compile until it's listed here.
    State { jobs, documents, chunks, keyed_requests, strays, open_sends, doubts, erasures } = after

    own_jobs = jobs.all_changes(before.jobs, ((desk, _), was, now) => {
      desk == tx.user_id or (was is not none and now is not none)
    })

    kept_own_jobs = tx.keeps_rule("only its desk adds or removes a job", own_jobs)
    proved require kept_own_jobs

    // Together with `Progress.next`, this is what keeps a page from being skipped or sent again.
    in_step = jobs.all_changes(before.jobs, (_, was, now) => match (was, now) {
      (some(earlier), some(later)) => later.follows(earlier)
      (none, some(added)) => added.progress.confirmed == 0
        and added.trouble is none
        and added.doubtful_sends == 0
        and added.past_stays.is_empty()
        and added.new_ticket is none
        and added.move is none
        and added.replaced_copies is none
      (_, none) => true
    })

    kept_in_step = tx.keeps_rule("a job moves on from its first page, a page at a time", in_step)
    proved require kept_in_step

    ends_are_final = jobs.all_changes(before.jobs, ((desk, _), was, now) => match (was, now) {
      (some(earlier), some(later)) => later == earlier
        or (earlier.progress.next() is not none
          and (earlier.trouble is not some(:refused)
            or (desk == tx.user_id and later.has_changed_lines(earlier))
            or (later.differs_only_in_copies(earlier) and later.progress.next() is not none)))
      else => true
    })

    kept_ends_final =
      tx.keeps_rule("a job stays done, or refused until its desk moves it", ends_are_final)
    proved require kept_ends_final

    // Together with `job_to_print`, this is what limits a page's doubtful sends.
    tallies_stay = jobs.all_changes(before.jobs, ((desk, _), was, now) => match (was, now) {
      (some(earlier), some(later)) => if earlier.is_held() {
        later == earlier or desk == tx.user_id
      } else {
        later.doubtful_sends >= earlier.doubtful_sends
          or later.progress.confirmed != earlier.progress.confirmed
          or later.has_changed_lines(earlier)
      }
      else => true
    })

    kept_tallies =
      tx.keeps_rule("a page keeps its tally until it's released or moved", tallies_stay)
    proved require kept_tallies

    // The spooler's changes are made for no user.
    unedited = jobs.all_changes(before.jobs, ((desk, _), was, now) => match (was, now) {
      (some(earlier), some(later)) => tx.user_id == ""
        or (desk == tx.user_id and later.differs_only_in_copies(earlier))
        or (desk == tx.user_id
          and later.title == earlier.title
          and later.progress == earlier.progress
          and earlier.move is none
          and if later.move is none {
            (earlier.is_held() or later.has_changed_lines(earlier))
              and later.trouble is none
              and later.doubtful_sends == 0
          } else {
            later == Job { ..earlier, move: later.move }
          })
      else => true
    })

    kept_unedited =
      tx.keeps_rule("no desk edits a job, except to release, move or recount its own", unedited)
    proved require kept_unedited

    // So the printer's answer about a page that's on its way still has a job that's waiting for it.
    copies_stay = jobs.all_changes(before.jobs, (key, was, now) => match (was, now) {
      (some(earlier), some(later)) => later.progress.copies == earlier.progress.copies
        or (key.0 == tx.user_id
          and later.differs_only_in_copies(earlier)
          and (later.progress.next() is not none or not before.has_started(key, earlier.printer)))
      else => true
    })

    kept_copies =
      tx.keeps_rule("only its desk changes a job's copies, and drops no started page", copies_stay)
    proved require kept_copies

    // So a page that may be on its way to one printer doesn't go to another before its wait is
    // over.
    moves_wait = jobs.all_changes(before.jobs, (key, was, now) => match (was, now) {
      (some(earlier), some(later)) => match earlier.move {
        some(move) => if later.stays_put(earlier) {
          later.move == move or later.progress.next() is none
        } else {
          later.printer == move.destination and later.move is none
        }
        none => (later.stays_put(earlier) and later.move is none)
          or (key.0 == tx.user_id
            and later.stays_put(earlier) == before.has_started(key, earlier.printer))
      }
      else => true
    })

    kept_moves = tx.keeps_rule("a job goes where its desk moves it, after any wait", moves_wait)
    proved require kept_moves

    // No job is overtaken once it's first in line, so nobody else's pages land in the middle of it.
    if not tx.skips_proof {
      proved require after.keeps_first_places(before)
    }

    // So deleting the jobs behind a stray can't make its printer forget it, or wait any longer.
    strays_stay = strays.all_changes(before.strays, (_, was, now) => {
      was is none or (now is none and tx.user_id == "")
    })

    kept_strays = tx.keeps_rule("a stray stays as it is until the spooler forgets it", strays_stay)
    proved require kept_strays

    // So however a job leaves its line, the wait for its doubtful sends goes on.
    doubts_stay = open_sends.all_changes(before.open_sends, (_, _, _) => tx.user_id == "")
      and doubts.all_changes(before.doubts, (_, _, _) => tx.user_id == "")

    kept_doubts = tx.keeps_rule("only the spooler begins or ends the wait for a send", doubts_stay)
    proved require kept_doubts

    jobs_have_documents = jobs.all_changes(before.jobs, (key, was, now) => {
      if now is none { not documents.has(key) } else { was is not none or documents.has(key) }
    })

    documents_stay = documents.all_changes(before.documents, (key, was, now) => {
      if now is none { not jobs.has(key) } else { was is none and jobs.has(key) }
    })

    kept_documents = tx.keeps_rule(
      "a job keeps the document that it came with",
      jobs_have_documents and documents_stay,
    )

    proved require kept_documents

    // Neither number changes afterward, by the rules above.
    counts_match = jobs.all_changes(before.jobs, (key, was, now) => match (was, now) {
      (none, some(added)) =>
        documents.read(key, document => document.pages.size) == some(added.progress.page_count)
      else => true
    })

    kept_counts = tx.keeps_rule("a job's page count is the length of its list", counts_match)
    proved require kept_counts

    texts_stay = chunks.all_changes(before.chunks, ((desk, id, _), _, now) => {
      jobs.has((desk, id)) == (now is not none) and not before.jobs.has((desk, id))
    })

    kept_texts = tx.keeps_rule("a job keeps the text that it came with", texts_stay)
    proved require kept_texts

    keys_stay = keyed_requests.all_changes(before.keyed_requests, (key, _, now) => {
      if now is none { not jobs.has(key) } else { key.0 == tx.user_id and jobs.has(key) }
    })

    kept_keys =
      tx.keeps_rule("only its desk adds to a job's keys, which last as it does", keys_stay)
    proved require kept_keys

    erasures_begin =
      jobs.all_changes(before.jobs, (key, _, now) => now is not none or erasures.has(key))
    erasures_finish = erasures.all_changes(before.erasures, (key, _, now) => {
      now is not none or (chunks.count_under(key) == 0 and not keyed_requests.has(key))
    })

    kept_erasures = tx.keeps_rule(
      "a deleted job's text is due to be erased until it's gone",
      erasures_begin and erasures_finish,
    )
    proved require kept_erasures

    removed_jobs = before.jobs.size() - jobs.size()
    tx.guard_rule("a change removes at most a batch of jobs", removed_jobs <= max_jobs_removed)

    // However large a job is, removing it has to fit in what's left when memory is full.
    erases_little = before.chunks.size() - chunks.size() <= texts.max_chunks_erased
    tx.guard_rule("a change erases only a little text", erases_little)

    // An honest request can break this rule, so it has a message, and gets 409 and not 500.
    within_quota = jobs.count_under(tx.user_id) <= max_jobs_per_desk
      and documents.sum_by(it => it.desk_pages, tx.user_id) <= max_pages_per_desk
      and documents.sum_by(it => it.desk_bytes, tx.user_id) <= max_bytes_per_desk
    tx.guard_rule(
      "a desk stays within its quota",
      within_quota,
      message: "Your jobs take up too much room. Delete some first.",
    )
  }
}
