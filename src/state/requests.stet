// What a desk may ask of a job that it has: a release, a move or a change of count.
part of state

// Lets a held job go on at the same page, and returns its printer. Returns none if it isn't held.
pub fn State.release(edit self, key: JobKey) -> Text? {
  claim (result is not none) == ((old @jobs).row(key) is some(job) and job.is_held())
  claim if result is not none { @doubtful_sends(key) == 0 }
  claim every other: JobKey { @confirmed(other) == (old self).confirmed(other) }

  job = try @jobs.get(key)
  if not job.is_held() { return none }
  @jobs.put(key, Job { ..job, trouble: none, doubtful_sends: 0 })
  job.printer
}

// Moves a job to the back of this printer's line. One that has started may have a page on its way,
// so it only begins to wait, and `record` does the rest. `ticket` is a new id.
pub fn State.move_job(edit self, key: JobKey, destination: Str, ticket: Str, now: Moment) {
  require @is_behind_all(ticket, destination)
  claim @keeps_first_places(old self)
  claim @jobs.differs_only_at(old @jobs, key)

  // It's refused just if the job is done, is moving, is in that line or has moved 20 times.
  claim (old @jobs).row(key) is some(job)
    and fails
      == (job.progress.confirmed == job.progress.total()
        or job.move is not none
        or (old self).waits_for(key, destination)
        or job.past_stays.size >= 20)

  // The job is then last in that line, or else it's waiting to join it. It keeps its count.
  claim if succeeds {
    @confirmed(key) == (old self).confirmed(key)
      and (@is_last(key, destination) or @jobs.row(key)?.move?.destination == destination)
  }

  // It waits if its printer is working on it, and moves at once if it's queued or refused.
  claim if succeeds and (old @jobs).row(key) is some(job) {
    if not (old self).is_first(key, job.printer) or (old self).keeps_out(key, job.printer) {
      not @is_moving(key)
    } else {
      @is_moving(key) or not (old self).is_only_first(key, job.printer)
    }
  }

  var job = @jobs.get(key) else panic("the caller has found the job")
  if job.move_refusal(destination) is some(refusal) { fail refusal }

  if @has_started(key, job.printer) {
    job.move = Move { destination, asked_at: now }
  } else {
    job.change_lines(destination, ticket, is_unsure: false)
  }

  @jobs.put(key, job)
}

// - `already_printed`: the count would leave out a page that's confirmed.
// - `copy_started`: it would leave out the resume point, which may be on its way to the printer.
// - `refused`: it would turn a refused job into one that's done.
pub type CopiesRefusal = done | already_printed | copy_started | refused

// Gives a job a new count of copies in all. Only a queued job may be left with nothing to print,
// and it's then done. No printer has to be woken, since it wasn't holding up its line.
pub fn State.set_copies(edit self, key: JobKey, copies: Copies) {
  claim @keeps_first_places(old self)
  claim @jobs.differs_only_at(old @jobs, key)

  // The job then has that count, and is otherwise as it was. A refusal changes nothing, and neither
  // does asking for the count that it has.
  claim (old @jobs).row(key) is some(earlier)
    and @jobs.row(key) is some(later)
    and if fails or copies == earlier.progress.copies {
      later == earlier
    } else {
      later.progress.copies == copies and later.is_recount_of(earlier)
    }

  // A count that leaves an unfinished job a page to print is never refused. One that leaves it just
  // its confirmed pages is refused unless it's queued, and a lower one always is.
  claim if (old @jobs).row(key) is some(job) {
    spec pages_left = job.progress.page_count * copies - job.progress.confirmed
    if job.progress.next() is none or pages_left < 0 {
      fails
    } else if pages_left > 0 {
      succeeds
    } else if job.trouble is some(:refused) {
      fails
    } else if (old self).is_first(key, job.printer) and not (old self).keeps_out(key, job.printer) {
      fails or not (old self).is_only_first(key, job.printer)
    } else {
      succeeds
    }
  }

  // No page is skipped: the job goes on where it was, unless all that it now asks for is confirmed.
  claim (old @jobs).row(key) is some(earlier)
    and @jobs.row(key) is some(later)
    and (later.progress.next() == earlier.progress.next()
      or earlier.progress.confirmed == earlier.progress.page_count * copies)

  // No job joins a line or changes its place in one, and only one that's now done leaves.
  claim every other: JobKey { @ticket(other) == (old self).ticket(other) }
  claim every other: JobKey, name: Text {
    @waits_for(other, name)
      == ((old self).waits_for(other, name) and @jobs.row(other)?.progress.next() is not none)
  }

  var job = @jobs.get(key) else panic("the caller has found the job")
  if job.is_done() { fail CopiesRefusal.done }
  if copies == job.progress.copies { return }

  pages_left = job.progress.page_count * copies - job.progress.confirmed
  if pages_left < 0 { fail CopiesRefusal.already_printed }
  if pages_left == 0 and @has_started(key, job.printer) { fail CopiesRefusal.copy_started }
  if pages_left == 0 and job.trouble is some(:refused) { fail CopiesRefusal.refused }

  job.set_copies(copies)
  @jobs.put(key, job)
}

// The keyed requests that the job remembers, oldest first.
pub fn State.remembered(self, key: JobKey) -> List<Keyed> { @keyed_requests.get(key) else [] }

pub fn State.remember(edit self, key: JobKey, sent: Keyed) {
  @keyed_requests.put(key, repeats.latest(@remembered(key), sent))
}
