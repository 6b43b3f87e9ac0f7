// Each printer's line: which jobs are in it, in what order, and which one the printer is to work
// on.
part of state

// Each printer's unfinished jobs, in the order that they joined its line, and their totals.
pub data JobIndexes { line: store.Index<(Text, Text)>, pages_left: store.Index<Text> }

pub JobIndexes is store.Indexes<JobKey, Job> {
  fn add_keys(edit self, key: JobKey, job: Job) {
    if job.is_in_line() {
      @line.add((job.printer, job.ticket(key.1)))
      @pages_left.add_amount(job.printer, job.progress.total() - job.progress.confirmed)
    }
  }
}

// Whether this job is for this printer, and is neither done nor refused.
pub spec fn State.waits_for(self, key: JobKey, printer_name: Str) -> Bool {
  @jobs.row(key) is some(job)
    and job.printer == printer_name
    and job.progress.confirmed < job.progress.page_count * job.progress.copies
    and job.trouble is not some(:refused)
}

spec fn State.ticket(self, key: JobKey) -> Text { @jobs.row(key)?.new_ticket else key.1 }

// Whether this is the earliest to have joined, of the jobs that are waiting for this printer.
pub spec fn State.is_first(self, key: JobKey, printer_name: Str) -> Bool {
  @waits_for(key, printer_name) and every other: JobKey {
    if @waits_for(other, printer_name) { @ticket(key) <= @ticket(other) }
  }
}

// Whether every other job that's waiting for this printer is ahead of this one.
pub spec fn State.is_last(self, key: JobKey, printer_name: Str) -> Bool {
  @waits_for(key, printer_name) and every other: JobKey {
    if other != key and @waits_for(other, printer_name) { @ticket(other) < @ticket(key) }
  }
}

// Whether it's first, and no other job has the same ticket.
spec fn State.is_only_first(self, key: JobKey, printer_name: Str) -> Bool {
  @is_first(key, printer_name) and every other: JobKey {
    if @is_first(other, printer_name) { other == key }
  }
}

// Whether each job that was first in its line still is, unless it has left the line.
spec fn State.keeps_first_places(self, before: State) -> Bool {
  every key: JobKey {
    if before.jobs.row(key) is some(job) and before.is_first(key, job.printer) {
      @is_first(key, job.printer) or not @waits_for(key, job.printer)
    }
  }
}

// Returns the job that this printer is working on. A new job joins the line behind it.
pub fn State.first_in_line(self, printer_name: Str) -> JobKey? {
  claim if result is some(key) { @is_first(key, printer_name) }
  claim if result is none {
    every key: JobKey { not @waits_for(key, printer_name) }
  }

  @jobs.all_by(it => it.line).under(printer_name).limit(1).keys().first()
}

// Whether a job with this ticket would come after all that are waiting for this printer.
fn State.is_behind_all(self, ticket: Str, printer_name: Str) -> Bool {
  claim if result {
    every other: JobKey {
      if @waits_for(other, printer_name) { @ticket(other) < ticket }
    }
  }

  line = @jobs.all_by(it => it.line).under(printer_name)
  line.from((printer_name, ticket)).limit(1).keys().is_empty()
}

// Whether this printer may have been sent the job's resume point. A job that it keeps out is
// queued.
pub fn State.has_started(self, key: JobKey, printer_name: Str) -> Bool {
  claim if result { not @keeps_out(key, printer_name) }

  @first_in_line(printer_name) == key and not @is_blocked(printer_name)
}

// Whether this printer has no job waiting, or the first is held.
pub spec fn State.is_at_rest(self, printer_name: Str) -> Bool {
  (every key: JobKey { not @waits_for(key, printer_name) }) or any key: JobKey {
    @is_first(key, printer_name) and @doubtful_sends(key) >= 3 and not @is_moving(key)
  }
}

// Whether the job that's first in this printer's line is moving.
pub spec fn State.awaits_move(self, printer_name: Str) -> Bool {
  any key: JobKey { @is_first(key, printer_name) and @is_moving(key) }
}

// Whether this printer keeps out the job that's first in its line.
pub spec fn State.keeps_first_out(self, printer_name: Str) -> Bool {
  any key: JobKey {
    @is_first(key, printer_name) and @keeps_out(key, printer_name)
  }
}

// Returns the job that's first in this printer's line, unless it's held, moving or kept out.
pub fn State.job_to_print(self, printer_name: Str) -> (JobKey, Job)? {
  claim result is not none
    or @is_at_rest(printer_name)
    or @awaits_move(printer_name)
    or @keeps_first_out(printer_name)

  claim if result is some((key, job)) {
    @is_first(key, printer_name)
      and not @keeps_out(key, printer_name)
      and @jobs.row(key) == job
      and job.doubtful_sends < 3
      and job.move is none
  }

  key = try @first_in_line(printer_name)
  if @is_blocked(printer_name) { return none }
  job = @jobs.get(key) else panic("a job that's in line exists")
  if job.is_held() or job.move is not none { none } else { (key, job) }
}

// Returns the job that's first in this printer's line, if it's moving.
pub fn State.moving_job(self, printer_name: Str) -> (JobKey, Move)? {
  claim if result is some((key, move)) {
    @is_first(key, printer_name) and @jobs.row(key)?.move == move
  }

  key = try @first_in_line(printer_name)
  (key, try @jobs.get(key)?.move)
}

pub fn State.has_work(self, printer_name: Str) -> Bool {
  @is_blocked(printer_name)
    or @job_to_print(printer_name) is not none
    or @moving_job(printer_name) is not none
}
