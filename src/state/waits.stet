// What's saved about pages that may yet be printed, and so keep other jobs off their printer.
part of state

// The page that a printer's first job was at when it was deleted. Nothing that's saved says whether
// it had gone out, so it may still be printed, and the printer's other jobs wait.
pub data Stray { sheet: Sheet, deleted_at: Moment }

// A printer that keeps no record may yet print a doubtful send of this job, so no other job starts
// there for a while. `since` is when the latest such send ended.
pub data Doubt { job: JobKey, since: Moment }

// Whether this printer is waiting for a deleted job's page, or for a doubtful send of another job.
pub spec fn State.keeps_out(self, key: JobKey, printer_name: Str) -> Bool {
  @strays.row(printer_name) is not none
    or (@doubts.row(printer_name) is some(doubt) and doubt.job != key)
}

// Whether this printer's line is waiting for a page of a job that has left it.
pub fn State.is_blocked(self, printer_name: Str) -> Bool {
  @strays.has(printer_name)
    or (@doubts.get(printer_name) is some(doubt) and @first_in_line(printer_name) != doubt.job)
}

// Lets the printer's line go on, if it's waiting for this deleted job's page.
pub fn State.forget_stray(edit self, printer_name: Str, key: JobKey) {
  if @strays.get(printer_name)?.sheet.job == key { @strays.remove(printer_name) }
}

// spooler/send_notes.stet says when each of these three is called.
pub fn State.add_send_note(edit self, printer_name: Str, key: JobKey) {
  @open_sends.put(printer_name, key)
}

pub fn State.drop_send_note(edit self, printer_name: Str) { @open_sends.remove(printer_name) }

// The noted send may yet be printed, so this begins the printer's wait afresh.
pub fn State.turn_note_into_doubt(edit self, printer_name: Str, key: JobKey, now: Moment) {
  @drop_send_note(printer_name)
  @doubts.put(printer_name, Doubt { job: key, since: now })
}

pub fn State.forget_doubt(edit self, printer_name: Str) { @doubts.remove(printer_name) }
