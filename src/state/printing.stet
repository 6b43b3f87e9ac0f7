// What the spooler reads of a job to print it, and what it saves afterward.
part of state

// Returns the page at one of a job's places, without copying its list of pages.
pub fn State.page_at(self, key: JobKey, place: Place) -> Page {
  @documents.read(key, document => document.pages[place.index]) else panic("a job has a document")
}

// Whether this sheet is its job's saved resume point.
pub spec fn State.resumes_at(self, sheet: Sheet) -> Bool {
  @jobs.row(sheet.job) is some(job)
    and job.progress.next() == sheet.place
    and @documents.row(sheet.job) is some(document)
    and document.pages.get(sheet.place.index) == sheet.page
}

pub fn State.next_sheet_of(self, key: JobKey) -> Sheet {
  claim result.job == key and @resumes_at(result)

  place = @jobs.get(key)?.progress.next() else panic("a job that's in line has a page left")
  Sheet { job: key, place, page: @page_at(key, place) }
}

pub spec fn State.confirmed(self, key: JobKey) -> Int { @jobs.row(key)?.progress.confirmed else 0 }

pub spec fn State.is_refused(self, key: JobKey) -> Bool {
  @jobs.row(key) is some(job) and job.trouble is some(:refused)
}

pub spec fn State.doubtful_sends(self, key: JobKey) -> Int { @jobs.row(key)?.doubtful_sends else 0 }

pub spec fn State.is_moving(self, key: JobKey) -> Bool { @jobs.row(key)?.move is not none }

// How a printer's turn ended. It either sent a job's resume point, or waited for a moving job's.
pub type Ending = sent(Answer) | waited(Fate)

// Records how this printer's turn ended, and returns the job's new one if it has changed lines. The
// job may have been deleted while its page was printing, and then there's nothing to update.
pub fn State.record(
  edit self,
  printer_name: Str,
  key: JobKey,
  place: Place,
  ending: Ending,
  ticket: Str,
) -> Text? {
  claim @keeps_first_places(old self)
  claim if result is some(new_printer) {
    @is_last(key, new_printer)
  } else {
    @jobs.row(key)?.printer == (old @jobs).row(key)?.printer
  }

  var job = try @jobs.get(key)
  if job.printer != printer_name { return none }

  match ending {
    :sent(answer) => job.record_answer(place, answer, ticket)
    :waited(fate) => job.record_fate(place, fate, ticket)
  }

  new_printer = if job.printer == printer_name { none } else { some(job.printer) }
  if new_printer is some(name) and not @is_behind_all(ticket, name) {
    panic("later ids sort after earlier ones")
  }

  @jobs.put(key, job)
  new_printer
}

pub fn State.interrupt(edit self, key: JobKey) {
  claim every other: JobKey {
    @confirmed(other) == (old self).confirmed(other)
      and @is_refused(other) == (old self).is_refused(other)
  }

  _ = @jobs.update(key, job => job.interrupt())
}
