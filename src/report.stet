// What a desk is told about a job.
import json { Json }
import ./state { Job, JobKey, State }

pub type Status = queued | printing | interrupted | done | refused

// The resume point. `page` is the page's number in the document.
pub data NextPage { page: Int, copy_number: Int }
pub NextPage is Json { copy_number as "copy" }

pub data Report {
  id: Text,
  title: Text,
  printer: Text,
  status: Status,
  page_count: Int,
  copies: Int,
  total: Int,
  confirmed: Int,
  next: NextPage?,
}

pub Report is Json { writes_null = true }

pub fn of(state: State, key: JobKey) -> Report {
  job = state.jobs.get(key) else panic("the caller has found the job")
  progress = job.progress
  Report {
    id: key.1,
    title: job.title,
    printer: job.printer,
    status: status_of(job, is_first: state.first_in_line(job.printer) == key),
    page_count: progress.page_count,
    copies: progress.copies,
    total: progress.total(),
    confirmed: progress.confirmed,
    next: progress.next().map(place => NextPage {
      page: state.page_at(key, place).number,
      copy_number: place.copy_number,
    }),
  }
}

fn status_of(job: Job, is_first: Bool) -> Status {
  claim (result is :done) == (job.progress.confirmed == job.progress.total())

  if job.progress.next() is none { return :done }
  match job.trouble {
    some(:interrupted) => :interrupted
    some(:refused) => :refused
    none => if is_first { :printing } else { :queued }
  }
}
