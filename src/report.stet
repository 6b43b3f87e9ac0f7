// What a desk is told about a job, or about a printer's line.
import json { Json }
import ./access { Desk }
import ./progress { Place }
import ./state { Job, JobKey, State }
import ./stays

pub type Status = queued | printing | interrupted | held | moving | done | refused

// `page` is the page's number in the document.
pub data PageOfCopy { page: Int, copy_number: Int }
pub PageOfCopy is Json { copy_number as "copy" }

pub data Pile { printer: Text, first: PageOfCopy, count: Int }

// A page that a move has left in doubt, so this printer may have a spare sheet of it.
pub data UnsurePage { printer: Text, page: Int, copy_number: Int }
pub UnsurePage is Json { copy_number as "copy" }

// `next` is the resume point.
pub data Report {
  id: Text,
  title: Text,
  printer: Text,
  moving_to: Text?,
  status: Status,
  page_count: Int,
  copies: Int,
  total: Int,
  confirmed: Int,
  next: PageOfCopy?,
  piles: List<Pile>,
  unsure: List<UnsurePage>,
}

pub Report is Json { writes_null = true }

// Reports on one of the desk's own jobs, or fails with 404. privacy.stet proves what this hides.
pub fn for_desk(state: State, desk: Desk, id: Str) -> Report { of(state, desk.find(state, id)) }

// Whether this page of this copy has `position` pages before it in the job's expanded list.
spec fn is_page_at(state: State, key: JobKey, position: Int, page: Int, copy_number: Int) -> Bool {
  state.jobs.row(key) is some(job)
    and state.documents.row(key) is some(document)
    and 0 <= position - (copy_number - 1) * job.progress.page_count < job.progress.page_count
    and document.pages.get(position - (copy_number - 1) * job.progress.page_count)?.number == page
}

pub fn of(state: State, key: JobKey) -> Report {
  // Its numbers are the saved ones.
  claim state.jobs.row(key) is some(job)
    and result.id == key.1
    and result.title == job.title
    and result.printer == job.printer
    and result.moving_to == job.move?.destination
    and result.page_count == job.progress.page_count
    and result.copies == job.progress.copies
    and result.total == result.page_count * result.copies
    and result.confirmed == job.progress.confirmed

  // `next` is the page of the saved list that has just the confirmed ones before it.
  claim (result.next is none) == (result.confirmed == result.total)
  claim if result.next is some(next) {
    is_page_at(state, key, result.confirmed, next.page, next.copy_number)
  }

  // Its piles, in order, hold each confirmed page exactly once.
  claim result.piles.sum(pile => pile.count) == result.confirmed
  claim every i, pile in result.piles {
    spec position = result.piles[..i].sum(earlier => earlier.count)
    pile.count > 0 and is_page_at(state, key, position, pile.first.page, pile.first.copy_number)
  }

  // Each stay that ended in doubt has its printer and its next page listed.
  claim state.jobs.row(key) is some(job) and every stay in job.past_stays {
    if stay.is_unsure {
      any entry in result.unsure {
        entry.printer == stay.printer
          and is_page_at(state, key, stay.end, entry.page, entry.copy_number)
      }
    }
  }

  // Its status says if it's held, is moving or has ended, and how. Only a printer's first job is
  // `printing`.
  claim (result.status is :done) == (result.confirmed == result.total)
  claim (result.status is :refused) == (state.is_refused(key) and result.confirmed < result.total)
  claim (result.status is :held)
    == (state.waits_for(key, result.printer)
      and state.doubtful_sends(key) >= 3
      and not state.is_moving(key))
  claim (result.status is :moving) == state.is_moving(key)
  claim if result.status is :printing {
    state.is_first(key, result.printer) and not state.keeps_out(key, result.printer)
  }

  job = state.jobs.get(key) else panic("the caller has found the job")
  progress = job.progress
  Report {
    id: key.1,
    title: job.title,
    printer: job.printer,
    moving_to: job.move?.destination,
    status: status_of(job, has_started: state.has_started(key, job.printer)),
    page_count: progress.page_count,
    copies: progress.copies,
    total: progress.total(),
    confirmed: progress.confirmed,
    next: progress.next().map(place => page_of_copy(state, key, place)),
    piles: stays.pile_ranges(job.past_stays, job.printer, progress.confirmed).map(range => Pile {
      printer: range.printer,
      first: page_of_copy(state, key, progress.place_at(range.start)),
      count: range.count,
    }),
    unsure: job.past_stays.filter(stay => stay.is_unsure).map(stay => {
      left = page_of_copy(state, key, progress.place_at(stay.end))
      UnsurePage { printer: stay.printer, page: left.page, copy_number: left.copy_number }
    }),
  }
}

fn page_of_copy(state: State, key: JobKey, place: Place) -> PageOfCopy {
  PageOfCopy { page: state.page_at(key, place).number, copy_number: place.copy_number }
}

fn status_of(job: Job, has_started: Bool) -> Status {
  claim (result is :done) == (job.progress.confirmed == job.progress.total())

  if job.is_done() { return :done }
  if job.move is not none { return :moving }
  if job.is_held() { return :held }
  match job.trouble {
    some(:interrupted) => :interrupted
    some(:refused) => :refused
    none => if has_started { :printing } else { :queued }
  }
}

// All that a desk is told of a printer's line. `pages` counts its jobs' unconfirmed pages.
pub data LineReport { name: Text, jobs: Int, pages: Int, stalled: Bool }
pub LineReport is Json

pub fn of_line(state: State, printer_name: Str) -> LineReport {
  LineReport {
    name: printer_name,
    jobs: state.jobs.count_by(it => it.pages_left, printer_name),
    pages: state.jobs.sum_by(it => it.pages_left, printer_name),
    stalled: is_stalled(state, printer_name),
  }
}

fn is_stalled(state: State, printer_name: Str) -> Bool {
  if state.is_blocked(printer_name) { return true }
  key = state.first_in_line(printer_name) else return false
  job = state.jobs.get(key) else panic("a job that's in line exists")
  status_of(job, has_started: true) is :interrupted | :held | :moving
}
