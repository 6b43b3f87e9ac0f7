// What's sent to a printer in one call.
import ./order { Page }
import ./progress { Place }
import ./state { JobKey }

// One page of one copy of a job.
pub data Sheet { job: JobKey, place: Place, page: Page }

// What the printer knows the page by.
pub fn Sheet.id(self) -> Text { "{@job.1}-{@place.copy_number}-{@page.number}" }

// If two sheets had one id, a printer would take the second for a repeat, and skip it.
pub proof fn ids_differ(a: Sheet, b: Sheet) {
  require a.place.copy_number >= 1, b.place.copy_number >= 1, a.page.number >= 1, b.page.number >= 1
  claim if a.id() == b.id() {
    a.job.1 == b.job.1
      and a.place.copy_number == b.place.copy_number
      and a.page.number == b.page.number
  }
}
