// How far a job has got. Copies are collated, so a job's expanded list is its selected pages, once
// for each copy. They're printed in order, so one count says which have been confirmed.
import server/store
import ./pagination

pub type PageCount = Int where 1 <= it <= pagination.max_pages
pub type Copies = Int where 1 <= it <= 10_000

// A place in the expanded list: which copy, from 1, and which of the selected pages, from 0.
pub data Place { copy_number: Int, index: Int }

pub type Progress {
  pub readonly page_count: PageCount,
  pub readonly copies: Copies,
  pub readonly confirmed: Int,
}
  claim 0 <= @confirmed <= @page_count * @copies

pub Progress is store.Row
pub Progress is Equal

pub fn Progress.new(page_count: PageCount, copies: Copies) -> Progress {
  claim result.page_count == page_count and result.copies == copies and result.confirmed == 0

  Progress { page_count, copies, confirmed: 0 }
}

pub fn Progress.total(self) -> Int { @page_count * @copies }

// How many pages of the expanded list come before this place.
spec fn Progress.position(self, place: Place) -> Int {
  (place.copy_number - 1) * @page_count + place.index
}

spec fn Progress.includes(self, place: Place) -> Bool {
  1 <= place.copy_number <= @copies and 0 <= place.index < @page_count
}

// Returns the resume point, which is the first unacknowledged page, or none if the job is done.
pub fn Progress.next(self) -> Place? {
  claim (result is none) == (@confirmed == @page_count * @copies)
  claim if result is some(place) { @includes(place) and @position(place) == @confirmed }

  if @confirmed == @total() { return none }
  @place_at(@confirmed)
}

// Returns the place that has this many pages of the expanded list before it. Just past the list's
// end, that's the first page of a copy that the job may have had before its count was lowered.
pub fn Progress.place_at(self, position: Int) -> Place {
  require 0 <= position <= @total()
  claim 0 <= result.index < @page_count and @position(result) == position
  claim if position < @total() { @includes(result) }

  Place { copy_number: position / @page_count + 1, index: position % @page_count }
}

// Counts a printer's acknowledgment. One for any place but the resume point changes nothing, so a
// repeat can't make the job skip a page.
pub fn Progress.confirm(edit self, place: Place) {
  claim @page_count == old @page_count and @copies == old @copies
  claim @confirmed == old @confirmed + if (old self).next() == place { 1 } else { 0 }

  // The page that was just confirmed is behind every resume point from now on.
  claim if @confirmed > old @confirmed { @position(place) < @confirmed }

  if @next() == place { @confirmed += 1 }
}

// Lengthens or shortens the expanded list at its end, so each page that's left keeps its place.
pub fn Progress.set_copies(edit self, copies: Copies) {
  require @confirmed <= @page_count * copies
  claim @page_count == old @page_count and @copies == copies and @confirmed == old @confirmed

  @copies = copies
}

// Once a page has been confirmed, it's never the resume point again, whatever becomes of the copy
// count. The rules in state/rules.stet keep a saved count of confirmed pages from going down.
pub proof fn confirmed_page_never_returns(earlier: Progress, later: Progress) {
  require later.page_count == earlier.page_count
  require later.confirmed > earlier.confirmed
  claim if earlier.next() is some(place) { later.next() != place }
}
