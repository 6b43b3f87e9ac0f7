// Where a job has been. Each time that it's in a printer's line is a *stay*.

// A stay that has ended. `end` is the job's confirmed count as it left that printer's line, and
// `is_unsure` says that the printer may have printed the next page too.
pub data Stay { printer: Text, end: Int, is_unsure: Bool }

// The pages that were confirmed in one stay. `start` is how many were confirmed before them.
pub data PileRange { printer: Text, start: Int, count: Int }

// Whether these piles, in order, hold each of a job's first `page_count` pages exactly once.
spec fn hold_first(piles: [PileRange], page_count: Int) -> Bool {
  piles.sum(pile => pile.count) == page_count and every i, pile in piles {
    pile.count > 0 and pile.start == piles[..i].sum(earlier => earlier.count)
  }
}

// Returns a pile for each stay that has a page, including the one that's going on at `printer`.
pub fn pile_ranges(past: [Stay], printer: Str, confirmed: Int) -> List<PileRange> {
  proved require confirmed >= 0 and every stay in past { stay.end <= confirmed }
  claim hold_first(result, confirmed)

  var found = List<PileRange>(), start = 0
  for stay in past {
    invariant hold_first(found, start) and start <= confirmed

    if stay.end > start {
      found.push(PileRange { printer: stay.printer, start, count: stay.end - start })
      start = stay.end
    }
  }

  if confirmed > start {
    found.push(PileRange { printer, start, count: confirmed - start })
  }

  found
}
