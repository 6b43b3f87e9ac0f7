// Names for the ways that one change may edit a job's row, which the rules and the claims use. Each
// compares the row as it is now with `earlier`.
part of state

// Whether nothing has happened to it yet.
fn Job.is_new(self) -> Bool {
  @progress.confirmed == 0
    and @trouble is none
    and @doubtful_sends == 0
    and @past_stays.is_empty()
    and @new_ticket is none
    and @move is none
    and @replaced_copies is none
}

// Whether it's at most a page and a stay further on, with the order that it first had.
fn Job.follows(self, earlier: Job) -> Bool {
  (@stays_put(earlier) or @has_changed_lines(earlier))
    and @progress.page_count == earlier.progress.page_count
    and @first_copies() == earlier.first_copies()
    and 0 <= @progress.confirmed - earlier.progress.confirmed <= 1
}

fn Job.stays_put(self, earlier: Job) -> Bool {
  @printer == earlier.printer
    and @past_stays == earlier.past_stays
    and @new_ticket == earlier.new_ticket
}

// Whether it has ended the stay that `earlier` was in, and saved where and how far that got.
fn Job.has_changed_lines(self, earlier: Job) -> Bool {
  count = earlier.past_stays.size
  @past_stays.size == count + 1
    and @past_stays[..count] == earlier.past_stays
    and @past_stays[count].printer == earlier.printer
    and @past_stays[count].end == @progress.confirmed
}

// Whether it's still in its line, and is now waiting to leave it.
fn Job.has_begun_moving(self, earlier: Job) -> Bool {
  earlier.move is none and @move is not none and @stays_put(earlier)
}

// Whether it's at the same page, with nothing held against that page and no move to wait for.
fn Job.starts_page_afresh(self, earlier: Job) -> Bool {
  @title == earlier.title
    and @progress == earlier.progress
    and @trouble is none
    and @doubtful_sends == 0
    and @move is none
}

fn Job.is_release_of(self, earlier: Job) -> Bool {
  earlier.is_held() and @starts_page_afresh(earlier)
}

// A move either changes lines at once, or only begins its wait.
fn Job.is_move_of(self, earlier: Job) -> Bool {
  (earlier.move is none and @has_changed_lines(earlier) and @starts_page_afresh(earlier))
    or (@has_begun_moving(earlier) and self == Job { ..earlier, move: @move })
}

// A change of count changes nothing else.
fn Job.is_recount_of(self, earlier: Job) -> Bool {
  self == Job { ..earlier, progress: @progress, replaced_copies: @replaced_copies }
    and @progress.page_count == earlier.progress.page_count
    and @progress.confirmed == earlier.progress.confirmed
}

// A moving job goes on waiting, is done where it is, or joins the line that its desk asked for.
fn Job.carries_out(self, move: Move, earlier: Job) -> Bool {
  if @stays_put(earlier) {
    @move == move or @is_done()
  } else {
    @printer == move.destination and @move is none
  }
}
