// One job's row, and what can happen to it. Nothing here looks at another job, or at a table.
part of state

// This row is written again for each page, so its document is in a row of its own.
// - `doubtful_sends` counts those of its next page.
// - `past_stays` has one for each time that it has changed lines, oldest first.
// - `new_ticket` is an id that was made when it last did.
// - `replaced_copies` is the count that its upload gave, once its desk has changed that.
pub data Job {
  title: Text,
  printer: Text,
  progress: Progress,
  trouble: Trouble? = none,
  doubtful_sends: Size = 0,
  past_stays: List<Stay> = [],
  new_ticket: Text? = none,
  move: Move? = none,
  replaced_copies: Copies? = none,
}
  // No stay holds a page that isn't confirmed, and a moving job is in line for another printer.
  where past_stays.all(stay => 0 <= stay.end <= progress.confirmed),
    move is none
      or (move?.destination != printer
        and trouble is not some(:refused)
        and progress.confirmed < progress.total())

// A move that's waiting for the job's resume point, which may be on its way to the old printer. The
// job stays first in that line meanwhile.
pub data Move { destination: Text, asked_at: Moment }

const max_doubtful_sends = 3
const max_moves = 20

// - `interrupted`: the last try at its next page got no final answer, and there will be another.
// - `refused`: the printer won't take its next page, which ends the job unless its desk moves it.
pub type Trouble = interrupted | refused

pub fn Job.is_done(self) -> Bool { @progress.next() is none }

pub fn Job.is_in_line(self) -> Bool {
  @progress.confirmed < @progress.total() and @trouble is not some(:refused)
}

// A line is in the order of its jobs' tickets. A job's first ticket is its own id.
fn Job.ticket(self, id: Str) -> Text { @new_ticket else id }

// The printer that its upload named.
pub fn Job.first_printer(self) -> Text { @past_stays.first()?.printer else @printer }

// The copy count that its upload gave.
pub fn Job.first_copies(self) -> Copies { @replaced_copies else @progress.copies }

// A held job keeps its place in line, but nothing is sent until its desk releases or moves it.
pub fn Job.is_held(self) -> Bool {
  @is_in_line() and @doubtful_sends >= max_doubtful_sends and @move is none
}

// Whether the job is waiting for an answer about the page at `place`.
pub spec fn Job.awaits(self, place: Place) -> Bool {
  @progress.next() == place
    and @trouble is not some(:refused)
    and (@doubtful_sends < 3 or @move is not none)
}

// News of any other page than the resume point changes nothing, and neither does any that comes
// when the job is held or has ended.
fn Job.is_working_on(self, place: Place) -> Bool {
  @is_in_line() and not @is_held() and @progress.next() == place
}

// Whether the job has stopped moving, and has joined its new line unless it's done.
spec fn Job.has_ended_move(self, earlier: Job, ticket: Str, is_unsure: Bool) -> Bool {
  @move is none
    and @trouble is none
    and @doubtful_sends == 0
    and if @progress.next() is none {
      @stays_put(earlier)
    } else {
      @has_changed_lines(earlier)
        and @printer == earlier.move?.destination
        and @new_ticket == ticket
        and @past_stays.last()?.is_unsure == is_unsure
    }
}

// Records how a send of the page at `place` ended. `ticket` is a new id, in case the job is moving.
fn Job.record_answer(edit self, place: Place, answer: Answer, ticket: Str) {
  claim if not (old self).awaits(place) { self == old self }
  claim if (old self).awaits(place) and old @move is none {
    match answer {
      :printed => @progress.confirmed == old @progress.confirmed + 1
        and @trouble is none
        and @doubtful_sends == 0
      :refused => @progress == old @progress and @trouble is some(:refused)
      :doubtful => @progress == old @progress
        and @trouble is some(:interrupted)
        and @doubtful_sends == old @doubtful_sends + 1
    }
  }

  // Any answer but a doubtful one ends a move, and only an acknowledgment counts the page.
  claim if (old self).awaits(place) and old @move is some(move) {
    @progress.confirmed == old @progress.confirmed + (if answer is :printed { 1 } else { 0 })
      and @trouble is not some(:refused)
      and if answer is :doubtful {
        @move == move and @stays_put(old self) and @doubtful_sends == old @doubtful_sends + 1
      } else {
        @has_ended_move(old self, ticket, is_unsure: false)
      }
  }

  if not @is_working_on(place) { return }
  match answer {
    :printed => @confirm(place, ticket)
    :refused if @move is not none => @end_move(ticket, is_unsure: false)
    :refused => @trouble = :refused
    :doubtful => {
      @trouble = :interrupted
      @doubtful_sends += 1
    }
  }
}

// Records how a move's wait for the page at `place` ended. `ticket` is a new id.
fn Job.record_fate(edit self, place: Place, fate: Fate, ticket: Str) {
  claim if not (old self).awaits(place) { self == old self }
  claim if old @move is none and fate is not :printed { self == old self }
  claim if (old self).awaits(place) and fate is :printed {
    @progress.confirmed == old @progress.confirmed + 1 and @trouble is none and @doubtful_sends == 0
  }

  // Any fate ends the move, and only an acknowledgment counts the page.
  claim if (old self).awaits(place) and old @move is not none {
    @progress.confirmed == old @progress.confirmed + (if fate is :printed { 1 } else { 0 })
      and @has_ended_move(old self, ticket, is_unsure: fate is :unknown)
  }

  if not @is_working_on(place) { return }
  match fate {
    :printed => @confirm(place, ticket)
    :not_sent => @end_move(ticket, is_unsure: false)
    :unknown => @end_move(ticket, is_unsure: true)
  }
}

// Counts the resume point, which ends any move. If that was its last page, it's done where it is.
fn Job.confirm(edit self, place: Place, ticket: Str) {
  ended_move = @move.take()  // This comes first, since a job that's done can't be moving.
  @progress.confirm(place)
  @trouble = none
  @doubtful_sends = 0
  if ended_move is some(move) and not @is_done() {
    @change_lines(move.destination, ticket, is_unsure: false)
  }
}

fn Job.end_move(edit self, ticket: Str, is_unsure: Bool) {
  if @move.take() is some(move) { @change_lines(move.destination, ticket, is_unsure) }
}

// Notes that a try got no final answer. A job that's held or has ended is left alone.
fn Job.interrupt(edit self) {
  if @is_in_line() and not @is_held() { @trouble = :interrupted }
}

pub type MoveRefusal = done | moving | same_printer | too_many_moves

// Says why the job can't be moved to this printer, if it can't.
fn Job.move_refusal(self, destination: Str) -> MoveRefusal? {
  if @is_done() { return :done }
  if @move is not none { return :moving }
  if destination == @printer and @trouble is not some(:refused) { return :same_printer }
  if @past_stays.size >= max_moves { return :too_many_moves }
  none
}

// Ends the job's stay, and begins one in this printer's line, at the same page.
fn Job.change_lines(edit self, destination: Str, ticket: Str, is_unsure: Bool) {
  @past_stays.push(Stay { printer: @printer, end: @progress.confirmed, is_unsure })
  @printer = destination
  @new_ticket = ticket
  @trouble = none
  @doubtful_sends = 0
}

fn Job.set_copies(edit self, copies: Copies) {
  @replaced_copies = @first_copies()
  @progress.set_copies(copies)
}
