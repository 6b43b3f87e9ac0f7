// The waits that a turn may make in place of a send, so that a late page doesn't land in another
// job's pile, and the delay before a page is sent again. `take_turn` says why they come in this
// order.
part of spooler

// This has to be at least the time that a printer is allowed for a page, or the next job could
// start before that was printed. It also has to fit in a turn, whose limit `start` sets.
const max_page_wait = printer.page_timeout

// The date may have been set back since the wait began.
fn time_left(since: Moment) -> Duration { min(since + max_page_wait - Clock.now(), max_page_wait) }

// Asks about the page until the printer is done with it or the time is up.
fn await_fate(printer_name: Str, sheet: Sheet, since: Moment) -> Fate {
  // It asks the printer of this name about this sheet, and passes on the answer if there is one.
  claim before printer.Printer.fate_of(target, id) {
    id == sheet.id()
      and last printers.find(name) returned some(found)
      and name == printer_name
      and identical(found, target)
  }

  claim if succeeds and result is not :unknown {
    last printer.Printer.fate_of returned some(fate) and fate == result
  }

  claim every printer.Printer.fate_of returned fate {
    fate is none or (succeeds and fate == result)
  }

  tasks.limit_waits(time_left(since), () => {
    while not tasks.is_canceled() {
      if printers.find(printer_name) is some(target) and target.fate_of(sheet.id()) is some(fate) {
        return fate
      }

      if serving.is_shutting_down() { fail error.other("the wait goes on after the next start") }
      _ = tasks.sleep(1s)
    }

    Fate.unknown
  })
}

// The wait for a deleted job's page. Whatever became of it, there's no job to tell.
fn await_stray(printer_name: Str, stray: Stray) {
  _ = await_fate(printer_name, stray.sheet, stray.deleted_at)
  change_even_if_full((state, _) => state.forget_stray(printer_name, stray.sheet.job))
}

// Returns the page that this printer's moving job is waiting for, and when the wait began.
fn moving_sheet(state: State, printer_name: Str) -> (Sheet, Moment)? {
  claim if result is some((sheet, _)) {
    state.is_first(sheet.job, printer_name)
      and state.is_moving(sheet.job)
      and state.resumes_at(sheet)
  }

  (key, move) = try state.moving_job(printer_name)
  (state.next_sheet_of(key), move.asked_at)
}

// Returns the printer's doubt if it blocks the line, or is old enough to be forgotten. Otherwise
// it's about the job that's first in line, which goes on.
fn doubt_to_await(printer_name: Str) -> Doubt? {
  doubt = try database.state().doubts.get(printer_name)
  is_due = database.state().is_blocked(printer_name) or time_left(doubt.since) <= 0s
  if is_due { doubt } else { none }
}

// The wait after a doubtful send. The printer can't be asked, so this waits out the time, unless
// the job itself comes to be first in line again.
fn await_doubt(printer_name: Str, doubt: Doubt) {
  deadline = Clock.monotonic() + time_left(doubt.since)
  while Clock.monotonic() < deadline {
    if not database.state().is_blocked(printer_name) { return }
    pause = min(deadline - Clock.monotonic(), 1s)
    if serving.is_shutting_down() or tasks.sleep(pause) is :canceled {
      fail error.other("the wait goes on at the next try")
    }
  }

  change_even_if_full((state, _) => state.forget_doubt(printer_name))
}

// The queue delays a retry only if the turn failed. A doubtful send ends its turn as an answer
// does, so that nothing more is sent until it has been counted, and so the next turn makes that
// delay.
fn delay_resend(printer_name: Str) {
  doubtful_sends = database.state().job_to_print(printer_name)?.1.doubtful_sends else 0
  if doubtful_sends > 0 { _ = tasks.sleep(1s * doubtful_sends) }
}
