// Forwards pages to the printers.
//
// A printer with work has exactly one *turn* in the queue. A turn sends the resume point of the
// first job in that printer's line, and the change that saves the answer adds the next turn. So
// only one page is on its way to a printer at a time, and nothing but the saved count says which
// comes next. Resuming after a restart is then no different from going on. A printer whose first
// job is held has no work. One that may yet print an earlier page spends its turn waiting for that
// (spooler/waits.stet). So a job that has started only leaves its line between turns, with nothing
// on its way.
part spooler/waits, spooler/send_notes

import error
import serving
import tasks
import server/http
import server/jobs
import server/rules
import server/saved_state { Tx }
import server/store
import ./pagination { Span }
import ./printer { Answer, Fate }
import ./printers
import ./progress { Place }
import ./sheets { Sheet }
import ./state { Doubt, Ending, JobKey, State, Stray, database }
import ./texts

// A turn's owner and its value are both the printer's name.
data Turns {}
Turns is jobs.Queue { name = "printer turns" }

pub fn start(edit router: http.Router<Text>) {
  // Even if a printer had two turns, the second would wait until the first had been saved.
  claim before jobs.Queue.run(options: given) { given.max_concurrent_per_owner == 1 }

  // A printer may be off for a whole holiday, so a turn is never given up.
  options = jobs.Options {
    waits: jobs.doubling(1s, 10s),
    give_up: :not_ever,
    max_concurrent_per_owner: 1,
    try_timeout: max_page_wait + 1m,  // A turn has to outlast a send, or a wait for a page.
  }

  router.background(() => Turns {}.run(database, :exact, take_turn, save, options))
}

// Gives the printer a turn, unless it has one. Call this in the change that gives it work.
pub inline fn wake(edit tx: Tx, printer_name: Str) {
  claim before jobs.Queue.add(_, _, owner, _) { owner == printer_name }

  claim jobs.Queue.add.calls.size
    == if Turns {}.count_for(old tx, printer_name) == 0 { 1 } else { 0 }

  if Turns {}.count_for(tx, printer_name) == 0 { Turns {}.add(edit tx, printer_name, printer_name) }
}

pub inline fn delete_jobs(edit state: State, edit tx: Tx, keys: [JobKey]) {
  tx.allow_when_full()
  now: Moment = tx.now
  for key in keys { state.remove_job(key, now) }

  // A printer whose first job was held has no turn, and now needs one for that job's stray.
  for printer_name in state.strays.all().keys() { wake(edit tx, printer_name) }
}

fn next_sheet(state: State, printer_name: Str) -> Sheet? {
  claim if result is some(sheet) { state.is_first(sheet.job, printer_name) }
  claim if result is some(sheet) { state.doubtful_sends(sheet.job) < 3 }
  claim if result is some(sheet) { state.resumes_at(sheet) }
  claim if result is some(sheet) { not state.is_moving(sheet.job) }
  claim if result is some(sheet) { not state.keeps_out(sheet.job, printer_name) }
  claim result is not none
    or state.is_at_rest(printer_name)
    or state.awaits_move(printer_name)
    or state.keeps_first_out(printer_name)

  (key, _) = try state.job_to_print(printer_name)
  state.next_sheet_of(key)
}

data Outcome { job: JobKey, place: Place, ending: Ending }

spec fn Outcome.reports(self, sheet: Sheet, ending: Ending) -> Bool {
  @job == sheet.job and @place == sheet.place and @ending == ending
}

// Returns none if there's no answer to save, as when the printer's first job is held or withdrawn.
fn take_turn(turn: jobs.Job<Text>) -> Outcome? {
  // A turn sends nothing but the resume point, and reports on the page that it sent.
  claim before forward(target, sent) {
    last next_sheet(_, line) returned some(due) and identical(due, sent) and line == target
  }

  claim before next_sheet(_, line) { line == turn.value }
  claim before moving_sheet(_, line) { line == turn.value }

  claim forward.calls.size <= 1

  // No answer is dropped, since its page would then be tried again.
  claim if forward returned _ { succeeds and result is not none }
  claim if succeeds and moving_sheet returned some(_) { result is not none }
  claim if succeeds and result is some(outcome) {
    (any forward(_, sent) returned answer { outcome.reports(sent, :sent(answer)) })
      or (any await_fate(target, awaited, _) returned fate {
        target == turn.value and outcome.reports(awaited, :waited(fate))
      })
  }

  // This comes first, so that the doubt's time runs during any other wait, and so that saving the
  // end of a move's wait doesn't drop the note.
  recover_send_note(turn.value)

  // A turn makes at most one wait. Each counts from a saved time, so they overlap and don't add up.
  // The two that ask the printer come first, since they can end early, and a doubt would only keep
  // them from asking. Those two never meet, since no job starts while there's a stray.
  if database.state().strays.get(turn.value) is some(stray) {
    await_stray(turn.value, stray)
    return none
  }

  if moving_sheet(database.state(), turn.value) is some((awaited, since)) {
    fate = await_fate(turn.value, awaited, since)
    return Outcome { job: awaited.job, place: awaited.place, ending: :waited(fate) }
  }

  if doubt_to_await(turn.value) is some(doubt) {
    await_doubt(turn.value, doubt)
    return none
  }

  // The page is picked after the delay, since its job may be moved or deleted meanwhile.
  if turn.earlier_tries == 0 { delay_resend(turn.value) }
  sheet = try next_sheet(database.state(), turn.value)
  answer = forward(turn.value, sheet) catch e {
    drop_send_note(turn.value)
    if is_withdrawn(sheet.job) { return none }
    show_interruption(sheet.job)
    fail e  // The queue tries the turn again, after a wait.
  }

  Outcome { job: sheet.job, place: sheet.place, ending: :sent(answer) }
}

// Makes one of the spooler's own small changes. A printer can't go on without it, so it's allowed
// even when memory is full.
inline fn change_even_if_full(change: pure fn(edit State, Moment)) {
  database.change(rules.no_caller(), (state, tx) => {
    tx.allow_when_full()
    change(edit state, tx.now)
  })
}

// Lets the desk see that its job is held up. Only the first failure in a row writes anything. No
// printing depends on it, so it doesn't use `change_even_if_full`: if it fails, the turn is tried
// again just the same.
fn show_interruption(key: JobKey) {
  if database.state().jobs.get(key) is some(saved) and saved.trouble is none {
    database.change(rules.no_caller(), (state, _) => { state.interrupt(key) })
  }
}

// How many bytes of the page have been written to the printer so far.
spec fn bytes_sent() -> Int { Http.write.calls.sum(call => call.args.bytes.size) }

fn forward(printer_name: Str, sheet: Sheet) -> Answer {
  // It sends this sheet's id and text to the printer of this name.
  claim before printer.Printer.deliver(_, id, _, _, _, _) { id == sheet.id() }
  claim before printer.Printer.deliver(_, _, size, _, _, _) { size == sheet.page.span.size() }
  claim before read_piece(wanted, _) { identical(wanted, sheet) }

  claim before printer.Printer.deliver(target, _, _, _, _, _) {
    last printers.find(name) returned some(found)
      and name == printer_name
      and identical(found, target)
  }

  // The body is the page's pieces, in order, with no gap or overlap: each is read from just where
  // the writing has got to, and is written once, as it was read. The prover only follows the
  // client's loop if these are separate claims.
  claim before read_piece(_, offset) { offset == bytes_sent() }
  claim before Http.write(_, _) { read_piece.calls.size == Http.write.calls.size + 1 }
  claim before Http.write(_, bytes) { last read_piece returned piece and piece == bytes }

  // The body only ends once the whole page is written, unless the printer has stopped taking it.
  claim before printer.next_piece(offset, size, _) {
    offset == bytes_sent() and size == sheet.page.span.size()
  }

  claim before Http.finish(_, _) {
    last printer.next_piece returned none
      or any Http.write returned written { written is not :ok(true) }
  }

  // The page only goes out if its job was still wanted.
  claim before printer.Printer.send(_, _, _, _, _) {
    last is_wanted(key) returned true and key == sheet.job
  }

  // Its send is noted first if the printer keeps no record, and only then.
  claim before add_send_note(name, key) {
    name == printer_name and key == sheet.job and last printer.Printer.ask returned :not_kept
  }

  claim before printer.Printer.send(_, _, _, _, _) {
    last printer.Printer.ask returned :not_sent or last add_send_note returned _
  }

  // It does so once, and passes on the printer's answer.
  claim printer.Printer.deliver.calls.size <= 1
  claim if succeeds {
    last printer.Printer.deliver returned answer and answer == result
  }

  claim if printer.Printer.deliver returned _ { succeeds }

  target = printers.find(printer_name) else fail error.other("{printer_name} is no longer listed")
  target.deliver(
    sheet.id(),
    sheet.page.span.size(),
    read_piece: offset => read_piece(sheet, offset),
    note_send: () => add_send_note(printer_name, sheet.job),
    is_wanted: () => is_wanted(sheet.job),
  )
}

// Whether the job has been deleted or is moving, so that none of its pages may be started.
fn is_withdrawn(key: JobKey) -> Bool {
  job = database.state().jobs.get(key) else return true
  job.move is not none
}

// A deleted account's jobs are only removed afterward, so this looks for the desk too.
fn is_wanted(key: JobKey) -> Bool {
  not is_withdrawn(key) and database.members().get(key.0) is not none
}

// Returns the piece of the page's text that begins this far into it.
fn read_piece(sheet: Sheet, offset: Size) -> List<u8> {
  claim if succeeds {
    any texts.read(_, job, span) returned some(text) {
      job == sheet.job
        and span.start == sheet.page.span.start + offset
        and span.end == sheet.page.span.end
        and text == result
    }
  }

  rest = Span { ..sheet.page.span, start: sheet.page.span.start + offset }
  store.read_state(database.state(), state => {
    texts.read(state.chunks, sheet.job, rest) else fail error.other("the job's text is erased")
  })
}

// The outcome's ending, if it's from the job's own printer, and about the page that it's waiting
// on.
spec fn ending_for(state: State, key: JobKey, printer_name: Str, outcome: Outcome?) -> Ending? {
  if outcome is some(reported)
      and reported.job == key
      and state.jobs.row(key) is some(job)
      and job.printer == printer_name
      and job.awaits(reported.place) {
    reported.ending
  } else {
    none
  }
}

fn save(edit state: State, edit tx: Tx, printer_name: Text, outcome: Outcome?) {
  // A job's count rises by one if its resume point was acknowledged, and otherwise stays as it is.
  claim every key: JobKey {
    state.confirmed(key)
      == (old state).confirmed(key)
        + if ending_for(old state, key, printer_name, outcome)
            is some(:sent(:printed) | :waited(:printed)) {
              1
            } else {
              0
            }
  }

  // A job ends as refused exactly when its printer refuses that page, and it isn't moving.
  claim every key: JobKey {
    state.is_refused(key)
      == ((old state).is_refused(key)
        or (ending_for(old state, key, printer_name, outcome) is some(:sent(:refused))
          and not (old state).is_moving(key)))
  }

  // Each doubtful send is counted, and the next page or the next line starts afresh.
  claim every key: JobKey {
    spec tally = (old state).doubtful_sends(key)
    state.doubtful_sends(key) == match ending_for(old state, key, printer_name, outcome) {
      none => tally
      some(:sent(:printed) | :waited(:printed)) => 0
      some(:sent(:doubtful)) => tally + 1
      some(_) => if (old state).is_moving(key) { 0 } else { tally }
    }
  }

  // A job only leaves a printer that has acknowledged, refused or disowned its page, or else with
  // that page listed as unsure. It's then last in its new line, and that printer is woken.
  claim every key: JobKey {
    if (old state).jobs.row(key) is some(earlier)
        and state.jobs.row(key) is some(later)
        and later.printer != earlier.printer {
      state.is_last(key, later.printer)
        and wake(_, later.printer) called
        and later.past_stays.last() is some(stay)
        and stay.printer == earlier.printer
        and stay.end == later.progress.confirmed
        and stay.is_unsure
          != (ending_for(old state, key, printer_name, outcome)
            is some(:sent(:printed | :refused) | :waited(:printed | :not_sent)))
    }
  }

  // A stray is forgotten exactly when this is the printer's final answer to its job's page.
  claim if (old state).strays.row(printer_name) is some(stray) {
    (state.strays.row(printer_name) is none)
      == (outcome is some(reported)
        and reported.job == stray.sheet.job
        and reported.ending is :sent(:printed | :refused) | :waited(:printed))
  }

  // Each doubtful send begins the printer's wait afresh, even if its job has been deleted, and no
  // other answer begins or ends one.
  claim if outcome is some(reported) and reported.ending is :sent(:doubtful) {
    state.doubts.row(printer_name) is some(doubt)
      and doubt.job == reported.job
      and doubt.since == old tx.now
  } else {
    state.doubts.row(printer_name) == (old state).doubts.row(printer_name)
  }

  // A printer that still has work isn't left idle.
  claim wake(_, printer_name) called
    or (state.is_at_rest(printer_name)
      and state.strays.row(printer_name) is none
      and if state.doubts.row(printer_name) is some(doubt) {
        state.is_first(doubt.job, printer_name)
      })

  tx.allow_when_full()  // The paper has been used already.

  if outcome is some(Outcome { job: key, place, ending }) {
    if state.record(printer_name, key, place, ending, tx.new_id()) is some(new_printer) {
      wake(edit tx, new_printer)
    }

    if ending is :sent(:printed | :refused) | :waited(:printed) {
      state.forget_stray(printer_name, key)
    }

    if ending is :sent(:doubtful) {
      state.turn_note_into_doubt(printer_name, key, tx.now)
    } else {
      state.drop_send_note(printer_name)
    }
  }

  // The queue has already removed the turn that's ending.
  if state.has_work(printer_name) { wake(edit tx, printer_name) }
}
