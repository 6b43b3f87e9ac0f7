// These tests break each rule in `State.rules` on purpose. The routes never do, so nothing else
// would notice if a rule were weakened or removed.
import sim
import tasks
import ../pagination { Span }
import ../progress { PageCount }

// Returns whether the rules let `user_id` make this edit to a State in which Ann has job "0", of
// which one page is confirmed.
fn is_allowed(user_id: Str, make_edit: fn(edit State)) -> Bool {
  var before = State {}
  add_job(edit before, ("ann", "0"))
  confirm_next(edit before, ("ann", "0"))
  is_allowed_from(before, user_id, make_edit)
}

fn is_allowed_from(
  before: State,
  user_id: Str,
  make_edit: fn(edit State) fails MoveRefusal,
) -> Bool {
  var after = copy before, tx = saved_state.fake_tx(user_id, Moment.epoch())
  make_edit(edit after) catch refusal { panic("the move was refused: {refusal}") }
  saved_state.run_rules(before, after, edit tx)
  tx.broken_rule is none
}

fn add_job(edit state: State, key: JobKey, page_count: PageCount = 2, printer: Str = "lobby") {
  job = Job { title: "report.txt", printer, progress: Progress(page_count, 2) }
  state.add_job(key, job, blank_document(page_count), "\u{c}".repeat(page_count))
}

fn blank_document(page_count: PageCount) -> Document {
  pages = List.filled_by(page_count, i => Page { number: i + 1, span: Span { start: i, end: i } })
  Document { size: page_count, sha256: [0; 32], pages: Frozen.of(pages) }
}

test "only its desk adds or removes a job" {
  expect is_allowed("ann", state => add_job(edit state, ("ann", "1")))
  expect not is_allowed("bob", state => add_job(edit state, ("ann", "1")))
  expect is_allowed("ann", state => state.remove_job(("ann", "0"), Moment.epoch()))
  expect not is_allowed("bob", state => state.remove_job(("ann", "0"), Moment.epoch()))
}

fn confirm_next(edit state: State, key: JobKey) {
  expect state.jobs.update(
    key,
    job => job.record_answer(job.progress.next() else panic("it's done"), :printed, "9"),
  )
}

test "a job moves on from its first page, a page at a time" {
  key: JobKey = ("ann", "0")
  expect is_allowed("", state => confirm_next(edit state, key))
  expect not is_allowed("", state => for _ in 0..2 { confirm_next(edit state, key) })
  expect not is_allowed("ann", state => {
    add_job(edit state, ("ann", "1"))
    confirm_next(edit state, ("ann", "1"))
  })
}

test "a new job isn't refused or interrupted" {
  trouble: Trouble = each(:refused, :interrupted)
  job = Job { title: "report.txt", printer: "lobby", progress: Progress(2, 1), trouble }
  expect not is_allowed("ann", state => state.add_job(("ann", "1"), job, blank_document(2), ""))
}

test "the spooler never sets a job back, or changes its pages, its copies or its printer at will" {
  key: JobKey = ("ann", "0")
  expect not is_allowed("", state => _ = state.jobs.update(key, job => { job.printer = "annex" }))
  progress = each(Progress(2, 2), moved_on(Progress(1, 2)), moved_on(Progress(2, 3)))
  expect not is_allowed("", state => _ = state.jobs.update(key, job => { job.progress = progress }))
}

fn moved_on(take progress: Progress) -> Progress {
  progress.confirm(Place { copy_number: 1, index: 0 })
  progress
}

fn change_lines(edit state: State, key: JobKey) {
  expect state.jobs.update(key, job => job.change_lines("hall", "9", is_unsure: false))
}

test "a job stays done, or refused until its desk moves it" {
  key: JobKey = ("ann", "0")
  var before = State {}
  add_job(edit before, key)
  is_done = each(true, false)
  if is_done {
    for _ in 0..4 { confirm_next(edit before, key) }
  } else {
    expect before.jobs.update(
      key,
      job => job.record_answer(Place { copy_number: 1, index: 0 }, :refused, "9"),
    )
    expect not is_allowed_from(before, "", state => {
      _ = state.jobs.update(key, job => { job.trouble = none })
    })
  }

  expect not is_allowed_from(before, "", state => {
    _ = state.jobs.update(key, job => { job.trouble = :interrupted })
  })

  for user_id in ["ann", "bob", ""] {
    expect is_allowed_from(before, user_id, state => change_lines(edit state, key))
      == (user_id == "ann" and not is_done)
  }

  expect is_allowed_from(before, "ann", state => state.remove_job(key, Moment.epoch()))
}

// Returns a State in which the first page of Ann's job "0" has had this many doubtful sends.
fn state_in_doubt(doubtful_sends: Size) -> State {
  var state = State {}
  add_job(edit state, ("ann", "0"))
  for _ in 0..doubtful_sends {
    _ = state.record(
      "lobby",
      ("ann", "0"),
      Place { copy_number: 1, index: 0 },
      :sent(:doubtful),
      "9",
    )
  }

  state
}

test "a page keeps its tally until it's released or moved" {
  key: JobKey = ("ann", "0")
  expect is_allowed_from(state_in_doubt(2), "", state => confirm_next(edit state, key))
  expect not is_allowed_from(state_in_doubt(each(1, 2, 3)), "", state => {
    _ = state.jobs.update(key, job => { job.doubtful_sends = 0 })
  })

  expect not is_allowed_from(state_in_doubt(3), "", state => {
    _ = state.jobs.update(key, job => { job.progress = moved_on(job.progress) })
  })
}

test "no desk edits a job, except to release, move or recount its own" {
  key: JobKey = ("ann", "0")
  expect not is_allowed(each("ann", "bob"), state => confirm_next(edit state, key))
  for user_id in ["ann", "bob", ""] {
    expect is_allowed_from(state_in_doubt(3), user_id, state => _ = state.release(key))
      == (user_id == "ann")
  }

  expect not is_allowed_from(state_in_doubt(2), "ann", state => {
    _ = state.jobs.update(key, job => { job.trouble = none })
  })

  expect not is_allowed_from(state_in_doubt(3), "ann", state => {
    _ = state.release(key)
    confirm_next(edit state, key)
  })
}

// Changes the count with none of the checks that `State.set_copies` makes.
fn force_copies(edit state: State, key: JobKey, copies: Copies) {
  expect state.jobs.update(key, job => job.set_copies(copies))
}

// Returns a State in which the first of the two copies of Ann's job "0" is confirmed.
fn state_between_copies() -> State {
  var state = State {}
  add_job(edit state, ("ann", "0"))
  for _ in 0..2 { confirm_next(edit state, ("ann", "0")) }
  state
}

test "only its desk changes a job's copies, and drops no started page" {
  key: JobKey = ("ann", "0")
  for user_id in ["ann", "bob", ""] {
    expect is_allowed(user_id, state => force_copies(edit state, key, 3)) == (user_id == "ann")
  }

  expect is_allowed("ann", state => force_copies(edit state, key, 1))
  expect not is_allowed_from(state_between_copies(), "ann", state => {
    force_copies(edit state, key, 1)
  })
}

test "a change of copies may end a job that's queued, but not one that's refused" {
  key: JobKey = ("ann", "0")
  var before = state_between_copies()
  add_job(edit before, ("bob", "1"), printer: "hall")
  _ = before.record("lobby", key, Place { copy_number: 2, index: 0 }, :sent(:refused), "2")
  is_moved = each(false, true)
  if is_moved { change_lines(edit before, key) }
  expect is_allowed_from(before, "ann", state => force_copies(edit state, key, 3))
  expect is_allowed_from(before, "ann", state => force_copies(edit state, key, 1)) == is_moved
}

test "nothing else changes with a job's copies, and a job that's done keeps them" {
  key: JobKey = ("ann", "0")
  expect not is_allowed_from(state_in_doubt(each(1, 3)), "ann", state => {
    force_copies(edit state, key, 3)
    expect state.jobs.update(key, job => match each(0..5) {
      0 => job.title = "another.txt"
      1 => job.doubtful_sends = 0
      2 => job.trouble = none
      3 => job.replaced_copies = none
      else => job.progress = moved_on(job.progress)
    })
  })

  var done = state_between_copies()
  for _ in 0..2 { confirm_next(edit done, key) }
  expect not is_allowed_from(done, "ann", state => force_copies(edit state, key, 3))
}

test "a new job joins the back of its printer's line" {
  var before = State {}
  for id in ["2", "4"] { add_job(edit before, ("ann", id)) }
  expect is_allowed_from(before, "bob", state => add_job(edit state, ("bob", "5")))

  early: JobKey = ("bob", each("1", "3", "4"))
  sim.allow_panics(1)
  expect tasks.isolated(
    () => is_allowed_from(before, "bob", state => add_job(edit state, early))
  ) fails tasks.StopReport { .. }
}

// Returns a State in which Ann's job "1" is queued on lobby, and Bob's job "2" is on hall.
fn state_with_lines() -> State {
  var state = State {}
  for id in ["0", "1"] { add_job(edit state, ("ann", id)) }
  add_job(edit state, ("bob", "2"), printer: "hall")
  state
}

test "only its desk moves a job, which joins the back of its new line" {
  key: JobKey = ("ann", "1")
  for user_id in ["ann", "bob"] {
    expect is_allowed_from(
      state_with_lines(),
      user_id,
      state => state.move_job(key, "hall", "3", Moment.epoch()),
    ) == (user_id == "ann")
  }

  early = each("1", "2")
  sim.allow_panics(1)
  expect tasks.isolated(() => {
    is_allowed_from(
      state_with_lines(),
      "ann",
      state => state.move_job(key, "hall", early, Moment.epoch()),
    )
  }) fails tasks.StopReport { .. }
}

test "a job goes where its desk moves it, after any wait" {
  started: JobKey = ("ann", "0")
  queued: JobKey = ("ann", "1")
  move = Move { destination: "hall", asked_at: Moment.epoch() }
  place = Place { copy_number: 1, index: 0 }
  var before = state_with_lines()
  for user_id in ["ann", ""] {
    expect is_allowed_from(
      before,
      user_id,
      state => state.move_job(started, "hall", "3", Moment.epoch()),
    ) == (user_id == "ann")
    expect not is_allowed_from(before, user_id, state => change_lines(edit state, started))
    expect not is_allowed_from(before, user_id, state => {
      _ = state.jobs.update(queued, job => { job.move = move })
    })
  }

  expect not is_allowed_from(before, "", state => change_lines(edit state, queued))

  before.move_job(started, "hall", "3", Moment.epoch())
  for user_id in ["ann", ""] {
    expect is_allowed_from(before, user_id, state => {
      _ = state.record("lobby", started, place, :waited(:not_sent), "4")
    }) == (user_id == "")
  }

  expect not is_allowed_from(before, "", state => _ = state.jobs.update(started, job => {
    job.move = none
    match each(0..3) {
      0 => {}
      1 => job.move = Move { ..move, asked_at: move.asked_at + 1m }
      else => job.change_lines("annex", "4", is_unsure: false)
    }
  }))
}

test "an answer from another printer than the job's changes nothing" {
  var state = state_with_lines()
  before = state.jobs.get(("ann", "0"))
  _ = state.record("hall", ("ann", "0"), Place { copy_number: 1, index: 0 }, :sent(:printed), "3")
  expect state.jobs.get(("ann", "0")) == before
}

test "a job keeps its ticket while it's in one line, and its past stays for good" {
  key: JobKey = ("ann", "1")
  var before = state_with_lines()
  before.move_job(key, "hall", "3", Moment.epoch())
  expect not is_allowed_from(before, "", state => _ = state.jobs.update(key, job => {
    match each(0..4) {
      0 => job.new_ticket = none
      1 => job.past_stays.clear()
      2 => job.past_stays[0].is_unsure = true
      else => job.past_stays[0].printer = "annex"
    }
  }))
}

test "a stray stays as it is until the spooler forgets it" {
  var before = State {}
  for id in ["0", "1"] { add_job(edit before, ("ann", id)) }
  before.remove_job(("ann", "0"), Moment.epoch())
  later = Moment.epoch() + 1m
  expect is_allowed_from(before, "ann", state => state.remove_job(("ann", "1"), later))
  for user_id in ["", "ann"] {
    expect is_allowed_from(before, user_id, state => state.forget_stray("lobby", ("ann", "0")))
      == (user_id == "")
    expect not is_allowed_from(before, user_id, state => {
      _ = state.strays.update("lobby", stray => { stray.deleted_at = later })
    })
  }
}

test "only the spooler begins or ends the wait for a send" {
  key: JobKey = ("ann", "0")
  var before = State {}
  before.turn_note_into_doubt("lobby", key, Moment.epoch())
  before.add_send_note("lobby", key)
  act = each(0..4)
  for user_id in ["", "ann"] {
    expect is_allowed_from(before, user_id, state => match act {
      0 => state.add_send_note("hall", key)
      1 => state.drop_send_note("lobby")
      2 => state.turn_note_into_doubt("hall", key, Moment.epoch())
      else => state.forget_doubt("lobby")
    }) == (user_id == "")
  }
}

test "a job keeps the document that it came with" {
  expect not is_allowed("ann", state => state.documents.remove(("ann", "0")))
  expect not is_allowed("ann", state => state.jobs.remove(("ann", "0")))
  expect not is_allowed("ann", state => state.documents.put(("ann", "0"), blank_document(3)))
  expect not is_allowed("ann", state => state.documents.put(("ann", "1"), blank_document(3)))
}

test "a job's page count is the length of its list" {
  job = Job { title: "report.txt", printer: "lobby", progress: Progress(2, 1) }
  listed = each(1, 2, 3)
  allowed = is_allowed("ann", state => state.add_job(("ann", "1"), job, blank_document(listed), ""))
  expect allowed == (listed == 2)
}

test "a job keeps the text that it came with" {
  expect not is_allowed("ann", state => state.chunks.remove(("ann", "0", 0)))
  expect not is_allowed("ann", state => state.chunks.put(("ann", each("0", "1"), 0), ['x']))
}

test "only its desk adds to a job's keys, which last as it does" {
  key: JobKey = ("ann", "0")
  sent = Keyed { key: [1; 32], request: [2; 32] }
  for user_id in ["ann", "bob", ""] {
    expect is_allowed(user_id, state => state.remember(key, sent)) == (user_id == "ann")
  }

  expect not is_allowed("ann", state => state.remember(("ann", "1"), sent))

  var before = State {}
  add_job(edit before, key)
  before.remember(key, sent)
  expect not is_allowed_from(before, "ann", state => state.keyed_requests.remove(key))

  before.remove_job(key, Moment.epoch())
  expect is_allowed_from(before, "", state => state.erase_some(key))
  expect not is_allowed_from(before, "", state => {
    _ = texts.erase_some(edit state.chunks, key)
    state.erasures.remove(key)
  })
}

test "a desk has at most 10,000 jobs" {
  expect is_allowed(
    "ann",
    state => for i in 1..10_000 { add_job(edit state, ("ann", i.zero_pad(5))) },
  )
  expect not is_allowed(
    "ann",
    state => for i in 1..10_001 { add_job(edit state, ("ann", i.zero_pad(5))) },
  )
}

test "a desk's jobs have at most a million pages" {
  extra = each(0, 1)
  allowed = is_allowed("ann", state => {
    for i in 1..10 { add_job(edit state, ("ann", "{i}"), 100_000) }
    add_job(edit state, ("ann", "last"), 99_998 + extra)
  })

  expect allowed == (extra == 0)
}

test "a desk's documents have at most 1 GiB" {
  extra = each(0, 1)
  job = Job { title: "report.txt", printer: "lobby", progress: Progress(1, 1) }
  document = Document { ..blank_document(1), size: (1 << 30) - 2 + extra }
  expect is_allowed("ann", state => state.add_job(("ann", "1"), job, document, "")) == (extra == 0)
}

fn state_with_jobs(count: Int) -> State {
  var state = State {}
  for i in 0..count { add_job(edit state, ("ann", i.zero_pad(5))) }
  state
}

test "a change removes at most a batch of jobs" {
  count = each(500, 501)
  allowed = is_allowed_from(state_with_jobs(count), "ann", state => {
    for key in state.jobs.all().keys() { state.remove_job(key, Moment.epoch()) }
  })

  expect allowed == (count == 500)
}

// Returns a State in which this job has been deleted, and none of its 8 chunks has been erased.
fn state_with_erasure(key: JobKey) -> State {
  var state = State {}
  job = Job { title: "report.txt", printer: "lobby", progress: Progress(1, 1) }
  state.add_job(key, job, blank_document(1), "a".repeat(8 << 16))
  state.remove_job(key, Moment.epoch())
  state
}

test "a change erases only a little text" {
  key: JobKey = ("ann", "0")
  before = state_with_erasure(key)
  expect is_allowed_from(before, "", state => state.erase_some(key))
  expect not is_allowed_from(before, "", state => for _ in 0..2 { state.erase_some(key) })
}

test "a deleted job's text is due to be erased until it's gone" {
  key: JobKey = ("ann", "0")
  expect not is_allowed_from(state_with_erasure(key), "", state => state.erasures.remove(key))
  expect not is_allowed("ann", state => {
    state.remove_job(key, Moment.epoch())
    state.erasures.remove(key)
  })
}

fn remove_batch(edit state: State, member_id: Str) {
  for key in state.batch_to_remove(member_id) { state.remove_job(key, Moment.epoch()) }
}

type JobCount = Int where 0 <= it <= 1200

test "whatever jobs a member has, the rules let them all be removed" (job_count: JobCount) {
  var state = state_with_jobs(job_count)
  while state.jobs.size() > 0 {
    expect is_allowed_from(state, "ann", after => remove_batch(edit after, "ann"))
    count = state.jobs.size()
    remove_batch(edit state, "ann")
    expect state.jobs.size() < count
  }
}

test "a removed member's jobs are deleted, and nobody else's are" {
  var state = State {}
  add_job(edit state, ("ann", "0"))
  add_job(edit state, ("bob", "0"), printer: "annex")
  remove_batch(edit state, "ann")
  state.erase_some(("ann", "0"))
  expect state.jobs.all().keys() == [("bob", "0")] and state.erasures.size() == 0
  expect state.chunks.all().keys() == [("bob", "0", 0)]
  expect state.documents.all().keys() == [("bob", "0")]
}
