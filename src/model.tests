// Runs generated days in the print room, and compares the paper and the desks' reports with a plain
// model. This covers what joins the proved parts: the form, the queue, the store and the JSON.
import server/scenarios { Peers, TestClient, becomes_true, set_peer, wait }
import ./mishaps { Stop, restart }
import ./print_room {
  FakePrinters, all_printers, document, error_of, move, release, set_copies, sign_up, status_of,
  submit, texts, with_server,
}
import ./paper

with scenarios, Peers = FakePrinters {}

const page_count = 4

// The printers refuse this page, which is in the second job if that selects it.
const bad_page = "job1 3"

type Desk = ann | bob
type Tray = lobby | annex
type PageNumber = Int where 1 <= it <= page_count
type Few = Int where 1 <= it <= 3
data Upload { desk: Desk, printer: Tray, ends: [(PageNumber, PageNumber); 2], copies: Few }

type Mishap =
  | outage(Tray)
  | lost_answers
  | bare_answers
  | releases
  | delete(Few)
  | move(Few, Tray)
  | copies(Few, Few)

// Each step submits a job, lets it print for a while, and may then have a mishap and a restart.
data Step { upload: Upload, pause: Few, mishap: Mishap?, stop: Stop? }
type Steps = List<Step> where it.size <= 6

data Sheet { page: Int, copy_number: Int, text: Text }

// `sheets` is the job's expanded list, and `confirmed` is the count that its desk last saw.
// `printer` is the one that it's on now. `spare_id` is that of a page that a move left in doubt,
// and that was then dropped with its copy.
data ModelJob {
  id: Text,
  upload: Upload,
  title: Text,
  printer: Tray,
  sheets: List<Sheet>,
  confirmed: Int = 0,
  is_deleted: Bool = false,
  spare_id: Text? = none,
}

fn Upload.ranges(self) -> List<(Int, Int)> { @ends.map(((a, b)) => (min(a, b), max(a, b))) }

fn Upload.sheets(self, title: Str, copies: Int) -> List<Sheet> {
  var sheets = List<Sheet>()
  for copy_number in 1..=copies {
    for page in 1..=page_count {
      if @ranges().any(((first, last)) => first <= page <= last) {
        sheets.push(Sheet { page, copy_number, text: "{title} {page}" })
      }
    }
  }

  sheets
}

fn submit_job(desk: TestClient, upload: Upload, title: Str) -> ModelJob {
  sheets = upload.sheets(title, upload.copies)
  pages = upload.ranges().map(((first, last)) => "{first}-{last}").join(",")
  reply = submit(desk, document(title, page_count), pages, "{upload.copies}", upload.printer.name)
  ModelJob { id: reply.text_at("id"), upload, title, printer: upload.printer, sheets }
}

// The job's sheets that have come out of a printer. If the printers keep no record, one that's
// printed twice running counts once.
fn ModelJob.printed(self) -> List<Text> {
  var pages = Peers.printed.filter(page => page.text.starts_with(@title) and page.id != @spare_id)
  if not Peers.forgetful.is_empty() { pages.dedup_by(page => page.id) }
  pages.map(page => page.text)
}

// `since` is how many pages had been sent when the desk last looked.
fn ModelJob.check_report(edit self, desk: TestClient, since: Size) {
  for sheet in @sheets[..@confirmed] {
    id = "{@id}-{sheet.copy_number}-{sheet.page}"
    expect not Peers.sent[since..].any(page => page.id == id)
  }

  report = desk.get("/jobs/{@id}")
  confirmed = report.int_at("confirmed")
  expect @confirmed <= confirmed <= @printed().size and report.int_at("total") == @sheets.size
  expect report.json_at("next") == match @sheets.get(confirmed) {
    some(next) => "\{\"page\":{next.page},\"copy\":{next.copy_number}}"
    none => "null"
  }

  if report.text_at("status") == "held" {
    id = "{@id}-{@sheets[confirmed].copy_number}-{@sheets[confirmed].page}"
    expect not Peers.forgetful.is_empty() and Peers.sent.count(page => page.id == id) >= 3
  }

  expect report.text_at("printer") == @printer.name
  paper.check(report, @sheets.map(sheet => (sheet.copy_number, sheet.page)))
  @confirmed = confirmed
}

// Asks for a move, and returns whether the job has joined that line. A started one waits first.
fn ModelJob.move_to(edit self, desk: TestClient, printer: Tray) -> Bool {
  if @is_deleted {
    expect move(desk, @id, printer.name).status() == 404
    return false
  }

  before = status_of(desk, @id)
  reply = move(desk, @id, printer.name)
  if reply.status() != 200 {
    expect if error_of(reply) == "409 done" {
      status_of(desk, @id) == "done"
    } else {
      error_of(reply) == "409 same_printer"
        and printer == @printer
        and before is not "done" | "refused"
    }

    return false
  }

  expect before != "done" and (printer != @printer or Peers.sent.any(page => page.text == bad_page))
  expect becomes_true(15s, () => status_of(desk, @id) != "moving")
  report = desk.get("/jobs/{@id}")
  if report.text_at("status") == "done" and report.text_at("printer") != printer.name {
    return false
  }

  @printer = printer
  true
}

// Asks for a new count. The job goes on printing meanwhile, so a refusal is judged by what's
// confirmed just afterward.
fn ModelJob.recount(edit self, desk: TestClient, copies: Int) {
  if @is_deleted {
    expect set_copies(desk, @id, copies).status() == 404
    return
  }

  wanted = @upload.sheets(@title, copies)
  before = status_of(desk, @id)
  reply = set_copies(desk, @id, copies)
  if reply.status() != 200 {
    after = desk.get("/jobs/{@id}")
    expect reply.status() == 409
      and if reply.text_at("error") == "done" {
        after.text_at("status") == "done"
      } else {
        after.int_at("confirmed") + (if after.text_at("status") == "queued" { 0 } else { 1 })
          > wanted.size
      }

    return
  }

  expect before != "done" and reply.int_at("copies") == copies
  if reply.text_at("status") == "done" {
    expect before == "queued"
    dropped = @sheets[wanted.size]
    if reply.json_at("unsure").contains("\"page\":{dropped.page},\"copy\":{dropped.copy_number}}") {
      @spare_id = "{@id}-{dropped.copy_number}-{dropped.page}"
    }
  }

  @sheets = wanted
}

// Checks a job that has had all the time that it needs.
fn ModelJob.check_ending(self, desk: TestClient) {
  all = @sheets.map(sheet => sheet.text)
  printable = all[..all.find(bad_page) else all.size]
  if @is_deleted {
    expect @printed() == printable.first_items(@printed().size)
  } else {
    expect @printed() == printable and @confirmed == printable.size
    status = if all.has(bad_page) { "refused" } else { "done" }
    expect desk.get("/jobs/{@id}").text_at("status") == status
  }
}

// Returns whether any job was held.
fn release_held(desks: [TestClient], jobs: [ModelJob]) -> Bool {
  statuses = jobs.map(job => release(desks[Int(job.upload.desk)], job.id).status())
  for i, job in jobs {
    expect if job.is_deleted { statuses[i] == 404 } else { statuses[i] is 200 | 409 }
  }

  statuses.has(200)
}

fn lose_next_answer(text: Str) {
  script = Peers.scripts.get(text) else []
  if not script.has(:prints_and_drops) { Peers.scripts[text] = [:prints_and_drops] + script }
}

// These come after any answer that's still to be lost.
fn give_bare_answers(text: Str) {
  lost = (Peers.scripts.get(text) else []).filter(handling => handling is :prints_and_drops)
  Peers.scripts[text] = lost + List.filled(3, :prints_and_answers(204))
}

// A printer, and the title of a job that has joined its line.
type Joining = (Tray, Text)

fn suffer(
  mishap: Mishap,
  desks: [TestClient],
  edit jobs: List<ModelJob>,
  edit joinings: List<Joining>,
) {
  match mishap {
    :outage(printer) => {
      set_peer(printer.name, :down)
      wait(5s)
      set_peer(printer.name, :ok)
    }
    :lost_answers => for job in jobs {
      for sheet in job.sheets { lose_next_answer(sheet.text) }
    }
    :bare_answers => for job in jobs {
      for sheet in job.sheets { give_bare_answers(sheet.text) }
    }
    :releases => _ = release_held(desks, jobs)
    :delete(number) => {
      edit job = jobs[(number - 1) % jobs.size]
      status = desks[Int(job.upload.desk)].delete("/jobs/{job.id}").status()
      expect status == if job.is_deleted { 404 } else { 204 }
      job.is_deleted = true
    }
    :move(number, printer) => {
      edit job = jobs[(number - 1) % jobs.size]
      if job.move_to(desks[Int(job.upload.desk)], printer) { joinings.push((printer, job.title)) }
    }
    :copies(number, copies) => {
      edit job = jobs[(number - 1) % jobs.size]
      job.recount(desks[Int(job.upload.desk)], copies)
    }
  }
}

fn check_reports(desks: [TestClient], edit jobs: List<ModelJob>, since: Size) {
  for edit job in jobs {
    if not job.is_deleted { job.check_report(desks[Int(job.upload.desk)], since) }
  }
}

fn check_day(steps: [Step], keeps_record: Bool) {
  with_server(() => {
    if not keeps_record { Peers.forgetful = all_printers }
    Peers.refused = bad_page
    desks = [sign_up("ann"), sign_up("bob")]
    var jobs = List<ModelJob>(), joinings = List<Joining>(), since: Size = 0
    for number, step in steps {
      jobs.push(submit_job(desks[Int(step.upload.desk)], step.upload, "job{number}"))
      joinings.push((step.upload.printer, "job{number}"))
      wait(700ms * step.pause)
      if step.mishap is some(mishap) { suffer(mishap, desks, edit jobs, edit joinings) }
      if step.stop is some(how) { restart(how) }
      check_reports(desks, edit jobs, since)
      since = Peers.sent.size
    }

    loop {
      wait(10m)
      check_reports(desks, edit jobs, since)
      since = Peers.sent.size
      if not release_held(desks, jobs) { break }
    }

    for job in jobs { job.check_ending(desks[Int(job.upload.desk)]) }

    // A printer gets only the jobs that joined its line, in that order. A page's text begins with
    // its job's title.
    for printer in Tray.all {
      var turn: Size = 0
      for text in texts(Peers.sent, printer.name) {
        joining: Joining = (printer, text.cut(' ').0)
        turn += joinings[turn..].find(joining) else panic("{text} is out of turn")
      }
    }
  })
}

test "each printer prints its jobs whole and in turn, whatever happens" (
  steps: Steps,
  keeps_record: Bool,
) {
  set_time_limit(5m)
  check_day(steps, keeps_record)
}

// A drawn outage often finds its printer idle.
test "a job is printed whole if its printer goes off in the middle of it" {
  printer = each(Tray.all)
  upload = Upload { desk: :ann, printer, ends: [(1, 2), (3, 4)], copies: 2 }
  check_day([Step { upload, pause: 2, mishap: :outage(printer), stop: none }], each(true, false))
}
