// The routes for a desk's print jobs. repeats.stet says how each treats an idempotency key.
import error
import json { Json }
import multipart
import sha256
import server/http { Created, Request, Response, SignedIn }
import server/jobs
import server/saved_state { Tx }
import server/verbs { Verbs }
import ./access
import ./order
import ./printers
import ./progress { Copies, Progress }
import ./repeats
import ./report { LineReport, Report }
import ./spooler
import ./state { CopiesRefusal, Document, Job, JobKey, MoveRefusal, State, UploadKey, database }

const max_form_bytes = 32 << 20
const max_title_bytes = 255

pub fn add_routes(edit router: http.Router<Text>) {
  router.read("GET /printers", list_printers)
  router.read("GET /printers/:name*", show_printer)
  router.read("GET /jobs", list)
  router.read("GET /jobs/:id", show)
  router.write("DELETE /jobs/:id", delete)
  router.write("POST /jobs/:id/release", release)
  router.write("POST /jobs/:id/move", move)
  router.write("POST /jobs/:id/copies", set_copies)
  router.with(http.Options { max_body: max_form_bytes, time_limit: 10m, cpu: 5s }, group => {
    group.write("POST /jobs", submit)
  })

  router.background(
    () => jobs.when_due(database, state => state.erasures.times(it => it.due), erase)
  )
}

data PrinterList is Json { printers: List<Text> }

fn list_printers(_: SignedIn<Text>) -> PrinterList { PrinterList { printers: printers.names() } }

fn show_printer(_: SignedIn<Text>, request: Request, name: http.WithSlashes) -> LineReport {
  if printers.find(name.text) is none { fail error.not_found() }
  database.read(request, state => report.of_line(state, name.text))
}

data SubmitHeaders is http.Header { idempotency_key: UploadKey? }

fn submit(
  caller: SignedIn<Text>,
  request: Request,
  headers: SubmitHeaders,
  form: multipart.Form,
) -> Created<Report> {
  // What's saved is the order that was read from this form, and the text that it was read from.
  claim before State.add_job(_, _, job, document, text) {
    any order.read(fields, content) returned wanted {
      identical(fields, form.fields)
        and content == text
        and document.size == text.size
        and document.pages == wanted.pages
        and job.printer == wanted.printer
        and job.progress.copies == wanted.copies
    }
  }

  // A new job's printer is one of those listed.
  claim before State.add_job(_, _, job, _, _) {
    any printers.names() returned listed { listed.has(job.printer) }
  }

  // No part of the form is passed over. `order.read` claims that of its text fields.
  claim if succeeds {
    every file in form.files { file.header.field_name == "document" }
  }

  upload = form.file("document") else fail error.bad_request("Send a file named document.")
  if not form.files.all(file => file.header.field_name == "document") {
    fail error.bad_request("Only the document may be sent as a file.", code: "unknown_field")
  }

  wanted = request.compute(() => order.read(form.fields, upload.content))
  job = Job {
    title: upload.header.client_file_name.first_bytes(max_title_bytes),
    printer: wanted.printer,
    progress: Progress(wanted.pages.size, wanted.copies),
  }

  document = Document {
    size: upload.content.size,
    sha256: request.compute(() => sha256.sha256(upload.content)),
    pages: Frozen.of(wanted.pages),
    upload_key: headers.idempotency_key,
  }

  printer_names = printers.names()
  database.change(caller, (state, tx) => {
    key = accept(edit state, edit tx, job, document, upload.content, printer_names)
    Created(report.of(state, key))
  })
}

// Saves the job, unless it's a repeat of one that's saved already, and returns its key.
inline fn accept(
  edit state: State,
  edit tx: Tx,
  job: Job,
  document: Document,
  text: [u8],
  printer_names: [Text],
) -> JobKey {
  // Even for a repeat, the desk is given a job of its own, which was ordered just like this one.
  claim if succeeds {
    result.0 == old tx.user_id
      and state.jobs.row(result) is some(saved_job)
      and saved_job.first_printer() == job.first_printer()
      and saved_job.first_copies() == job.first_copies()
      and state.documents.row(result) is some(saved)
      and saved.pages == document.pages
      and saved.sha256 == document.sha256
  }

  // A new job's printer is woken.
  claim if succeeds {
    after State.add_job(_, _, _, _, _) returned _ { spooler.wake(_, job.printer) called }
  }

  desk = access.writer_for(tx)
  if repeats.find_upload(state, desk, job, document) is some(earlier) { return earlier }

  // This comes second, since a repeat's printer may have left the list after its job was saved.
  require_listed(job.printer, printer_names)

  key = desk.key(tx.new_id())
  state.add_job(key, job, document, text)
  spooler.wake(edit tx, job.printer)
  key
}

fn require_listed(printer_name: Str, printer_names: [Text]) {
  if not printer_names.has(printer_name) {
    fail error.bad_request("Choose one of the printers.", code: "unknown_printer")
  }
}

fn show(caller: SignedIn<Text>, request: Request, id: Str) -> Report {
  claim before report.of(_, key) { key.0 == caller.id and key.1 == id }
  claim if succeeds {
    any report.of(_, _) returned made { made == result }
  }

  database.read(request, state => report.for_desk(state, access.viewer_for(caller), id))
}

type ListSize = Int where 1 <= it <= 200
data ListQuery is http.Query { from: Text = "", limit: ListSize = 50 }

data JobList { jobs: List<Report>, next: Text? }
JobList is Json { writes_null = true }

// Lists the desk's jobs, newest first.
fn list(caller: SignedIn<Text>, request: Request, query: ListQuery) -> JobList {
  claim before report.of(_, key) { key.0 == caller.id }

  database.read(request, state => {
    rows = state.jobs.all().under(access.viewer_for(caller).id).reversed()
    found = rows.page(query.from, query.limit, (key, _) => report.of(state, key))
    JobList { jobs: found.items, next: found.next }
  })
}

fn release(caller: SignedIn<Text>, request: Request, id: Str, sent: http.Body) -> Response {
  repeats.change_once(caller, request, id, sent, (state, tx, key) => {
    printer = state.release(key) else fail error.conflict("That job isn't held.", code: "not_held")
    spooler.wake(edit tx, printer)
  })
}

data Destination is Json { printer: Text }

fn move(
  caller: SignedIn<Text>,
  request: Request,
  id: Str,
  sent: http.Body,
  body: http.Later<Destination>,
) -> Response {
  printer_names = printers.names()
  repeats.change_once(caller, request, id, sent, (state, tx, key) => {
    destination = body.read().printer
    require_listed(destination, printer_names)
    state.move_job(key, destination, tx.new_id(), tx.now) catch refusal {
      fail move_conflict_for(refusal)
    }

    // If it's moving, this is its old printer, which has no turn if the job was held.
    moved = state.jobs.get(key) else panic("the job has just been moved")
    spooler.wake(edit tx, moved.printer)
  })
}

fn move_conflict_for(refusal: MoveRefusal) -> error.Error {
  match refusal {
    :done => error.conflict("That job is done.", code: "done")
    :moving => error.conflict("That job is moving already.", code: "moving")
    :same_printer => error.conflict("That job is on that printer already.", code: "same_printer")
    :too_many_moves => error.conflict("That job has moved too often.", code: "too_many_moves")
  }
}

data NewCount is Json { copies: Copies }

fn set_copies(
  caller: SignedIn<Text>,
  request: Request,
  id: Str,
  sent: http.Body,
  body: http.Later<NewCount>,
) -> Response {
  repeats.change_once(caller, request, id, sent, (state, _, key) => {
    copies = body.read().copies
    state.set_copies(key, copies) catch refusal { fail copies_conflict_for(refusal) }
  })
}

fn copies_conflict_for(refusal: CopiesRefusal) -> error.Error {
  match refusal {
    :done => error.conflict("That job is done.", code: "done")
    :already_printed =>
      error.conflict("A page of a later copy has been printed already.", code: "already_printed")
    :copy_started =>
      error.conflict("A page of the next copy may have been sent already.", code: "copy_started")
    :refused =>
      error.conflict("A refused job has to keep the page that was refused.", code: "refused")
  }
}

fn delete(caller: SignedIn<Text>, request: Request, id: Str) -> Response {
  keyed = repeats.identify(request, "")
  database.write(request, caller, (state, tx) => {
    key = access.writer_for(tx).find(state, id)
    repeats.require_unused_key(state, key, keyed)
    spooler.delete_jobs(edit state, edit tx, [key])
    http.empty(204)
  })
}

fn erase(edit state: State, edit tx: Tx, key: JobKey) {
  tx.allow_when_full()
  state.erase_some(key)
}
