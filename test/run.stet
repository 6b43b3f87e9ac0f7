// Checks the built server on real sockets and files: a large desk that leaves, printing, moving,
// recounting and deleting when memory is full, kills in the middle of a job, and the largest job
// that it takes. It runs in an empty folder, with the program's path in PROGRAM, a free port in
// PORT, and its address in URL. The fake printer, lobby, is on the next port, and annex is off.
import exec
import io
import json { Json }
import multipart
import net
import settings
import tasks
import uuid
import web
import ../demo/fake_printer

data Login is Json { name: Text, password: Text }
data Joined is Json { token: Text }
data Pile { printer: Text, count: Int }

data Job is Json {
  id: Text,
  printer: Text,
  status: Text,
  total: Int,
  confirmed: Int,
  piles: List<Pile>,
}

data Line is Json { jobs: Int, pages: Int }

// The text of every page that has reached the printer.
port Arrivals {
  add(text: Str)
  take_all() -> List<Text>
}

shared type ArrivalList { texts: List<Text> = [] }

ArrivalList is Arrivals {
  fn add(edit self, text: Str) { @texts.push(text) }
  fn take_all(edit self) -> List<Text> { replace(edit @texts, []) }
}

// Starts the server, and waits until it says that it's ready.
fn start(variables: List<exec.EnvVar> = []) -> exec.Child {
  program = settings.program("PROGRAM") else panic("PROGRAM isn't set")
  options = exec.Start {
    output: :pipe,
    error: :inherit,
    settings: variables,
    overrides: exec.any_environment(),
  }

  :started(server) = exec.start(program, options) else panic("the server didn't start")
  if Exec.stream(server, :output)?.next() is none { panic("the server didn't start") }
  server
}

fn stop_cleanly(server: exec.Child) {
  if exec.stop(server, :term, 10s) is not :exited(0) { panic("the server didn't stop cleanly") }
}

fn sign_up(name: Str) -> web.Client {
  url = settings.url("URL") else panic("URL isn't set")
  var api = web.Client { site: web.site(url), timeout: 1m }
  login = Login { name, password: "a long password" }
  token = api.post_json<Joined>("/join", json.encode(login)).token
  api.auth = web.bearer_from_secret(copy token, url)
  api
}

fn submit(api: web.Client, document: Str, pages: Str, copies: Int, printer: Str = "lobby") -> Job {
  form = multipart.encode([
    :field("printer", printer),
    :field("pages", pages),
    :field("copies", "{copies}"),
    :file("document", "report.txt", "text/plain", document),
  ])

  api.post("/jobs", :bytes(form.content_type, form.body)).parse_json<Job>()
}

// Each of these has a new idempotency key, which the job has to keep.
fn change_job(api: web.Client, path: Url, body: Str) -> Job {
  key = uuid.v4(Random.bytes(16))
  call = web.Request { method: "POST", headers: [("idempotency-key", "{key}")], body: :json(body) }
  api.request(path, call).parse_json<Job>()
}

fn move(api: web.Client, job: Job, printer: Str) -> Job {
  change_job(api, "/jobs/{job.id}/move", json.object().put("printer", printer).finish())
}

fn set_copies(api: web.Client, job: Job, copies: Int) -> Job {
  change_job(api, "/jobs/{job.id}/copies", json.object().put("copies", copies).finish())
}

fn await_job(api: web.Client, job: Job, is_ready: fn(Job) -> Bool) -> Job {
  deadline = Clock.monotonic() + 2m
  loop {
    latest = api.get_json<Job>("/jobs/{job.id}")
    if is_ready(latest) { return latest }
    if Clock.monotonic() > deadline { panic("the job is stuck") }
    _ = tasks.sleep(5ms)
  }
}

fn await_confirmed(api: web.Client, job: Job, count: Int) {
  _ = await_job(api, job, latest => latest.confirmed >= count)
}

// The desk's documents are within its quota, but don't fit in the server's memory all at once.
fn check_leaving() {
  server = start([exec.EnvVar { name: "STET_MEMORY", value: "128M" }])
  (leaver, next_in_line) = (sign_up("bob"), sign_up("cy"))
  _ = submit(leaver, "page\u{c}".repeat(100), "", copies: 10_000)
  for _ in 0..80 { _ = submit(leaver, "a".repeat(2 << 20), "", copies: 1) }
  memo = submit(next_in_line, "memo", "", copies: 1)

  _ = leaver.request("/me", web.Request { method: "DELETE" })
  await_confirmed(next_in_line, memo, 1)
  _ = Arrivals.take_all()
  stop_cleanly(server)
}

// Sends documents of tiny pages, as many as a desk's quota allows, until an upload gets 507.
fn fill_memory(desks: [web.Client], page_count: Size) {
  form = multipart.encode([
    :field("printer", "annex"),
    :file("document", "tiny.txt", "text/plain", "a\u{c}".repeat(page_count)),
  ])

  upload = web.Request { method: "POST", body: :bytes(form.content_type, form.body) }
  for desk in desks {
    for _ in 0..1_000_000 / page_count {
      status = desk.send("/jobs", upload).status()
      if status == 507 { return }
      if status != 201 { panic("an upload failed") }
    }
  }

  panic("memory isn't full")
}

// The jobs are queued on annex until memory is full, and are then moved to lobby.
fn check_printing_when_full() {
  server = start([
    exec.EnvVar { name: "STET_MEMORY", value: "512M" },
    exec.EnvVar { name: "DATA", value: "logs" },
  ])
  ann = sign_up("ann")
  others = List.filled_by(17, i => sign_up("desk{i}"))
  pages: List<Text> = ["a log line ".repeat(3_000_000), "0123456789".repeat(1_000_000), "memo"]
  _ = submit(ann, "ahead", "", copies: 1, printer: "annex")
  jobs = pages.map(page => submit(ann, page, "", copies: 1, printer: "annex"))
  fill_memory(others, 100_000)

  for job in jobs { _ = move(ann, job, "lobby") }
  for job in jobs { await_confirmed(ann, job, 1) }
  if Arrivals.take_all() != pages { panic("a large page is wrong") }
  stop_cleanly(server)
}

// Cy moves a job as often as he may, and lowers its count. Then Ann deletes her job, and Bob his
// account, which has the largest document and the most pages.
fn check_deleting_when_full() {
  variables = [
    exec.EnvVar { name: "STET_MEMORY", value: "512M" },
    exec.EnvVar { name: "DATA", value: "full" },
  ]
  var server = start(variables)
  (ann, bob, cy) = (sign_up("ann"), sign_up("bob"), sign_up("cy"))
  others = List.filled_by(17, i => sign_up("desk{i}"))
  job = submit(ann, List.filled(1000, "a".repeat(31_000)).join("\u{c}"), "", copies: 100)
  memo = submit(cy, "memo", "", copies: 1)
  _ = submit(bob, List.filled(100_000, "b".repeat(320)).join("\u{c}"), "", copies: 1)
  for _ in 0..9 { _ = submit(bob, "b\u{c}".repeat(100_000), "", copies: 1) }
  last = submit(cy, "last", "", copies: 50)
  fill_memory(others, 100_000)

  for _ in 0..10 {
    for printer in ["annex", "lobby"] { _ = move(cy, last, printer) }
  }

  for copies in [10_000, 1] { _ = set_copies(cy, last, copies) }
  _ = bob.request("/me", web.Request { method: "DELETE" })
  _ = ann.request("/jobs/{job.id}", web.Request { method: "DELETE" })
  before = Arrivals.take_all()
  _ = exec.stop(server, :kill, 10s)
  server = start(variables)
  if ann.send("/jobs/{job.id}", web.Request {}).status() != 404 { panic("the job is still there") }
  for waiting in [memo, last] { await_confirmed(cy, waiting, 1) }
  if cy.get_json<Job>("/jobs/{last.id}").status != "done" { panic("the new count was lost") }
  after = Arrivals.take_all()
  if after.count(text => text is not "memo" | "last") > 1 { panic("printing went on") }
  if (before + after).last_items(2) != ["memo", "last"] { panic("the next jobs are wrong") }
  stop_cleanly(server)
}

// Here a request has less memory left than one copy of the job's list of pages would take.
fn check_deleting_most_pages() {
  server = start([
    exec.EnvVar { name: "STET_MEMORY", value: "128M" },
    exec.EnvVar { name: "DATA", value: "small" },
  ])
  ann = sign_up("ann")
  job = submit(ann, "a\u{c}".repeat(100_000), "", copies: 1)
  fill_memory(List.filled_by(5, i => sign_up("desk{i}")), 5000)
  if set_copies(ann, job, 10_000).total != 1_000_000_000 { panic("the count wasn't raised") }
  _ = ann.request("/jobs/{job.id}", web.Request { method: "DELETE" })
  stop_cleanly(server)
  _ = Arrivals.take_all()
}

fn check_resuming(api: web.Client, edit server: exec.Child) {
  document = List.filled_by(50, i => "page {i + 1}").join("\u{c}")
  job = submit(api, document, "31-50,1-20,5", copies: 3)
  for round in 1..=10 {
    await_confirmed(api, job, round * 10)
    _ = exec.stop(server, if round % 2 == 0 { :term } else { :kill }, 10s)
    server = start()
  }

  await_confirmed(api, job, job.total)
  one_copy = List.filled_by(40, i => "page {if i < 20 { i + 1 } else { i + 11 }}")
  if Arrivals.take_all() != one_copy + one_copy + one_copy { panic("a page was skipped or resent") }
}

fn check_largest_jobs(api: web.Client) {
  // This document has the most pages, and nearly the most bytes.
  pages = List.filled_by(100_000, i => "{i + 1}".pad_end(320))
  most = submit(api, pages.join("\u{c}"), "99999-100000", copies: 1)
  await_confirmed(api, most, 2)
  if Arrivals.take_all() != pages[99_998..] { panic("the last pages are wrong") }

  longest = "a".repeat((32 << 20) - 1000)
  await_confirmed(api, submit(api, longest, "", copies: 1), 1)
  if Arrivals.take_all() != [longest] { panic("the longest page is wrong") }

  // This has the most copies, and a selection that covers the document 50,000 times.
  overlapping = List.filled(50_000, "1-100000").join(",")
  biggest = submit(api, pages.join("\u{c}"), overlapping, copies: 10_000)
  if biggest.total != 1_000_000_000 { panic("the biggest job has the wrong total") }
  await_confirmed(api, biggest, 50)
  if Arrivals.take_all()[..50] != pages[..50] { panic("the first pages are wrong") }

  _ = move(api, biggest, "annex")
  moved = await_job(api, biggest, latest => latest.printer == "annex")
  if moved.piles != [Pile { printer: "lobby", count: moved.confirmed }] {
    panic("its pile is wrong")
  }

  if api.get_json<Line>("/printers/annex")
      != Line { jobs: 1, pages: moved.total - moved.confirmed } {
    panic("its new line has the wrong totals")
  }

  for copies in [1, 10_000] {
    total = set_copies(api, biggest, copies).total
    if total != copies * 100_000
        or api.get_json<Line>("/printers/annex").pages != total - moved.confirmed {
      panic("its new count gives the wrong totals")
    }
  }
}

fn run_checks() {
  check_leaving()
  check_printing_when_full()
  check_deleting_when_full()
  check_deleting_most_pages()

  var server = start()
  api = sign_up("ann")
  check_resuming(api, edit server)
  check_largest_jobs(api)
  stop_cleanly(server)
}

fn main() {
  number = Int(settings.port("PORT") else panic("PORT isn't set")) + 1
  printer_port = net.Port.of(number) else panic("there's no port after PORT")
  addresses = json.object()
    .put("lobby", "http://127.0.0.1:{number}")
    .put("annex", "http://127.0.0.1:{number + 1}")
  io.save("printers.json", json.object().object("printers", addresses).finish())

  with Arrivals = ArrivalList {} {
    _ = tasks.race(
      () => run_checks() catch e { panic("a call failed: {e}") },
      () => fake_printer.serve(printer_port, 10ms, (_, text) => Arrivals.add(text)) catch e {
        panic("the printer failed: {e}")
      },
    )
  }
}
