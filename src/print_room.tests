// What the scenes share. They run the real server on a simulated network, disk and clock.
import json
import multipart
import server/scenarios {
  FakeResponse, PeerRequest, Peers, Reply, TestClient, anonymous, as_user, becomes_true,
  peer_address,
}
import ./main

pub const all_printers: List<Text> = ["lobby", "hall", "annex"]

// Runs a scene in a room that has all the printers.
pub fn with_server(scene: fn()) {
  var addresses = json.object()
  for name in all_printers { addresses = addresses.put(name, "{peer_address(name)}") }
  config = json.object().object("printers", addresses).finish()
  scenarios.run(main.main, files: [("printers.json", config.bytes)], scene)
}

// Starts the server, with only this printer listed.
pub fn start_with_only(printer: Str) {
  addresses = json.object().put(printer, "{peer_address(printer)}")
  scenarios.write_file("fewer.json", json.object().object("printers", addresses).finish())
  scenarios.start(["PRINTERS=fewer.json"])
}

pub fn sign_up(name: Str) -> TestClient {
  as_user(name).with_login(anonymous().post("/join", "name={name}&password={name}+password", :form))
}

pub fn log_in(name: Str) -> TestClient {
  as_user(name)
    .with_login(anonymous().post("/login", "name={name}&password={name}+password", :form))
}

pub fn post_form(desk: TestClient, parts: [multipart.Part], path: Str = "/jobs") -> Reply {
  form = multipart.encode(parts)
  desk.with_header("content-type", form.content_type).call_with_bytes("POST", path, form.body)
}

pub fn submit(
  desk: TestClient,
  contents: [u8],
  pages: Str = "",
  copies: Str = "",
  printer: Str = "lobby",
) -> Reply {
  post_form(desk, [
    :field("printer", printer),
    :field("pages", pages),
    :field("copies", copies),
    :file("document", "report.txt", "text/plain", contents),
  ])
}

pub fn release(desk: TestClient, id: Str) -> Reply { desk.post("/jobs/{id}/release", "") }

pub fn move(desk: TestClient, id: Str, printer: Str) -> Reply {
  desk.post("/jobs/{id}/move", json.object().put("printer", printer).finish())
}

pub fn set_copies(desk: TestClient, id: Str, copies: Int) -> Reply {
  desk.post("/jobs/{id}/copies", json.object().put("copies", copies).finish())
}

// Returns a document whose pages read "TITLE 1", "TITLE 2" and so on.
pub fn document(title: Str, page_count: Size) -> Text {
  List.filled_by(page_count, i => "{title} {i + 1}").join("\u{c}")
}

// A page that reached a printer.
pub data Arrival { printer: Text, id: Text, text: Text }

fn Arrival.is_at(self, printer: Str, id: Str) -> Bool { @printer == printer and @id == id }

// What a printer does with one send of a page.
// - `prints_and_answers`: it gives this status, with no acknowledgment.
// - `prints_and_stalls`: it gives no answer in the time that the spooler allows.
// - `drops` and `is_busy`: it prints nothing, and drops the connection or answers 503.
pub type Handling =
  | acknowledges
  | prints_and_answers(SuccessStatus)
  | prints_and_drops
  | prints_and_stalls
  | drops
  | is_busy

pub type SuccessStatus = Int where 200 <= it <= 299

// A script that prints every send of a page, and acknowledges none.
pub const never_acknowledges: List<Handling> = List.filled(100, :prints_and_answers(204))

// All the printers. `sent` is every page that arrived, and `printed` is those that used paper.
// - `forgetful`: those that keep no record of ids. The others can be asked, and print no repeat.
// - `scripts`: for each of these texts, what they do with its next sends.
// - `answers_202_for`: for each of these texts, how long they answer 202 before they print it.
// - `next_send_takes`: for each of these texts, how slow its next send is. Later ones overtake it.
// - `refused`: a text that they won't print.
// - `pending`: the pages that they've yet to print, and when they will.
pub shared type FakePrinters {
  pub forgetful: List<Text> = [],
  pub page_time: Duration = 1s,
  pub scripts: Map<Text, List<Handling>> = Map(),
  pub answers_202_for: Map<Text, Duration> = Map(),
  pub next_send_takes: Map<Text, Duration> = Map(),
  pub refused: Text? = none,
  pub sent: List<Arrival> = [],
  pub printed: List<Arrival> = [],
  pub pending: List<(Arrival, MonotonicTime)> = [],
}

pub FakePrinters is Peers {
  fn respond(edit self, request: PeerRequest) -> FakeResponse {
    [method, "pages", id] = request.route else return FakeResponse { status: 404 }
    now = Clock.monotonic()  // A printer takes no longer if the date is set back.
    @print_pending(now)
    acknowledgment = FakeResponse { body: json.object().put("printed", id).finish() }
    keeps_record = not @forgetful.has(request.peer)
    is_known = keeps_record and @printed.any(page => page.is_at(request.peer, id))
    if method == "GET" {
      if is_known { return acknowledgment }
      if keeps_record and @pending.any(((page, _)) => page.is_at(request.peer, id)) {
        return FakeResponse { status: 202 }
      }

      return FakeResponse { status: if keeps_record { 404 } else { 405 } }
    }

    page = Arrival { printer: request.peer, id, text: request.body }
    @sent.push(page)
    if @refused == page.text { return FakeResponse { status: 422 } }
    if @answers_202_for.get(page.text) is some(delay) {
      @pending.push((page, now + delay))
      return FakeResponse { status: 202 }
    }

    handling = @next_handling(page.text)
    lag = @next_send_takes.swap_remove(page.text)
    if not is_known and handling is not :drops | :is_busy {
      if lag is some(time) { @pending.push((page, now + time)) } else { @printed.push(page) }
    }

    match handling {
      :acknowledges => FakeResponse { ..acknowledgment, delay_ms: (lag else @page_time).ms() }
      :prints_and_answers(status) => FakeResponse { status }
      :prints_and_stalls => FakeResponse { ..acknowledgment, delay_ms: 150_000 }
      :prints_and_drops | :drops => FakeResponse { status: 0 }
      :is_busy => FakeResponse { status: 503 }
    }
  }
}

// The printers only act when they're called, so each call first catches up with the time.
fn FakePrinters.print_pending(edit self, now: MonotonicTime) {
  for (page, due) in @pending {
    if due <= now { @printed.push(page) }
  }

  @pending.retain(((_, due)) => due > now)
}

fn FakePrinters.next_handling(edit self, text: Str) -> Handling {
  edit script = @scripts.get(text) else return :acknowledges
  if script.is_empty() { :acknowledges } else { script.remove(0) }
}

pub fn texts(pages: [Arrival], printer: Str = "lobby") -> List<Text> {
  pages.filter(page => page.printer == printer).map(page => page.text)
}

pub fn await_status(desk: TestClient, id: Str, status: Str) {
  expect becomes_true(5m, () => desk.get("/jobs/{id}").text_at("status") == status)
}

pub fn error_of(reply: Reply) -> Text { "{reply.status()} {reply.text_at("error")}" }

pub fn status_of(desk: TestClient, id: Str) -> Text { desk.get("/jobs/{id}").text_at("status") }

// Returns a line's jobs, its pages and whether it's stalled.
pub fn line_of(desk: TestClient, printer: Str) -> (Int, Int, Bool) {
  line = desk.get("/printers/{printer}")
  (line.int_at("jobs"), line.int_at("pages"), line.json_at("stalled") == "true")
}

// Returns the JSON of one of a report's piles.
pub fn pile(printer: Str, count: Int, page: Int = 1, copy_number: Int = 1) -> Text {
  first = json.object().put("page", page).put("copy", copy_number)
  json.object().put("printer", printer).object("first", first).put("count", count).finish()
}

pub fn json_list(items: [Text]) -> Text { "[{items.join(",")}]" }
