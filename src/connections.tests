// Scenes about a printer that closes its connections without saying that it will, is slow to read
// them, or answers before it has read a page. A scene's peers do none of that, so this one has a
// socket of its own, and passes each call on to the fake printers.
import net
import tasks
import server/scenarios { FakeResponse, PeerRequest, Peers, checkpoint, wait }
import ./main
import ./print_room { FakePrinters, all_printers, document, sign_up, status_of, submit, texts }

with scenarios, Peers = FakePrinters { page_time: 0s }

fn pass_on(call: Str) -> FakeResponse {
  (head, body) = call.cut_text("\r\n\r\n")
  [method, path, ..] = head.words().list() else panic("a call has a method and a path")
  Peers.respond(PeerRequest {
    peer: "lobby",
    route: [method, "pages", path.trim_prefix("/pages/")],
    query: Map(),
    header_text: head,
    body: body else "",
    at: Clock.now(),
  })
}

// Returns false if the connection has ended.
fn reply_on(connection: net.Conn, response: FakeResponse) -> Bool {
  FakeResponse { status, body, .. } = response
  connection.add("HTTP/1.1 {status} X\r\ncontent-length: {body.size}\r\n\r\n{body}") catch _ {
    return false
  }

  true
}

fn answer_call(connection: net.Conn) -> Bool {
  call = scenarios.request_on(connection) else return false
  reply_on(connection, pass_on(call.utf8_lossy()))
}

type Millis = Int where 0 <= it <= 50

// For each of lobby's answers in turn, how long after it the connection is closed, if it is.
type Closings = [Millis?; 8]

// Runs a scene in a room whose only printer, lobby, gives each new connection to `serve`.
fn with_socket(serve: concurrent fn(net.Conn), scene: fn()) {
  config = `{"printers":{"lobby":"http://127.0.0.1:631"}}`
  files: [(Str, [u8])] = [("printers.json", config.bytes)]
  scenarios.run(main.main, files: files, beside: () => listen(serve), scene)
}

fn listen(serve: concurrent fn(net.Conn)) {
  listener = net.listen("127.0.0.1", 631) catch e { panic("lobby can't listen: {e}") }
  tasks.workers(() => listener.next_client(), connection => serve(connection))
}

fn answer_calls(connection: net.Conn, closings: Closings, delay: Duration) {
  _ = tasks.sleep(delay)
  while answer_call(connection) {
    if closings[(Peers.respond.calls.size - 1) % closings.size] is some(linger) {
      _ = tasks.sleep(1ms * linger)
      break
    }
  }
}

// Lobby waits for `delay` before it reads from a new connection.
fn with_lobby(closings: Closings, delay: Duration, scene: fn()) {
  with_socket(connection => answer_calls(connection, closings, delay), scene)
}

fn check_printing(closings: Closings) {
  with_lobby(closings, delay: 0s, () => {
    (ann, bob) = (sign_up("ann"), sign_up("bob"))
    since = checkpoint()
    first = submit(ann, document("a", 3)).text_at("id")
    second = submit(bob, "b 1").text_at("id")

    wait(900ms)  // A retry would have waited for a second.
    expect texts(Peers.printed) == ["a 1", "a 2", "a 3", "b 1"] and Peers.sent == Peers.printed
    expect status_of(ann, first) == "done" and status_of(bob, second) == "done"
    expect not since.was_logged("didn't acknowledge")
  })
}

test "a printer that closes the connection after each answer gets each page once, at once" {
  if each(false, true) { Peers.forgetful = all_printers }
  linger: Millis = each(5, 0, 1, 20)
  check_printing([linger; 8])
}

test "whichever answers a printer closes its connection after, no page is lost or held up" (
  closings: Closings,
  keeps_record: Bool,
) {
  if not keeps_record { Peers.forgetful = all_printers }
  check_printing(closings)
}

test "a long page arrives whole, even if its job is deleted while it's on its way" {
  with_lobby([none; 8], delay: 5s, () => {
    ann = sign_up("ann")
    page = "0123456789".repeat(500_000)
    id = submit(ann, page).text_at("id")
    wait(6s)
    expect ann.delete(each("/jobs/{id}", "/me")).status() == 204
    wait(10s)
    expect Peers.printed.size == 1 and Peers.printed[0].text == page
  })
}

// Answers 413 as soon as it has a large page's headers, and closes the connection 300 ms later. The
// fake printers are shown that page as "large".
fn answer_small_call(connection: net.Conn) {
  var call = ""
  while (connection.next() catch _ { none }) is some(bytes) {
    call.add(bytes.utf8_lossy())
    (head, some(body)) = call.cut_text("\r\n\r\n") else continue
    length = scenarios.header_in(head, "content-length").to_int() else 0
    if length > 1_000_000 {
      _ = pass_on("{head}\r\n\r\nlarge")
      _ = reply_on(connection, FakeResponse { status: 413, body: "" })
      _ = tasks.sleep(300ms)
      return
    }

    if body.size == length {
      _ = reply_on(connection, pass_on(call))
      return
    }
  }
}

test "a page that's refused before it has been read ends its job after one send, and not the next" {
  if each(false, true) { Peers.forgetful = all_printers }
  with_socket(answer_small_call, () => {
    (ann, bob) = (sign_up("ann"), sign_up("bob"))
    first = submit(ann, "a".repeat(20_000_000)).text_at("id")
    second = submit(bob, "memo").text_at("id")
    expect scenarios.becomes_true(15s, () => status_of(bob, second) == "done")
    expect status_of(ann, first) == "refused" and texts(Peers.sent) == ["large", "memo"]
  })
}
