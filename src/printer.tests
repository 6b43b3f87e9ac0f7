// These tests script a printer's bytes, so that they can cut an answer short.
import client
import fake_net
import tasks
import server/fakes

with fake_net, Http = client.new_pool(quiet: true)

fn http_reply(status: Int, body: Str = "") -> Text {
  "HTTP/1.1 {status} X\r\nconnection: close\r\ncontent-length: {body.size}\r\n\r\n{body}"
}

const acknowledgment = `{"printed":"j-1-7"}`
const page = "page seven"

fn read_piece(offset: Size) -> List<u8> { copy page.bytes[offset..].first_items(4) }

// Delivers a page to a printer that gives these replies, one on each connection. Returns the
// answer, or none for a failure, and the requests that the printer got.
fn deliver_with(replies: [Str]) -> (Answer?, List<Text>) {
  (requests, answer) = tasks.all(
    () => replies.map(reply => fakes.serve_once(631, reply)),
    () => {
      _ = tasks.sleep(10ms)  // so that the printer is listening
      printer = Printer("http://printer:631")
      some(printer.deliver("j-1-7", page.size, read_piece, () => {}, () => true)) catch _ { none }
    },
  )

  (answer, requests)
}

test "a page that the printer doesn't know is sent" {
  unknown = http_reply(each(404, 405, 501))
  (answer, requests) = deliver_with([unknown, http_reply(each(200, 201), acknowledgment)])
  expect answer == :printed
  expect requests[0].starts_with("GET /pages/j-1-7 ")
  expect requests[1].starts_with("PUT /pages/j-1-7 ")
    and requests[1].ends_with("\r\n\r\npage seven")
  expect requests[1].contains("\r\ncontent-length: 10\r\n")
    and requests[1].contains("\r\ncontent-type: text/plain; charset=utf-8\r\n")
}

test "a page that the printer has printed isn't sent" {
  expect deliver_with([http_reply(200, acknowledgment)]).0 == :printed
  expect Http.send.calls.size == 1
}

test "a page isn't sent while it's unclear whether it was printed" {
  expect deliver_with([each("", http_reply(202), http_reply(503), http_reply(200, `{}`))]).0 is none
  expect Http.send.calls.size == 1
}

test "a connection that drops at any byte of the acknowledgment confirms nothing" {
  whole = http_reply(200, acknowledgment)
  expect deliver_with([http_reply(404), whole.first_bytes(each(0..whole.size))]).0 is none
  expect Http.send.calls.size == 2
}

test "only an acknowledgment of this very page confirms it" {
  reply = each(
    http_reply(200),
    http_reply(200, `{"printed":"j-1-8"}`),
    http_reply(202, acknowledgment),
    http_reply(500, acknowledgment),
  )

  expect deliver_with([http_reply(404), reply]).0 is none
}

test "a send is doubtful only if the printer keeps no record, and gives no answer or a bare 2xx" {
  question = each(404, 405, 501)
  status = each(0, 200, 202, 204, 302, 404, 429, 500, 503)
  (answer, _) =
    deliver_with([http_reply(question), if status == 0 { "" } else { http_reply(status) }])
  expect answer == if question != 404 and status < 300 { some(:doubtful) } else { none }
}

test "a page that never went out isn't doubtful" {
  expect deliver_with([http_reply(405)]).0 is none
  expect Http.send.calls.size == 2
}

test "a printer can refuse a page for good" {
  expect deliver_with([http_reply(404), http_reply(each(400, 413, 415, 422))]).0 == :refused
}
