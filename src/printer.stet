// Talks to one printer. README.md describes the protocol.
import error
import json { Json }
import serving
import url
import web
import server/http

// How long a printer may take to print a page and acknowledge it.
pub const page_timeout = 2m

const question_timeout = 10s
const max_answer_bytes = 65_536

pub type Printer { api: web.Client, pub readonly address: Text }

pub fn Printer.new(base: Url) -> Printer {
  // A printer may close a connection after any answer, and a call that crossed with that is lost.
  api = web.Client { site: web.site(base), network: web.Network { reuse: :never } }
  Printer { api, address: usual_spelling(base) }
}

// Spells an address in one way, whatever its host's case, default port or final slash.
fn usual_spelling(address: Str) -> Text {
  parts = url.parse(address) else return address
  host = parts.normalized_host() else return address
  port = parts.port else if parts.normalized_scheme() == "https" { 443 } else { 80 }
  "{host}:{port}{parts.path.trim_suffix("/")}?{parts.query else ""}"
}

// How a send ended. It's `doubtful` if the page may have been printed, and the printer keeps no
// record to ask.
pub type Answer = printed | refused | doubtful

// How a wait for a page ended: the printer has printed it, says that it never got it, or can't say.
pub type Fate = printed | not_sent | unknown

// What a printer says when it's asked about a page.
type Record = printed | not_sent | not_kept

// It names the page, so that a bare 200, as from the wrong server, doesn't count as printing.
data Acknowledgment is Json { printed: Text }

// Whether this reply says that the page with this id has been printed.
spec fn acknowledges(reply: web.SendResult, id: Str) -> Bool {
  reply is :response(response)
    and response.status is 200 | 201
    and response.body.utf8() is some(body)
    and json.try_decode<Acknowledgment>(body) is some(acknowledgment)
    and acknowledgment.printed == id
}

// Whether the page went out, and got no answer, or a 2xx that isn't its acknowledgment.
spec fn leaves_doubt(reply: web.SendResult, id: Str) -> Bool {
  reply is not :not_sent(_) | :invalid(_)
    and reply.status() is none | some(200..=299)
    and not acknowledges(reply, id)
}

// Has the page printed, unless it already has been. `id` has to be the same at every try. The page
// has `size` bytes, and may not fit in memory, so `read_piece` gives a few from each offset. If the
// printer keeps no record, `note_send` is called before the page goes out.
//
// This fails if the printer gives no final answer, unless the send is doubtful. It also fails if
// the page is no longer wanted when it's about to go out.
pub fn Printer.deliver(
  self,
  id: Str,
  size: Size,
  read_piece: fn(Size) -> List<u8> fails error.Error,
  note_send: fn() fails error.Error,
  is_wanted: fn() -> Bool,
) -> Answer {
  // It answers `printed` exactly when the printer has acknowledged this id.
  claim (succeeds and result is :printed)
    == ((any web.Client.send(_, _, call) returned reply {
      call.method == "GET" and acknowledges(reply, id)
    }) or any web.Client.upload returned reply { acknowledges(reply, id) })

  // It answers `refused` only if the printer turned down the page itself.
  claim if succeeds and result is :refused {
    any web.Client.upload returned reply { reply.status() is some(400 | 413 | 415 | 422) }
  }

  // It answers `doubtful` exactly when the printer keeps no record, and the send leaves a doubt.
  claim (succeeds and result is :doubtful)
    == ((any web.Client.send(_, _, call) returned reply {
      call.method == "GET" and reply.status() is some(405 | 501)
    }) and any web.Client.upload returned reply { leaves_doubt(reply, id) })

  // Every call is to this printer, and about this id. An upload begins with a `send` too.
  claim before web.Client.send(api, path, _) { identical(api, @api) and path == page_path(id) }

  // Any call but a question follows an answer that the page isn't known.
  claim before web.Client.send(_, _, call) {
    if call.method != "GET" {
      call.method == "PUT"
        and call.effect is :once
        and last web.Client.send(_, _, question) returned reply
        and question.method == "GET"
        and reply.status() is some(404 | 405 | 501)
    }
  }

  claim before web.Client.upload(_, _, _, length, _, _) { length == size }

  claim before Printer.send(_, sent, _, _, _) {
    last Printer.ask(_, sent) returned :not_sent | :not_kept
  }

  claim Printer.send.calls.size <= 1

  // An acknowledgment can be lost on its way, or with a process that's killed before it saves it.
  // Neither leaves a trace here, so every try begins by asking.
  record = @ask(id)
  if record is :printed { return :printed }
  if record is :not_kept { note_send() }

  // A shutdown may have begun during the question, and may not leave time for an acknowledgment.
  if serving.is_shutting_down() { fail error.other("page {id} waits for the next start") }
  if not is_wanted() { fail error.other("page {id} is no longer wanted") }
  @send(id, size, read_piece, keeps_record: record is not :not_kept)
}

// Asks what has become of a page. Returns none if asking again could tell more.
pub fn Printer.fate_of(self, id: Str) -> Fate? {
  claim (result is not none) == any web.Client.send(_, _, _) returned reply {
    acknowledges(reply, id) or reply.status() is some(404 | 405 | 501)
  }

  claim (result is some(:printed))
    == any web.Client.send(_, _, _) returned reply { acknowledges(reply, id) }
  claim (result is some(:not_sent))
    == any web.Client.send(_, _, _) returned reply { reply.status() is some(404) }

  // It only asks, and only this printer about this id.
  claim before web.Client.send(api, path, call) {
    identical(api, @api) and path == page_path(id) and call.method == "GET"
  }

  record = @ask(id) catch _ { return none }
  match record {
    :printed => :printed
    :not_sent => :not_sent
    :not_kept => :unknown
  }
}

fn page_path(id: Str) -> Url { "/pages/{id}" }

fn Printer.ask(self, id: Str) -> Record {
  question = web.Request { timeout: question_timeout, max_body: max_answer_bytes }
  result = @api.send(page_path(id), question)
  if result.status() is some(404) { return :not_sent }
  if result.status() is some(405 | 501) { return :not_kept }
  require_acknowledgment(result, id)
  :printed
}

fn Printer.send(
  self,
  id: Str,
  size: Size,
  read_piece: fn(Size) -> List<u8> fails error.Error,
  keeps_record: Bool,
) -> Answer {
  call = web.Request {
    method: "PUT",
    headers: [("content-type", "text/plain; charset=utf-8")],
    effect: :once,  // Otherwise the client may send it again without asking first.
    timeout: page_timeout,
    max_body: max_answer_bytes,
  }

  // Without this, a shutdown gives an upload less time than it gives other work.
  result = http.finish_before_shutdown(() => {
    @api.upload(page_path(id), call, size, time_limit: page_timeout, (edit offset) => {
      next_piece(edit offset, size, read_piece)
    })
  })

  // These are about the page itself, so another try would only hold up the jobs behind it.
  if result.status() is some(400 | 413 | 415 | 422) { return :refused }
  require_acknowledgment(result, id) catch e {
    went_out = result is not :not_sent(_) | :invalid(_)
    if keeps_record or not went_out or result.status() is some(..200 | 300..) { fail e }
    Log.line("{e}")
    return :doubtful
  }

  :printed
}

// Returns the piece at `offset` and moves past it, or returns none at the page's end. It has a name
// so that the claims of `spooler.forward` can ask about its calls.
fn next_piece(
  edit offset: Size,
  size: Size,
  read_piece: fn(Size) -> List<u8> fails error.Error,
) -> List<u8>? {
  claim (succeeds and result is none) == (old offset == size)

  if offset == size { return none }
  piece = read_piece(offset)
  offset += piece.size
  piece
}

fn require_acknowledgment(result: web.SendResult, id: Str) {
  is_acknowledged = result is :response(response)
    and response.status is 200 | 201
    and response.body.utf8() is some(body)
    and json.try_decode<Acknowledgment>(body) is some(acknowledgment)
    and acknowledgment.printed == id
  if not is_acknowledged {
    fail error.other("the printer didn't acknowledge page {id}: {result.describe()}")
  }
}
