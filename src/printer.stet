// Talks to one printer. README.md describes the protocol.
import error
import json { Json }
import web

// How long a printer may take to print a page and acknowledge it.
pub const page_timeout = 2m

const question_timeout = 10s
const max_answer_bytes = 65_536

pub type Printer { api: web.Client }

pub fn Printer.new(url: Url) -> Printer { Printer { api: web.Client { site: web.site(url) } } }

pub type Answer = printed | refused

// It names the page, so that a bare 200, as from the wrong server, doesn't count as printing.
data Acknowledgment is Json { printed: Text }

// Has the page printed, unless it already has been. `id` has to be the same at every try. This
// fails if the printer gives no final answer, and the page may then have been printed or not.
pub fn Printer.deliver(self, id: Str, text: [u8]) -> Answer {
  claim before Printer.send(_, sent, _) { last Printer.has_printed(_, sent) returned false }
  claim Printer.send.calls.size <= 1

  // An acknowledgment can be lost on its way, or with a process that's killed before it saves it.
  // Neither leaves a trace here, so every try begins by asking.
  if @has_printed(id) { :printed } else { @send(id, text) }
}

fn Printer.has_printed(self, id: Str) -> Bool {
  question = web.Request { timeout: question_timeout, max_body: max_answer_bytes }
  result = @api.send("/pages/{id}", question)

  // A printer that keeps no record answers with 405 or 501.
  if result.status() is some(404 | 405 | 501) { return false }
  require_acknowledgment(result, id)
  true
}

fn Printer.send(self, id: Str, text: [u8]) -> Answer {
  result = @api.send("/pages/{id}", web.Request {
    method: "PUT",
    body: :bytes("text/plain; charset=utf-8", text),
    effect: :once,  // Otherwise the client may send it again without asking first.
    timeout: page_timeout,
    max_body: max_answer_bytes,
  })

  // These are about the page itself, so another try would only hold up the jobs behind it.
  if result.status() is some(400 | 413 | 415 | 422) { return :refused }
  require_acknowledgment(result, id)
  :printed
}

fn require_acknowledgment(result: web.SendResult, id: Str) {
  is_acknowledged = result is :response(response)
    and response.status is 200 | 201
    and response.body.utf8() is some(body)
    and json.try_decode<Acknowledgment>(body) is some(acknowledgment)
    and acknowledgment.printed == id
  if not is_acknowledged {
    fail error.other("the printer didn't acknowledge page {id}: {result.describe()}")
  }
}
