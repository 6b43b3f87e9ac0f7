// A printer to try the spooler with. It takes a second over each page, and shows it on standard
// output. It remembers pages only while it runs, so stopping it is like a printer's power cut.
import json { Json }
import net
import settings
import tasks
import server/auth
import server/http { Anyone, NoLimit, Response }
import server/verbs { Verbs }

fn main() {
  serve(
    settings.port("PORT") else 9100,
    page_time: 1s,
    (id, text) => Console.print("--- {id}\n{text}"),
  )
}

// The pages that it has been sent.
port Record {
  status(id: Str) readonly -> unknown | printing | printed
  begin(id: Str) -> Bool
  finish(id: Str)
}

shared type Pages { is_printed: Map<Text, Bool> = Map() }

Pages is Record {
  fn status(self, id: Str) -> Record.status {
    match @is_printed.get(id) {
      none => :unknown
      some(false) => :printing
      some(true) => :printed
    }
  }

  // Returns false for a page that it has been sent before.
  fn begin(edit self, id: Str) -> Bool {
    if @is_printed.has(id) { return false }
    @is_printed[id] = false
    true
  }

  fn finish(edit self, id: Str) { @is_printed[id] = true }
}

data Acknowledgment is Json { printed: Text }

fn answer(id: Str) -> Response {
  match Record.status(id) {
    :unknown => http.empty(404)
    :printing => http.empty(202)
    :printed => http.json_of(200, Acknowledgment { printed: id })
  }
}

// Calls `on_page` for every page that arrives, even a repeat, which isn't printed again.
pub fn serve(port: net.Port, page_time: Duration, on_page: concurrent fn(Str, Str)) {
  config = http.Config { max_body: 32 << 20 }
  with Record = Pages {} {
    http.serve("127.0.0.1", port, config, auth.no_sign_in, http.json_errors, router => {
      router.read("GET /pages/:id", (_: Anyone, id: Str) => answer(id))
      router.write("PUT /pages/:id", (_: Anyone<NoLimit>, id: Str, page: http.Body) => {
        on_page(id, page.bytes.utf8_lossy())
        if Record.begin(id) {
          _ = tasks.sleep(page_time)
          Record.finish(id)
        }

        answer(id)
      })
    })
  }
}
