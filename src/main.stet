// A print spooler, which forwards each job to its printer a page at a time, and resumes at the
// first unacknowledged page. NOTES.md lists the rules that must always hold.

import client
import cores
import settings
import system
import server/auth
import server/config
import server/http
import server/jobs
import server/members
import server/saved_state
import server/saved_state_disk
import ./accounts
import ./job_routes
import ./live
import ./printer
import ./printers
import ./privacy
import ./progress
import ./spooler
import ./state { database }

// Only a printer's turn sends it anything.
claim never uses printer.Printer.deliver except [spooler.take_turn]
claim never uses printer.Printer.fate_of except [spooler.take_turn]
claim never uses Http.send except [printer.Printer.deliver, printer.Printer.fate_of]
claim never uses Http.write except [printer.Printer.deliver]

// There's one place that adds a turn, and one that runs them.
claim never uses jobs.Queue.add except [spooler.wake]
claim never uses spooler.take_turn except [spooler.start]

// There's one way to delete a job.
claim never uses state.State.remove_job except [spooler.delete_jobs]

// Only the change that ends a turn counts a page.
claim never uses progress.Progress.confirm except [state.State.record]
claim never uses state.State.record except [spooler.save]
claim never uses spooler.save except [spooler.start]

fn add_routes(edit router: http.Router<Text>) {
  accounts.add_routes(edit router)
  job_routes.add_routes(edit router)
  live.add_routes(edit router)
  spooler.start(edit router)
  router.health("/healthz", () => true)
}

fn sign_in(request: http.SignInRequest) -> auth.SignIn<Text> {
  members.identify_caller(request, database.members())
}

// HOSTS lists the names that the server answers to, DATA is the folder for its data, and
// PRINTERS is the file that lists the printers.
pub fn main() {
  system.private_file_modes()  // so that this machine's other users can't read what it saves
  host = settings.host("HOST") else "127.0.0.1"
  port = settings.port("PORT") else 8080
  all_printers = printers.load()

  http_config = http.Config {
    max_body: 65_536,
    logged_params: ["id"],  // The log shows each write's :id, so it mustn't be a secret.
  }

  // Check the settings first, since opening the data may upgrade it, and that can't be undone.
  http_config.validate(host)
  with saved_state.Store = saved_state_disk.open(database),
      settings.Given = settings.give(all_printers) {
    cores.each(config.core_count(port), _ => {
      with Http = client.new_pool() {
        http.serve(
          host,
          port,
          http_config,
          sign_in,
          http.coded_errors,
          add_routes,
          store: database.upkeep(),
        )
      }
    })
  }
}
