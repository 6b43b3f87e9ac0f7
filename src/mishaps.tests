// What a scene may draw to go wrong, with the server or with a page.
import server/scenarios { Peers, kill, power_loss, send_sigterm, start }
import ./print_room { FakePrinters, Handling }

with scenarios, Peers = FakePrinters {}

pub type Stop = kill | power_loss | sigterm

pub fn stop(how: Stop) {
  match how {
    :kill => kill()
    :power_loss => power_loss()
    :sigterm => _ = send_sigterm()
  }
}

pub fn restart(how: Stop) {
  stop(how)
  start([])
}

const max_lateness = 200

// How late a page is, on a scale that ends at the most that its scene allows.
pub type Lateness = Int where 1 <= it <= max_lateness
pub type PageMishap = printed_late(Lateness) | first_send(Handling)

// Has each of these texts meet the mishap that's at the same place in its list.
pub fn arrange(texts: [Text], mishaps: [PageMishap], latest: Duration) {
  for i, mishap in mishaps {
    match mishap {
      :printed_late(lateness) => Peers.answers_202_for[texts[i]] = latest * lateness / max_lateness
      :first_send(handling) => Peers.scripts[texts[i]] = [handling]
    }
  }
}
