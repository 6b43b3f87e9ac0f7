// Scenes about doubtful sends, and the jobs that they hold. Annex keeps no record, and lobby does.
import server/scenarios { Peers, kill, start, wait }
import ./print_room {
  FakePrinters, Handling, document, sign_up, status_of, submit, texts, with_server,
}

with scenarios, Peers = FakePrinters { forgetful: "annex" }

const never_acknowledges: List<Handling> = List.filled(100, :prints_and_answers(204))

test "a page that's never acknowledged is sent three times, and then its job is held" {
  with_server(() => {
    Peers.scripts["a 2"] = never_acknowledges
    (ann, bob) = (sign_up("ann"), sign_up("bob"))
    first = submit(ann, document("a", 3), printer: "annex").text_at("id")
    second = submit(bob, "b", printer: "annex").text_at("id")
    for _ in 0..2 {
      wait(90s)
      expect texts(Peers.sent, "annex") == ["a 1", "a 2", "a 2", "a 2"]
      job = ann.get("/jobs/{first}")
      expect job.text_at("status") == "held" and job.int_at("confirmed") == 1
      expect job.json_at("next") == `{"page":2,"copy":1}`
      expect status_of(bob, second) == "queued"

      kill()
      start([])
    }
  })
}

type Script = [Handling; 10]

test "whatever a printer does with each send, no page gets more than three doubtful ones" (
  script: Script,
  keeps_record: Bool,
) {
  set_time_limit(5m)
  with_server(() => {
    Peers.scripts["p"] = copy script[..]
    (ann, printer) = (sign_up("ann"), if keeps_record { "lobby" } else { "annex" })
    id = submit(ann, "p", copies: "3", printer: printer).text_at("id")

    var expected = List<Text>()
    for copy_number in 1..=3 {
      var doubtful = 0
      loop {
        handling = script.get(expected.size) else :acknowledges
        expected.push("{id}-{copy_number}-1")
        if handling is :acknowledges or (keeps_record and handling is not :drops | :is_busy) {
          break
        }

        if not keeps_record and handling is not :is_busy { doubtful += 1 }
        if doubtful == 3 {
          wait(30m)
          expect Peers.sent.map(page => page.id) == expected and status_of(ann, id) == "held"
          return
        }
      }
    }

    wait(30m)
    expect Peers.sent.map(page => page.id) == expected and status_of(ann, id) == "done"
  })
}
