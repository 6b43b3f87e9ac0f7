// Scenes about dropped connections, terminations and a failing disk.
import server/scenarios {
  Peers, becomes_true, day, kill, power_loss, send_sigterm, set_disk_fault, set_peer, start, wait,
}
import ./print_room {
  FakePrinters, all_printers, await_status, document, line_of, move, set_copies, sign_up, status_of,
  submit, texts, with_server,
}

with scenarios, Peers = FakePrinters {}

test "a job resumes at its first unacknowledged page when its printer is back" {
  with_server(() => {
    ann = sign_up("ann")
    id = submit(ann, document("p", 9), "2,5-6", copies: "2").text_at("id")
    wait(3500ms)  // The first page of the second copy is printing.
    set_peer("lobby", each(:drop, :stall, :status(503)))
    await_status(ann, id, "interrupted")
    job = ann.get("/jobs/{id}")
    expect job.int_at("confirmed") == 4 and job.json_at("next") == `{"page":5,"copy":2}`

    set_peer("lobby", :ok)
    await_status(ann, id, "printing")
    await_status(ann, id, "done")
    expect texts(Peers.sent) == ["p 2", "p 5", "p 6", "p 2", "p 5", "p 6"]
  })
}

test "a job waits for a printer that's off for a week, and holds up no other" {
  with_server(() => {
    ann = sign_up("ann")
    set_peer("lobby", :down)
    id = submit(ann, document("p", 2)).text_at("id")
    await_status(ann, submit(ann, "memo", printer: "annex").text_at("id"), "done")

    wait(day * 7)
    set_peer("lobby", :ok)
    expect becomes_true(15s, () => texts(Peers.sent) == ["p 1", "p 2"])
    await_status(ann, id, "done")
  })
}

test "a printer whose only job is deleted during an outage takes the next one" {
  with_server(() => {
    ann = sign_up("ann")
    set_peer("lobby", :down)
    first = submit(ann, document("a", 2)).text_at("id")
    await_status(ann, first, "interrupted")
    expect ann.delete("/jobs/{first}").status() == 204

    // The next job comes either while the old turn is still waiting, or once it has found no work.
    wait(each(0s, 1m))
    second = submit(ann, document("b", 2)).text_at("id")
    set_peer("lobby", :ok)
    await_status(ann, second, "done")
    expect texts(Peers.sent) == ["b 1", "b 2"]
  })
}

test "a page whose acknowledgment is lost is sent again only if the printer keeps no record" {
  with_server(() => {
    keeps_record = each(true, false)
    if not keeps_record { Peers.forgetful = all_printers }
    Peers.scripts["p 2"] = [:prints_and_drops]
    ann = sign_up("ann")
    await_status(ann, submit(ann, document("p", 3)).text_at("id"), "done")
    if keeps_record {
      expect texts(Peers.sent) == ["p 1", "p 2", "p 3"]
    } else {
      expect texts(Peers.sent) == ["p 1", "p 2", "p 2", "p 3"] and Peers.sent[1] == Peers.sent[2]
    }
  })
}

test "after a kill or a power loss, only the page that was printing may be sent again" {
  with_server(() => {
    keeps_record = each(true, false)
    if not keeps_record { Peers.forgetful = all_printers }
    ann = sign_up("ann")
    id = submit(ann, document("p", 4)).text_at("id")
    wait(2500ms)
    if each(true, false) { kill() } else { power_loss() }
    start([])
    await_status(ann, id, "done")
    if keeps_record {
      expect texts(Peers.sent) == ["p 1", "p 2", "p 3", "p 4"]
    } else {
      expect texts(Peers.sent) == ["p 1", "p 2", "p 3", "p 3", "p 4"]
    }
  })
}

// A shutdown gives running work about 8 s. A slower page is left unacknowledged, as by a kill.
test "SIGTERM starts no page, and waits a few seconds for the one that's printing" {
  with_server(() => {
    Peers.forgetful = all_printers
    Peers.page_time = each(1s, 7s, 20s)
    ann = sign_up("ann")
    id = submit(ann, document("p", 4)).text_at("id")
    wait(Peers.page_time + 100ms)
    _ = send_sigterm()
    expect texts(Peers.sent) == ["p 1", "p 2"]

    start([])
    await_status(ann, id, "done")
    if Peers.page_time < 8s {
      expect texts(Peers.sent) == ["p 1", "p 2", "p 3", "p 4"]
    } else {
      expect texts(Peers.sent) == ["p 1", "p 2", "p 2", "p 3", "p 4"]
    }
  })
}

test "SIGTERM starts no page even if the printer is just being asked about it" {
  with_server(() => {
    Peers.forgetful = all_printers
    Peers.page_time = 0s
    ann = sign_up("ann")
    set_peer("lobby", :slow(5s))
    id = submit(ann, "memo").text_at("id")
    wait(1s)
    _ = send_sigterm()

    start([])
    await_status(ann, id, "done")
    expect texts(Peers.sent) == ["memo"]
  })
}

// Each call takes a second, so the signal comes during every call of two pages and of the next job.
test "whenever SIGTERM comes, no page is sent after it, and none is lost or repeated" {
  with_server(() => {
    if each(false, true) { Peers.forgetful = all_printers }
    Peers.page_time = 0s
    ann = sign_up("ann")
    set_peer("lobby", :slow(1s))
    expect submit(ann, document("a", 2)).status() == 201
    id = submit(ann, "b").text_at("id")
    wait(500ms + 1s * each(0..6))

    since = scenarios.checkpoint()
    _ = send_sigterm()
    expect since.outgoing_calls("PUT").is_empty()

    start([])
    await_status(ann, id, "done")
    expect texts(Peers.sent) == ["a 1", "a 2", "b"]
  })
}

test "while an acknowledgment can't be saved, nothing more is sent" {
  with_server(() => {
    Peers.forgetful = all_printers
    ann = sign_up("ann")
    id = submit(ann, document("p", 3)).text_at("id")
    wait(1500ms)
    set_disk_fault(:full)
    wait(10m)
    expect texts(Peers.sent) == ["p 1", "p 2"]

    set_disk_fault(:ok)
    await_status(ann, id, "done")
    expect texts(Peers.sent) == ["p 1", "p 2", "p 3"]
  })
}

test "a full disk stops all printing and every change, and shows no trouble, until there's room" {
  with_server(() => {
    Peers.forgetful = ["annex"]
    ann = sign_up("ann")
    printers: List<Text> = ["lobby", "annex"]
    ids = printers.map(printer => submit(ann, document("a", 3), printer: printer).text_at("id"))
    wait(1500ms)
    set_disk_fault(:full)
    wait(1h)
    for i, printer in printers {
      job = ann.get("/jobs/{ids[i]}")
      expect job.text_at("status") == "printing" and job.int_at("confirmed") == 1
      expect line_of(ann, printer) == (1, 2, false) and texts(Peers.sent, printer) == ["a 1", "a 2"]
    }

    expect submit(ann, "memo").status() == 507
    for id in ids {
      expect ann.delete("/jobs/{id}").status() == 507
      expect move(ann, id, "hall").status() == 507 and set_copies(ann, id, 2).status() == 507
    }

    set_disk_fault(:ok)
    expect becomes_true(15s, () => ids.all(id => status_of(ann, id) == "done"))
    for printer in printers { expect texts(Peers.sent, printer) == ["a 1", "a 2", "a 3"] }
  })
}

fn restart_without_lobby() {
  kill()
  scenarios.write_file("fewer.json", `{"printers":{"annex":"http://127.0.0.1:9"}}`)
  start(["PRINTERS=fewer.json"])
}

test "a repeated upload gets its job even if the printer has left the list" {
  with_server(() => {
    ann = sign_up("ann")
    id = submit(ann.with_header("idempotency-key", "k"), "memo").text_at("id")
    restart_without_lobby()

    repeat = submit(ann.with_header("idempotency-key", "k"), "memo")
    expect repeat.status() == 201 and repeat.text_at("id") == id
    expect submit(ann.with_header("idempotency-key", "new"), "memo").contains("unknown_printer")
  })
}

type Change = time_passes | page_refused | outage | restart | lobby_unlisted | lobby_listed
type Changes = List<Change> where it.size <= 4

fn make_change(change: Change) {
  match change {
    :time_passes => wait(1m)
    :page_refused => Peers.refused = "p 2"
    :outage => set_peer("lobby", :down, optional: true)
    :restart => {
      power_loss()
      start([])
    }
    :lobby_unlisted => restart_without_lobby()
    :lobby_listed => {
      kill()
      start(["PRINTERS=printers.json"])
    }
  }
}

test "a repeated upload gets its job, whatever has changed since" (changes: Changes) {
  set_time_limit(5m)
  with_server(() => {
    ann = sign_up("ann").with_header("idempotency-key", "k")
    id = submit(ann, document("p", 3)).text_at("id")
    for change in changes {
      make_change(change)
      repeat = submit(ann, document("p", 3))
      expect repeat.status() == 201 and repeat.text_at("id") == id
    }

    expect ann.get("/jobs").int_at("jobs.size") == 1
  })
}

test "a job whose printer has left the list waits until it's listed again" {
  with_server(() => {
    ann = sign_up("ann")
    id = submit(ann, document("p", 3)).text_at("id")
    restart_without_lobby()
    await_status(ann, id, "interrupted")

    kill()
    start(["PRINTERS=printers.json"])
    await_status(ann, id, "done")
    expect texts(Peers.sent) == ["p 1", "p 2", "p 3"]
  })
}
