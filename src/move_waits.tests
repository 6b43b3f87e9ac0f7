// Scenes about moving a job that has started, which first waits for its page. Annex keeps no
// record.
import server/scenarios {
  Peers, TestClient, becomes_true, kill, move_clock, power_loss, set_peer, start, wait,
}
import ./mishaps { PageMishap, Stop, restart }
import ./paper
import ./print_room {
  FakePrinters, all_printers, await_status, document, error_of, json_list, line_of, move, pile,
  release, sign_up, start_with_only, status_of, submit, texts, with_server,
}

with scenarios, Peers = FakePrinters { forgetful: ["annex"] }

test "a job whose printer is stuck goes on elsewhere, at its first unacknowledged page" {
  with_server(() => {
    Peers.scripts["a 3"] = [:acknowledges] + List.filled(100, :is_busy)
    (ann, bob) = (sign_up("ann"), sign_up("bob"))
    upload = ann.with_header("idempotency-key", "k")
    id = submit(upload, document("a", 7), "1-3,7", copies: "3").text_at("id")
    expect submit(bob, document("b", 4)).status() == 201
    wait(1m + 1s * each(0..10))  // Its tries are now 10 s apart.
    expect line_of(bob, "lobby") == (2, 10, true)

    expect move(ann, id, "hall").text_at("status") == "moving"
    Peers.scripts.clear()
    expect becomes_true(15s, () => texts(Peers.sent, "hall").size >= 2)
    await_status(ann, id, "done")
    expect texts(Peers.printed, "hall") == ["a 3", "a 7", "a 1", "a 2", "a 3", "a 7"]
    expect texts(Peers.printed)[5..] == ["a 2", "b 1", "b 2", "b 3", "b 4"]

    job = ann.get("/jobs/{id}")
    expect job.text_at("printer") == "hall" and job.json_at("moving_to") == "null"
    expect job.int_at("confirmed") == 12 and job.json_at("unsure") == "[]"
    expect job.json_at("piles")
      == json_list([pile("lobby", count: 6), pile("hall", count: 6, page: 3, copy_number: 2)])

    expect submit(upload, document("a", 7), "1-3,7", copies: "3").text_at("id") == id
    expect submit(upload, document("a", 7), "1-3,7", copies: "3", printer: "hall").status() == 409
    expect error_of(move(ann, id, "lobby")) == "409 done"
  })
}

// Returns Ann's job, whose page 2 lobby takes 30 s over, and Bob's, which is behind it.
fn submit_slow_job(ann: TestClient, bob: TestClient, page_count: Size) -> (Text, Text) {
  Peers.answers_202_for["a 2"] = 30s
  id = submit(ann, document("a", page_count)).text_at("id")
  behind = submit(bob, "b 1").text_at("id")
  await_status(ann, id, "interrupted")
  (id, behind)
}

test "a moving job and those behind it wait for its page, and the new printer doesn't" {
  with_server(() => {
    (ann, bob, cy) = (sign_up("ann"), sign_up("bob"), sign_up("cy"))
    (id, behind) = submit_slow_job(ann, bob, page_count: 3)
    events = ann.stream("/jobs/{id}/events")
    expect events.next(1s).contains("changed")

    job = move(ann.with_timeout(1s), id, "hall")
    expect job.status() == 200 and job.text_at("status") == "moving"
    expect job.text_at("printer") == "lobby" and job.text_at("moving_to") == "hall"
    expect events.next(1s).contains("changed")
    if each(false, true) {
      kill()
      start([])
    }

    expect error_of(move(ann, id, "attic")) == "400 unknown_printer"
    for printer in ["hall", "lobby"] { expect error_of(move(ann, id, printer)) == "409 moving" }
    await_status(cy, submit(cy, "c 1", printer: "hall").text_at("id"), "done")
    wait(20s)
    expect status_of(ann, id) == "moving" and status_of(bob, behind) == "queued"
    expect line_of(cy, "lobby") == (2, 3, true) and line_of(cy, "hall") == (0, 0, false)

    await_status(ann, id, "done")
    await_status(bob, behind, "done")
    expect texts(Peers.printed) == ["a 1", "a 2", "b 1"]
    expect texts(Peers.printed, "hall") == ["c 1", "a 3"] and Peers.sent.size == 5
    expect ann.get("/jobs/{id}").json_at("piles")
      == json_list([pile("lobby", count: 2), pile("hall", count: 1, page: 3)])
    expect ann.get("/jobs/{id}").json_at("unsure") == "[]"
  })
}

test "a job whose last page is printed during the wait is done on its old printer" {
  with_server(() => {
    (ann, bob) = (sign_up("ann"), sign_up("bob"))
    (id, behind) = submit_slow_job(ann, bob, page_count: 2)
    expect move(ann, id, "hall").text_at("status") == "moving"
    await_status(bob, behind, "done")

    job = ann.get("/jobs/{id}")
    expect job.text_at("status") == "done" and job.text_at("printer") == "lobby"
    expect job.json_at("moving_to") == "null"
    expect job.json_at("piles") == json_list([pile("lobby", count: 2)])
    expect texts(Peers.sent, "hall").is_empty()
  })
}

test "the next job still waits for a moving job's page if that job is deleted" {
  with_server(() => {
    (ann, bob) = (sign_up("ann"), sign_up("bob"))
    (id, behind) = submit_slow_job(ann, bob, page_count: each(2, 3))
    expect move(ann, id, "hall").text_at("status") == "moving"
    wait(each(0s, 10s))
    expect ann.with_timeout(1s).delete(each("/jobs/{id}", "/me")).status() == 204
    await_status(bob, behind, "done")
    expect texts(Peers.printed) == ["a 1", "a 2", "b 1"] and texts(Peers.sent, "hall").is_empty()
  })
}

test "the wait for a moving job that's deleted counts from the deletion" {
  with_server(() => {
    Peers.answers_202_for["a"] = forever
    ann = sign_up("ann")
    (id, behind) = (submit(ann, "a").text_at("id"), submit(ann, "b").text_at("id"))
    await_status(ann, id, "interrupted")
    expect move(ann, id, "hall").text_at("status") == "moving"
    wait(100s)
    expect ann.delete("/jobs/{id}").status() == 204
    wait(119s)
    expect status_of(ann, behind) == "queued"
    wait(3s)
    expect status_of(ann, behind) == "done"
  })
}

test "the printer's own answer to the page ends the wait, and a refusal doesn't stop the move" {
  with_server(() => {
    is_refused = each(false, true)
    if is_refused { Peers.refused = "a 1" }
    set_peer("lobby", :slow(5s))
    ann = sign_up("ann")
    id = submit(ann, document("a", 2)).text_at("id")
    wait(6s)
    since = scenarios.checkpoint()
    expect move(ann, id, "hall").text_at("status") == "moving"
    set_peer("hall", :slow(1s))
    expect becomes_true(10s, () => ann.get("/jobs/{id}").text_at("printer") == "hall")
    Peers.refused = none

    await_status(ann, id, "done")
    expect texts(Peers.sent) == ["a 1"]
    expect texts(Peers.sent, "hall") == if is_refused { ["a 1", "a 2"] } else { ["a 2"] }
    expect since.outgoing_calls("GET").size == texts(Peers.sent, "hall").size
    expect ann.get("/jobs/{id}").json_at("unsure") == "[]"
  })
}

test "a page isn't sent if its job is moved while the printer is asked about it" {
  with_server(() => {
    set_peer("lobby", :slow(5s))
    ann = sign_up("ann")
    id = submit(ann, "a").text_at("id")
    wait(1s)
    expect move(ann, id, "hall").text_at("status") == "moving"
    await_status(ann, id, "done")
    expect Peers.sent.size == 1 and texts(Peers.sent, "hall") == ["a"]
  })
}

test "a held job that's moving can't be released, and its page can still be acknowledged" {
  with_server(() => {
    Peers.scripts["a 1"] = List.filled(3, :prints_and_drops)
    ann = sign_up("ann")
    id = submit(ann, document("a", 2), printer: "annex").text_at("id")
    await_status(ann, id, "held")
    set_peer("annex", :status(503))
    expect move(ann, id, "hall").text_at("status") == "moving"
    wait(5s)
    expect error_of(release(ann, id)) == "409 not_held"

    Peers.forgetful = []
    set_peer("annex", :ok)
    await_status(ann, id, "done")
    expect texts(Peers.sent, "annex").size == 3 and texts(Peers.sent, "hall") == ["a 2"]
  })
}

test "changing lines gives a page three more doubtful sends" {
  with_server(() => {
    Peers.forgetful = all_printers
    Peers.scripts["a"] = List.filled(100, :drops)
    ann = sign_up("ann")
    id = submit(ann, "a").text_at("id")
    sends = each(1, 2, 3)
    expect becomes_true(10s, () => Peers.sent.size == sends)
    expect move(ann, id, "hall").text_at("status") == "moving"
    wait(1m)
    expect status_of(ann, id) == "held"
    expect texts(Peers.sent).size == sends and texts(Peers.sent, "hall").size == 3
  })
}

type Meanwhile = nothing | restart | questions_stall | date_set_back

test "a job whose printer is off moves after two minutes, and its page is listed as unsure" {
  with_server(() => {
    ann = sign_up("ann")
    Peers.scripts["a 2"] = [:is_busy]
    id = submit(ann, document("a", 3)).text_at("id")
    await_status(ann, id, "interrupted")
    set_peer("lobby", :down)
    wait(1m)
    expect move(ann, id, "hall").text_at("status") == "moving"
    deadline = scenarios.now() + 120_000

    wait(1m)
    meanwhile = each(Meanwhile.all)
    match meanwhile {
      :nothing => {}
      :restart => restart(each(Stop.all))
      :questions_stall => set_peer("lobby", :stall)
      :date_set_back => move_clock(-1h)
    }

    wait(Duration.from_ms(deadline - scenarios.now()) - 100ms)
    expect texts(Peers.sent, "hall").is_empty() and status_of(ann, id) == "moving"
    wait(1s)
    expect texts(Peers.sent, "hall") == ["a 2"]

    await_status(ann, id, "done")
    job = ann.get("/jobs/{id}")
    expect texts(Peers.printed, "hall") == ["a 2", "a 3"] and job.int_at("confirmed") == 3
    expect job.json_at("piles")
      == json_list([pile("lobby", count: 1), pile("hall", count: 2, page: 2)])
    expect job.json_at("unsure") == `[{"printer":"lobby","page":2,"copy":1}]`
  })
}

test "a held job leaves a printer that keeps no record at once, with its page listed as unsure" {
  with_server(() => {
    Peers.scripts["a 2"] = List.filled(3, :prints_and_answers(204))
    (ann, bob) = (sign_up("ann"), sign_up("bob"))
    id = submit(ann, document("a", 3), printer: "annex").text_at("id")
    expect submit(bob, "b 1", printer: "annex").status() == 201
    await_status(ann, id, "held")
    wait(1m)

    expect move(ann, id, "lobby").text_at("status") == "moving"
    wait(3s)
    expect texts(Peers.sent) == ["a 2", "a 3"]
    wait(55s)  // The next job still waits for two minutes from the last doubtful send.
    expect texts(Peers.sent, "annex") == ["a 1", "a 2", "a 2", "a 2"]
    wait(3s)
    expect texts(Peers.sent, "annex") == ["a 1", "a 2", "a 2", "a 2", "b 1"]
    expect ann.get("/jobs/{id}").json_at("unsure") == `[{"printer":"annex","page":2,"copy":1}]`
  })
}

test "unsure pages stay listed, oldest first, even once their printer has acknowledged them" {
  with_server(() => {
    ann = sign_up("ann")
    id = submit(ann, document("a", 5), "2,5", copies: "2").text_at("id")
    wait(2500ms)
    Peers.answers_202_for["a 5"] = 3m
    await_status(ann, id, "interrupted")
    set_peer("hall", :status(501))
    expect move(ann, id, "hall").status() == 200
    wait(4m)
    expect move(ann, id, "lobby").text_at("status") == "moving"
    await_status(ann, id, "done")

    job = ann.get("/jobs/{id}")
    expect texts(Peers.sent) == ["a 2", "a 5", "a 2", "a 5"]
    expect job.json_at("piles") == json_list([
      pile("lobby", count: 3, page: 2),
      pile("lobby", count: 1, page: 5, copy_number: 2),
    ])
    expect job.json_at("unsure")
      == `[{"printer":"lobby","page":5,"copy":2},{"printer":"hall","page":5,"copy":2}]`
  })
}

test "a job leaves a printer that's no longer listed, even if its wait ran out during a stop" {
  with_server(() => {
    ann = sign_up("ann")
    id = submit(ann, document("a", 2)).text_at("id")
    wait(500ms)
    kill()
    start_with_only("hall")
    await_status(ann, id, "interrupted")
    expect ann.get("/printers/lobby").status() == 404
    expect move(ann, id, "hall").text_at("status") == "moving"

    kill()
    wait(1h)
    start_with_only("hall")
    expect becomes_true(15s, () => status_of(ann, id) == "done")
    expect ann.get("/jobs/{id}").json_at("unsure") == `[{"printer":"lobby","page":1,"copy":1}]`
  })
}

test "a moving job joins its new line even if that printer is unlisted meanwhile" {
  with_server(() => {
    (ann, bob) = (sign_up("ann"), sign_up("bob"))
    (id, behind) = submit_slow_job(ann, bob, page_count: 3)
    expect move(ann, id, "hall").text_at("status") == "moving"
    kill()
    start_with_only("lobby")
    expect status_of(ann, id) == "moving"
    await_status(bob, behind, "done")
    expect texts(Peers.printed) == ["a 1", "a 2", "b 1"]

    job = ann.get("/jobs/{id}")
    expect job.text_at("status") == "interrupted" and job.text_at("printer") == "hall"
    expect job.json_at("moving_to") == "null" and job.int_at("confirmed") == 2

    kill()
    start(["PRINTERS=printers.json"])
    await_status(ann, id, "done")
    expect texts(Peers.sent, "hall") == ["a 3"] and texts(Peers.printed, "hall") == ["a 3"]
    expect ann.get("/jobs/{id}").json_at("unsure") == "[]"
  })
}

type Pause = Int where 0 <= it <= 20
type Tray = lobby | hall
data Step { pause: Pause, is_bobs: Bool, printer: Tray, restarts: Bool }

// The printers are slow enough to be caught in a call, and a late page may outlast a move's wait.
test "however jobs are moved, their reports match the paper, and no confirmed page is sent again" (
  page_mishaps: [PageMishap; 4],
  steps: [Step; 6],
) {
  set_time_limit(5m)
  with_server(() => {
    mishaps.arrange(["a 1", "a 3", "b 2", "b 3"], page_mishaps, latest: 200s)
    for printer in Tray.all { set_peer(printer.name, :slow(2s), optional: true) }
    (desks, titles) = ([sign_up("ann"), sign_up("bob")], ["a", "b"])
    ids = List.filled_by(2, i => submit(desks[i], document(titles[i], 4)).text_at("id"))

    // Each page that was confirmed, and how many sends there had been by then.
    var confirmed = List<(Text, Size)>()
    for step in steps {
      wait(1s * step.pause + 300ms)
      who = if step.is_bobs { 1 } else { 0 }
      reply = move(desks[who], ids[who], step.printer.name)
      expect reply.status() == 200
        or error_of(reply) is "409 done" | "409 moving" | "409 same_printer"
      for page in 1..=desks[who].get("/jobs/{ids[who]}").int_at("confirmed") {
        confirmed.push(("{ids[who]}-1-{page}", Peers.sent.size))
      }

      if step.restarts {
        power_loss()
        start([])
      }
    }

    wait(30m)
    reports = List.filled_by(2, i => desks[i].get("/jobs/{ids[i]}"))
    for report in reports {
      expect report.text_at("status") == "done"
      paper.check(report, List.filled_by(4, i => (1, i + 1)))
    }

    for (id, since) in confirmed { expect not Peers.sent[since..].any(page => page.id == id) }

    // Unless a wait ran out, no sheet is spare, and nothing lands in the middle of a pile.
    if reports.all(report => report.json_at("unsure") == "[]") {
      expect Peers.printed.size == 8
      for who, report in reports {
        for i in 0..report.int_at("piles.size") {
          tray = texts(Peers.printed, report.text_at("piles.{i}.printer"))
          first = report.int_at("piles.{i}.first.page")
          sheets =
            List.filled_by(report.int_at("piles.{i}.count"), n => "{titles[who]} {first + n}")
          expect tray.join(",").contains(sheets.join(","))
        }
      }
    }
  })
}
