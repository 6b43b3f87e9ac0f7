// Scenes about changing a job's copy count. Annex keeps no record.
import tasks
import server/scenarios { Peers, Reply, kill, power_loss, start, wait }
import ./print_room {
  FakePrinters, await_status, document, error_of, json_list, line_of, move, never_acknowledges,
  pile, release, set_copies, sign_up, status_of, submit, texts, with_server,
}

with scenarios, Peers = FakePrinters { forgetful: ["annex"] }

// Returns a report's status, as in "printing 1/8" for one that has 1 of 8 pages confirmed.
fn summary(job: Reply) -> Text {
  expect job.status() == 200
  "{job.text_at("status")} {job.int_at("confirmed")}/{job.int_at("total")}"
}

test "a job that's lowered as it prints ends after that many copies" {
  with_server(() => {
    (ann, bob) = (sign_up("ann"), sign_up("bob"))
    id = submit(ann, document("a", 7), "1-3,7", copies: "5").text_at("id")
    behind = submit(bob, "b 1").text_at("id")
    wait(1200ms)
    events = ann.stream("/jobs/{id}/events")
    expect events.next(1s).contains("changed") and texts(Peers.sent) == ["a 1", "a 2"]

    job = set_copies(ann.with_timeout(100ms), id, 2)
    expect summary(job) == "printing 1/8" and job.int_at("copies") == 2
    expect job.text_at("id") == id and job.json_at("next") == `{"page":2,"copy":1}`
    if each(false, true) {
      if each(false, true) { kill() } else { power_loss() }
      start([])
    } else {
      expect events.next(500ms).contains("changed") and line_of(bob, "lobby") == (2, 8, false)
    }

    await_status(bob, behind, "done")
    expect texts(Peers.printed) == ["a 1", "a 2", "a 3", "a 7", "a 1", "a 2", "a 3", "a 7", "b 1"]
    expect summary(ann.get("/jobs/{id}")) == "done 8/8"
    expect ann.get("/jobs/{id}").json_at("piles") == json_list([pile("lobby", count: 8)])
  })
}

test "a job that's raised keeps the printer, even if its last page was on its way" {
  with_server(() => {
    (ann, bob) = (sign_up("ann"), sign_up("bob"))
    id = submit(ann, document("a", 2)).text_at("id")
    behind = submit(bob, "b 1").text_at("id")
    confirmed = each(0, 1)
    wait(1s * confirmed + 500ms)
    expect summary(set_copies(ann, id, 3)) == "printing {confirmed}/6"
    await_status(bob, behind, "done")
    expect texts(Peers.printed) == ["a 1", "a 2", "a 1", "a 2", "a 1", "a 2", "b 1"]
  })
}

test "a queued job keeps its place in line, and a repeated upload is compared with its first count" {
  with_server(() => {
    (ann, bob, cy) = (sign_up("ann"), sign_up("bob"), sign_up("cy"))
    expect submit(bob, "b 1").status() == 201
    keyed = ann.with_header("idempotency-key", "k")
    id = submit(keyed, document("a", 2), copies: "4").text_at("id")
    last = submit(cy, "c 1").text_at("id")
    for (copies, total) in [(10_000, 20_000), (1, 2), (2, 4), (2, 4)] {
      expect summary(set_copies(ann, id, copies)) == "queued 0/{total}"
      expect line_of(cy, "lobby") == (3, total + 2, false)
    }

    if each(false, true) {
      kill()
      start([])
    }

    repeat = submit(keyed, document("a", 2), copies: "4")
    expect repeat.text_at("id") == id and repeat.int_at("copies") == 2
    for copies in ["2", "1", "10000"] {
      expect error_of(submit(keyed, document("a", 2), copies: copies)) == "409 key_reused"
    }

    await_status(cy, last, "done")
    expect texts(Peers.printed) == ["b 1", "a 1", "a 2", "a 1", "a 2", "c 1"]
  })
}

test "a held job stays held until it's released" {
  with_server(() => {
    Peers.scripts["a 2"] = never_acknowledges
    ann = sign_up("ann")
    id = submit(ann, document("a", 3), copies: "3", printer: "annex").text_at("id")
    await_status(ann, id, "held")
    expect summary(set_copies(ann, id, 2)) == "held 1/6"
    wait(5m)
    expect texts(Peers.sent, "annex") == ["a 1", "a 2", "a 2", "a 2"]

    Peers.scripts.clear()
    expect release(ann, id).status() == 200
    await_status(ann, id, "done")
    expect texts(Peers.sent, "annex")[4..] == ["a 2", "a 3", "a 1", "a 2", "a 3"]
  })
}

test "an interrupted job's page keeps its tally of doubtful sends" {
  with_server(() => {
    Peers.scripts["a"] = never_acknowledges
    ann = sign_up("ann")
    id = submit(ann, "a", printer: "annex").text_at("id")
    wait(2s)
    expect Peers.sent.size == 2 and summary(set_copies(ann, id, 2)) == "interrupted 0/2"
    wait(5m)
    expect Peers.sent.size == 3 and status_of(ann, id) == "held"
  })
}

test "a refused job stays out of the line until it's moved" {
  with_server(() => {
    Peers.refused = "a 2"
    ann = sign_up("ann")
    id = submit(ann, document("a", 2), copies: "3").text_at("id")
    await_status(ann, id, "refused")
    for _ in 0..2 { expect summary(set_copies(ann, id, 2)) == "refused 1/4" }
    expect line_of(ann, "lobby") == (0, 0, false)

    Peers.refused = none
    expect move(ann, id, "hall").status() == 200
    await_status(ann, id, "done")
    expect texts(Peers.printed, "hall") == ["a 2", "a 1", "a 2"]
    expect ann.get("/jobs/{id}").json_at("piles")
      == json_list([pile("lobby", count: 1), pile("hall", count: 3, page: 2)])
  })
}

test "a moving job goes on waiting, and takes its new count along" {
  with_server(() => {
    page_count = each(3, 2)  // With 2, the page that it's waiting for was its last.
    Peers.answers_202_for["a 2"] = 30s
    ann = sign_up("ann")
    id = submit(ann, document("a", page_count)).text_at("id")
    await_status(ann, id, "interrupted")
    expect move(ann, id, "hall").status() == 200
    job = set_copies(ann, id, 2)
    expect summary(job) == "moving 1/{page_count * 2}" and job.text_at("moving_to") == "hall"

    Peers.answers_202_for.clear()
    await_status(ann, id, "done")
    expect texts(Peers.printed) == ["a 1", "a 2"]
      and ann.get("/jobs/{id}").json_at("unsure") == "[]"
    expect texts(Peers.printed, "hall")
      == if page_count == 3 { ["a 3", "a 1", "a 2", "a 3"] } else { ["a 1", "a 2"] }
  })
}

test "a change's errors come in order, and leave the job as it was" {
  with_server(() => {
    (ann, bob) = (sign_up("ann"), sign_up("bob"))
    expect submit(bob, document("b", 10)).status() == 201
    id = submit(ann, "a", copies: "2").text_at("id")
    before = ann.get("/jobs/{id}").body
    events = ann.stream("/jobs/{id}/events")
    expect events.next(1s).contains("changed")

    for copies in [3, 0] { expect set_copies(bob, id, copies).status() == 404 }
    for copies in ["0", "-1", "10001", "2.5", `"two"`, `"3"`, "null", "99999999999999999999"] {
      expect ann.post("/jobs/{id}/copies", "\{\"copies\":{copies}}").status() == 400
    }

    for body in [`{}`, "", `{"copies":3,"printer":"hall"}`] {
      expect ann.post("/jobs/{id}/copies", body).status() == 400
    }

    expect set_copies(ann, id, 2).body == before and ann.get("/jobs/{id}").body == before
    expect events.read_for(2s).is_empty()

    await_status(ann, id, "done")
    expect set_copies(ann, id, 0).status() == 400
    for copies in 1..=3 { expect error_of(set_copies(ann, id, copies)) == "409 done" }
    wait(1m)
    expect texts(Peers.sent)[10..] == ["a", "a"]
  })
}

test "a count can't leave out a confirmed page, but may end with the copy that's printing" {
  with_server(() => {
    ann = sign_up("ann")
    id = submit(ann, document("a", 2), copies: "50").text_at("id")
    wait(5500ms)
    for copies in [1, 2] {
      expect error_of(set_copies(ann, id, copies)) == "409 already_printed"
    }

    expect summary(ann.get("/jobs/{id}")) == "printing 5/100"
    expect summary(set_copies(ann, id, 3)) == "printing 5/6"
    wait(1m)
    expect summary(ann.get("/jobs/{id}")) == "done 6/6" and Peers.sent.size == 6
  })
}

test "a count can't leave out a page that may be on its way" {
  with_server(() => {
    status = each("printing", "interrupted", "held", "moving")
    printer = if status == "held" { "annex" } else { "lobby" }
    (ann, bob) = (sign_up("ann"), sign_up("bob"))
    id = submit(ann, document("a", 2), copies: "3", printer: printer).text_at("id")
    behind = submit(bob, "b 1", printer: printer).text_at("id")
    wait(1500ms)
    if status == "held" { Peers.scripts["a 1"] = List.filled(3, :drops) }
    if status is "interrupted" | "moving" { Peers.answers_202_for["a 1"] = 30s }
    wait(if status == "printing" { 1s } else { 10s })
    if status == "moving" { expect move(ann, id, "hall").status() == 200 }

    expect error_of(set_copies(ann, id, 1)) == "409 copy_started"
    expect summary(ann.get("/jobs/{id}")) == "{status} 2/6" and status_of(bob, behind) == "queued"
    expect summary(set_copies(ann, id, 2)) == "{status} 2/4"
    if status == "held" { expect release(ann, id).status() == 200 }
    await_status(bob, behind, "done")
    tray = texts(Peers.printed, printer)
    expect tray[..3] == ["a 1", "a 2", "a 1"]
    expect tray[3..] == if status == "moving" { ["b 1"] } else { ["a 2", "b 1"] }
  })
}

test "a refused job can't be ended by leaving out the page that was refused" {
  with_server(() => {
    ann = sign_up("ann")
    id = submit(ann, document("a", 2), copies: "3").text_at("id")
    wait(1500ms)
    Peers.refused = "a 1"
    await_status(ann, id, "refused")
    expect error_of(set_copies(ann, id, 1)) == "409 refused"
    expect summary(ann.get("/jobs/{id}")) == "refused 2/6"
  })
}

// Only a job that has moved can be queued with a whole copy confirmed.
test "a queued job that's lowered to its confirmed copies is done, and its line goes on" {
  with_server(() => {
    (ann, bob) = (sign_up("ann"), sign_up("bob"))
    Peers.answers_202_for["b 1"] = 1m
    ahead = submit(bob, "b 1", printer: "hall").text_at("id")
    (printer, unsure) = each(("lobby", "[]"), ("annex", `[{"printer":"annex","page":2,"copy":2}]`))
    id = submit(ann, document("a", 3), "2-3", copies: "3", printer: printer).text_at("id")
    wait(1500ms)
    Peers.scripts["a 2"] = List.filled(100, :is_busy)
    await_status(ann, id, "interrupted")
    expect move(ann, id, "hall").status() == 200
    await_status(ann, id, "queued")
    behind = submit(bob, "b 2", printer: "hall").text_at("id")
    if each(false, true) { expect bob.delete("/jobs/{ahead}").status() == 204 }

    job = set_copies(ann, id, 1)
    expect summary(job) == "done 2/2" and job.json_at("next") == "null"
    expect job.json_at("piles") == json_list([pile(printer, count: 2, page: 2)])
    expect job.json_at("unsure") == unsure and error_of(set_copies(ann, id, 3)) == "409 done"
    await_status(bob, behind, "done")
    expect texts(Peers.sent, "hall") == ["b 1", "b 2"] and line_of(bob, "hall") == (0, 0, false)
  })
}

test "a job that's kept waiting by a doubtful send may be lowered to done, and the wait goes on" {
  with_server(() => {
    (ann, bob, cy) = (sign_up("ann"), sign_up("bob"), sign_up("cy"))
    id = submit(ann, document("a", 2), copies: "3").text_at("id")
    wait(1500ms)
    Peers.refused = "a 1"
    await_status(ann, id, "refused")

    Peers.scripts["b 1"] = [:drops]
    dropped_at = scenarios.now()
    await_status(bob, submit(bob, "b 1", printer: "annex").text_at("id"), "done")
    expect move(ann, id, "annex").text_at("status") == "queued"
    behind = submit(cy, "c 1", printer: "annex").text_at("id")

    job = set_copies(ann, id, 1)
    expect summary(job) == "done 2/2" and job.text_at("printer") == "annex"
    expect job.json_at("piles") == json_list([pile("lobby", count: 2)])
    expect line_of(cy, "annex") == (1, 1, true)

    wait(Duration.from_ms(dropped_at - scenarios.now()) + 2m - 100ms)
    expect texts(Peers.sent, "annex") == ["b 1", "b 1"]
    expect scenarios.becomes_true(15s, () => status_of(cy, behind) == "done")
    expect texts(Peers.printed, "annex") == ["b 1", "c 1"]
  })
}

// The changes come just as copy 1 is acknowledged, so each may land before or after that.
test "changes that race each other and the printer leave just the copies that the job reports" {
  with_server(() => {
    (ann, bob) = (sign_up("ann"), sign_up("bob"))
    id = submit(ann, "a", copies: "3").text_at("id")
    behind = submit(bob, "b").text_at("id")
    wait(990ms + 4ms * each(0..6))
    wanted = [1, each(1, 2, 4)]
    statuses = simulate(only: [], () => {
      tasks.map_index(2, i => set_copies(ann, id, wanted[i]).status())
    })

    await_status(bob, behind, "done")
    job = ann.get("/jobs/{id}")
    copies = job.int_at("copies")
    expect statuses.all(status => status is 200 | 409) and summary(job) == "done {copies}/{copies}"
    expect if statuses.has(200) {
      (statuses[0] == 200 and copies == wanted[0]) or (statuses[1] == 200 and copies == wanted[1])
    } else {
      copies == 3
    }

    expect texts(Peers.sent).join("") == "a".repeat(copies) + "b"
  })
}
