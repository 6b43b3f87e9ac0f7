// Scenes about moving a job that's queued or refused, which changes lines at once. Those about one
// that has started are in move_waits.tests.
import tasks
import server/scenarios { Peers, becomes_true, kill, start, wait }
import ./print_room {
  FakePrinters, await_status, document, error_of, json_list, line_of, move, pile, sign_up,
  status_of, submit, texts, with_server,
}

with scenarios, Peers = FakePrinters {}

test "a queued job joins the back of its new line, however old it is" {
  with_server(() => {
    (ann, bob, cy) = (sign_up("ann"), sign_up("bob"), sign_up("cy"))
    expect submit(cy, document("long", 60)).status() == 201
    id = submit(ann, document("a", 2)).text_at("id")
    expect submit(bob, document("b", 4), printer: "hall").status() == 201
    wait(1500ms)

    job = move(ann, id, "hall")
    expect job.status() == 200 and job.text_at("id") == id
    expect job.text_at("status") == "queued" and job.text_at("printer") == "hall"
    expect job.json_at("moving_to") == "null" and job.json_at("piles") == "[]"
    if each(false, true) {
      kill()
      start([])
    }

    await_status(cy, submit(cy, "c 1", printer: "hall").text_at("id"), "done")
    expect texts(Peers.printed, "hall") == ["b 1", "b 2", "b 3", "b 4", "a 1", "a 2", "c 1"]
    wait(2m)
    expect texts(Peers.sent).all(text => text.starts_with("long"))
  })
}

test "a job that's queued behind a deleted job's page moves at once, and wakes an idle printer" {
  with_server(() => {
    Peers.answers_202_for["a"] = forever
    ann = sign_up("ann")
    (first, id) = (submit(ann, "a").text_at("id"), submit(ann, "b").text_at("id"))
    await_status(ann, first, "interrupted")
    expect ann.delete("/jobs/{first}").status() == 204

    expect move(ann, id, "hall").text_at("status") == "printing"
    expect line_of(ann, "lobby") == (0, 0, true) and line_of(ann, "hall") == (1, 1, false)
    expect becomes_true(2s, () => status_of(ann, id) == "done")
  })
}

test "a job that has never moved has one pile, which grows as it prints" {
  with_server(() => {
    ann = sign_up("ann")
    id = submit(ann, document("a", 7), "3,7", copies: "2").text_at("id")
    wait(500ms)
    for count in 1..=4 {
      wait(1s)
      expect ann.get("/jobs/{id}").json_at("piles") == json_list([pile("lobby", count, page: 3)])
    }
  })
}

test "a refused job may try its own printer again, from the back of the line" {
  with_server(() => {
    Peers.refused = "a 2"
    (ann, bob) = (sign_up("ann"), sign_up("bob"))
    id = submit(ann, document("a", 3)).text_at("id")
    expect submit(bob, document("b", 4)).status() == 201
    await_status(ann, id, "refused")

    Peers.refused = none
    expect move(ann, id, "lobby").text_at("status") == "queued"
    await_status(ann, id, "done")
    expect texts(Peers.printed) == ["a 1", "b 1", "b 2", "b 3", "b 4", "a 2", "a 3"]
    expect ann.get("/jobs/{id}").json_at("piles")
      == json_list([pile("lobby", count: 1), pile("lobby", count: 2, page: 2)])
    expect ann.get("/jobs/{id}").json_at("unsure") == "[]"
  })
}

test "a move's errors come in order, and don't count toward a job's twenty moves" {
  with_server(() => {
    (ann, bob) = (sign_up("ann"), sign_up("bob"))
    for printer in ["lobby", "hall"] {
      expect submit(bob, document("long", 30), printer: printer).status() == 201
    }

    id = submit(ann, document("a", 2)).text_at("id")
    for printer in ["hall", "attic"] { expect move(bob, id, printer).status() == 404 }
    expect bob.post("/jobs/{id}/move", `{}`).status() == 404
    expect ann.post("/jobs/{id}/move", `{}`).status() == 400
    for _ in 0..10 {
      expect error_of(move(ann, id, "attic")) == "400 unknown_printer"
      expect error_of(move(ann, id, "lobby")) == "409 same_printer"
      for printer in ["hall", "lobby"] { expect move(ann, id, printer).status() == 200 }
    }

    expect error_of(move(ann, id, "hall")) == "409 too_many_moves"
    expect error_of(move(ann, id, "lobby")) == "409 same_printer"
    job = ann.get("/jobs/{id}")
    expect job.text_at("status") == "queued" and job.text_at("printer") == "lobby"

    await_status(ann, id, "done")
    expect texts(Peers.printed)[29..] == ["long 30", "a 1", "a 2"]
    expect ann.get("/jobs/{id}").json_at("piles") == json_list([pile("lobby", count: 2)])
    expect error_of(move(ann, id, "attic")) == "400 unknown_printer"
    for printer in ["hall", "lobby"] { expect error_of(move(ann, id, printer)) == "409 done" }
  })
}

test "a repeated upload is compared with the printer that it first named" {
  with_server(() => {
    ann = sign_up("ann")
    expect submit(ann, document("long", 60)).status() == 201
    keyed = ann.with_header("idempotency-key", "k")
    id = submit(keyed, "a").text_at("id")
    expect move(ann, id, "hall").status() == 200

    repeat = submit(keyed, "a")
    expect repeat.text_at("id") == id and repeat.text_at("printer") == "hall"
    expect error_of(submit(keyed, "a", printer: "hall")) == "409 key_reused"
  })
}

test "jobs that are moved and submitted at the same time are each printed whole, and once" {
  with_server(() => {
    desks = [sign_up("ann"), sign_up("bob")]
    expect submit(desks[0], document("long", 60)).status() == 201
    ids = List.filled_by(2, i => submit(desks[i], document("job{i}", 2)).text_at("id"))
    statuses = simulate(only: [], () => tasks.map_index(5, i => {
      if i == 4 {
        return submit(desks[0], document("job2", 2), printer: "hall").status()
      }

      move(desks[i % 2], ids[i % 2], "hall").status()
    }))

    expect statuses.sorted() == [200, 200, 201, 409, 409]
    wait(10s)
    expect texts(Peers.sent, "hall").chunks(2).map(pile => pile.join(", ")).sorted()
      == ["job0 1, job0 2", "job1 1, job1 2", "job2 1, job2 2"]
  })
}
