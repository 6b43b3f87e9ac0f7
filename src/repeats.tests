// Scenes about a release, a move or a change of count that's repeated under its idempotency key.
// Annex keeps no record.
import server/scenarios { Peers, Reply, TestClient, day, kill, set_peer, start, wait }
import ./print_room {
  FakePrinters, all_printers, await_status, document, error_of, move, never_acknowledges, release,
  set_copies, sign_up, submit, texts, with_server,
}

with scenarios, Peers = FakePrinters { forgetful: ["annex"] }

fn keyed(desk: TestClient, key: Str) -> TestClient { desk.with_header("idempotency-key", key) }

test "a release that's repeated under one idempotency key gives no more sends" {
  with_server(() => {
    Peers.scripts["a"] = never_acknowledges
    ann = sign_up("ann")
    id = submit(ann, "a", printer: "annex").text_at("id")
    for _ in 0..2 {
      wait(1m)
      expect release(keyed(ann, "k"), id).status() == 200
    }

    wait(1m)
    expect Peers.sent.size == 6
  })
}

test "a move that's repeated under one idempotency key isn't made again" {
  with_server(() => {
    Peers.refused = "a"
    ann = sign_up("ann")
    id = submit(ann, "a").text_at("id")
    for _ in 0..2 {
      wait(5s)
      expect move(keyed(ann, "k"), id, "lobby").status() == 200
    }

    wait(5s)
    expect Peers.sent.size == 2
  })
}

test "a change of count that's repeated under one idempotency key isn't made again" {
  with_server(() => {
    ann = sign_up("ann")
    id = submit(ann, document("a", 9)).text_at("id")
    desk = keyed(ann, "k")
    first = set_copies(desk, id, 5)
    expect set_copies(ann, id, 2).status() == 200 and set_copies(desk, id, 5).body == first.body
    expect ann.get("/jobs/{id}").int_at("copies") == 2
  })
}

test "a release or a change of count isn't made again, however late it's repeated" {
  with_server(() => {
    Peers.scripts["a"] = never_acknowledges
    ann = sign_up("ann")
    id = submit(ann, "a", printer: "annex").text_at("id")
    await_status(ann, id, "held")
    expect release(keyed(ann, "r"), id).status() == 200
    expect set_copies(keyed(ann, "c"), id, 50).status() == 200
    expect set_copies(ann, id, 2).status() == 200
    await_status(ann, id, "held")
    kill()
    start([])

    for time in [25h, day * 7] {
      wait(time)
      expect error_of(set_copies(keyed(ann, "c"), id, 7)) == "409 key_reused"
      for repeat in [release(keyed(ann, "r"), id), set_copies(keyed(ann, "c"), id, 50)] {
        expect repeat.status() == 200 and repeat.body == ann.get("/jobs/{id}").body
        expect repeat.text_at("status") == "held" and repeat.int_at("copies") == 2
      }

      wait(1m)
      expect Peers.sent.size == 6
    }

    expect release(keyed(ann, "new"), id).status() == 200
    await_status(ann, id, "held")
    expect Peers.sent.size == 9
  })
}

test "a move isn't made again a day later" {
  with_server(() => {
    Peers.refused = "a"
    ann = sign_up("ann")
    id = submit(ann, "a").text_at("id")
    await_status(ann, id, "refused")
    expect move(keyed(ann, "m"), id, "hall").status() == 200
    await_status(ann, id, "refused")
    expect move(ann, id, "annex").status() == 200

    wait(25h)
    expect move(keyed(ann, "m"), id, "hall").status() == 200
    wait(1m)
    job = ann.get("/jobs/{id}")
    expect job.text_at("status") == "refused" and job.text_at("printer") == "annex"
    expect texts(Peers.sent, "hall") == ["a"]
  })
}

test "a request with other spacing or another query isn't a repeat, on the day or after it" {
  with_server(() => {
    set_peer("lobby", :status(503))
    ann = sign_up("ann")
    id = submit(ann, "a").text_at("id")
    (desk, path) = (keyed(ann, "c"), "/jobs/{id}/copies")
    expect desk.post(path, `{"copies":5}`).status() == 200
    expect set_copies(ann, id, 2).status() == 200
    for time in [0s, 25h] {
      wait(time)
      expect error_of(desk.post(path, `{"copies": 5}`)) == "409 key_reused"
      expect error_of(desk.post("{path}?a=1", `{"copies":5}`)) == "409 key_reused"
      expect ann.get("/jobs/{id}").int_at("copies") == 2
    }
  })
}

type Few = Int where 1 <= it <= 3
type Tray = lobby | annex
type Ask = release | move(Tray) | copies(Few) | delete
data Step { ask: Ask, key: Few?, is_next_day: Bool, restarts: Bool }

fn send(desk: TestClient, id: Str, ask: Ask) -> Reply {
  match ask {
    :release => release(desk, id)
    :move(printer) => move(desk, id, printer.name)
    :copies(count) => set_copies(desk, id, count)
    :delete => desk.delete("/jobs/{id}")
  }
}

// No printer keeps a record or acknowledges the page, so the job is held again after each request.
test "whatever a desk has asked of its job, and whenever, a key that has worked changes nothing" (
  steps: [Step; 6],
) {
  set_time_limit(5m)
  with_server(() => {
    Peers.forgetful = all_printers
    Peers.scripts["a"] = List.filled(100, :drops)
    ann = sign_up("ann")
    id = submit(ann, "a").text_at("id")
    wait(10s)

    // Each key that has worked, with its request and its reply.
    var used = Map<Few, (Ask, Text)>()
    for step in steps[..] + steps {
      if step.is_next_day { wait(25h, jumps: 3) }
      if step.restarts {
        kill()
        start([])
      }

      desk = if step.key is some(key) { keyed(ann, "key{key}") } else { ann }
      (before, sends) = (ann.get("/jobs/{id}").body, Peers.sent.size)
      if step.key is some(key) and used.get(key) is some((first_ask, first_reply)) {
        reply = send(desk, id, step.ask)
        expect if step.ask == first_ask {
          reply.status() == 200 and (reply.body == first_reply or reply.body == before)
        } else {
          error_of(reply) == "409 key_reused"
        }

        wait(10s)
        expect ann.get("/jobs/{id}").body == before and Peers.sent.size == sends
      } else if step.ask is not :delete {
        reply = send(desk, id, step.ask)
        expect reply.status() == 200 or (step.ask is :move(_) and reply.contains("same_printer"))
        if reply.status() == 200 and step.key is some(key) { used[key] = (step.ask, reply.body) }
        wait(3m)
      }
    }
  })
}

test "a job keeps the keys of its latest 20 requests that worked, and a late repeat shows it as it is" {
  with_server(() => {
    set_peer("lobby", :down)
    ann = sign_up("ann")
    id = submit(ann, "a").text_at("id")
    long = "k".repeat(1000)
    for copies in 1..=21 {
      expect set_copies(keyed(ann, "{long}{copies}"), id, copies).status() == 200
      expect error_of(release(keyed(ann, "failed"), id)) == "409 not_held"
      expect set_copies(keyed(ann, ""), id, 100 + copies).int_at("copies") == 100 + copies
    }

    wait(25h)
    for now in [200, 300] {
      expect set_copies(ann, id, now).status() == 200
      for copies in 2..=21 {
        expect set_copies(keyed(ann, "{long}{copies}"), id, copies).int_at("copies") == now
      }
    }

    expect error_of(keyed(ann, "{long}2").post("/jobs/{id}/copies", "")) == "409 key_reused"
    expect set_copies(keyed(ann, "{long}1"), id, 1).int_at("copies") == 1
  })
}

test "after a day, a key may be used for another job, and the first job still knows it" {
  with_server(() => {
    set_peer("lobby", :down)
    (ann, bob) = (sign_up("ann"), sign_up("bob"))
    (first, second) = (submit(ann, "a").text_at("id"), submit(ann, "b").text_at("id"))
    desk = keyed(ann, "k")
    expect set_copies(desk, first, 50).status() == 200 and set_copies(ann, first, 2).status() == 200
    expect error_of(set_copies(desk, second, 50)) == "409 key_reused"

    wait(25h)
    expect set_copies(keyed(bob, "k"), first, each(50, 7)).status() == 404
    expect set_copies(desk, second, 50).int_at("copies") == 50
    expect set_copies(desk, first, 50).int_at("copies") == 2
    expect error_of(set_copies(desk, first, 7)) == "409 key_reused"
    expect ann.delete("/jobs/{first}").status() == 204
    wait(25h)
    expect set_copies(desk, first, 50).status() == 404
  })
}
