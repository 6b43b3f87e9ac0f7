// Scenes about a release, a move or a change of count that's repeated under its idempotency key.
// Annex keeps no record.
import server/scenarios { Peers, Reply, TestClient, day, kill, start, wait }
import ./print_room {
  FakePrinters, await_status, error_of, move, release, set_copies, sign_up, submit, texts,
  with_server,
}

with scenarios, Peers = FakePrinters { forgetful: "annex" }

fn keyed(desk: TestClient, key: Str) -> TestClient { desk.with_header("idempotency-key", key) }

test "a release or a change of count isn't made again, however late it's repeated" {
  with_server(() => {
    Peers.scripts["a"] = List.filled(100, :prints_and_answers(204))
    ann = sign_up("ann")
    id = submit(ann, "a", printer: "annex").text_at("id")
    await_status(ann, id, "held")
    expect release(keyed(ann, "r"), id).status() == 200
    expect set_copies(keyed(ann, "c"), id, 50).status() == 200
    expect set_copies(ann, id, 2).status() == 200
    await_status(ann, id, "held")
    kill()
    start([])

    for time in [25h, day * 7] {
      wait(time)
      expect error_of(set_copies(keyed(ann, "c"), id, 7)) == "409 key_reused"
      for repeat in [release(keyed(ann, "r"), id), set_copies(keyed(ann, "c"), id, 50)] {
        expect repeat.status() == 200 and repeat.body == ann.get("/jobs/{id}").body
        expect repeat.text_at("status") == "held" and repeat.int_at("copies") == 2
      }

      wait(1m)
      expect Peers.sent.size == 6
    }

    expect release(keyed(ann, "new"), id).status() == 200
    await_status(ann, id, "held")
    expect Peers.sent.size == 9
  })
}

test "a move isn't made again a day later" {
  with_server(() => {
    Peers.refused = "a"
    ann = sign_up("ann")
    id = submit(ann, "a").text_at("id")
    await_status(ann, id, "refused")
    expect move(keyed(ann, "m"), id, "hall").status() == 200
    await_status(ann, id, "refused")
    expect move(ann, id, "annex").status() == 200

    wait(25h)
    expect move(keyed(ann, "m"), id, "hall").status() == 200
    wait(1m)
    job = ann.get("/jobs/{id}")
    expect job.text_at("status") == "refused" and job.text_at("printer") == "annex"
    expect texts(Peers.sent, "hall") == ["a"]
  })
}

type Few = Int where 1 <= it <= 3
type Tray = lobby | annex
type Ask = release | move(Tray) | copies(Few) | delete
data Step { ask: Ask, key: Few?, is_next_day: Bool, restarts: Bool }

fn send(desk: TestClient, id: Str, ask: Ask) -> Reply {
  match ask {
    :release => release(desk, id)
    :move(printer) => move(desk, id, printer.name)
    :copies(count) => set_copies(desk, id, count)
    :delete => desk.delete("/jobs/{id}")
  }
}

// No printer keeps a record or acknowledges the page, so the job is held again after each request.
test "whatever a desk has asked of its job, and whenever, a key that has worked changes nothing" (
  steps: [Step; 6],
) {
  set_time_limit(5m)
  with_server(() => {
    Peers.remembers = false
    Peers.scripts["a"] = List.filled(100, :drops)
    ann = sign_up("ann")
    id = submit(ann, "a").text_at("id")
    wait(10s)

    // Each key that has worked, with its request and its reply.
    var used = Map<Few, (Ask, Text)>()
    for step in steps[..] + steps {
      if step.is_next_day { wait(25h, jumps: 3) }
      if step.restarts {
        kill()
        start([])
      }

      desk = if step.key is some(key) { keyed(ann, "key{key}") } else { ann }
      (before, sends) = (ann.get("/jobs/{id}").body, Peers.sent.size)
      if step.key is some(key) and used.get(key) is some((first_ask, first_reply)) {
        reply = send(desk, id, step.ask)
        expect if step.ask == first_ask {
          reply.status() == 200 and (reply.body == first_reply or reply.body == before)
        } else {
          error_of(reply) == "409 key_reused"
        }

        wait(10s)
        expect ann.get("/jobs/{id}").body == before and Peers.sent.size == sends
      } else if step.ask is not :delete {
        reply = send(desk, id, step.ask)
        expect reply.status() == 200 or (step.ask is :move(_) and reply.contains("same_printer"))
        if reply.status() == 200 and step.key is some(key) { used[key] = (step.ask, reply.body) }
        wait(3m)
      }
    }
  })
}
