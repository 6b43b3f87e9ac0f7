// Each of these runs many times, with a different fault inside `simulate`: a crash, a power loss,
// a full disk or a failed sync at each write, and a lost, late or failed call to the printer.
import server/scenarios { Peers, TestClient, wait }
import ./paper
import ./print_room {
  FakePrinters, all_printers, await_status, document, move, never_acknowledges, release, set_copies,
  sign_up, status_of, submit, texts, with_server,
}

with scenarios, Peers = FakePrinters { page_time: 100ms }

const expanded: List<Text> = ["p 1", "p 3", "p 1", "p 3"]

fn submit_job(desk: TestClient) -> scenarios.Reply {
  submit(desk.with_header("idempotency-key", "k"), document("p", 3), "3,1", copies: "2")
}

// Submits the job, and gives it time to print.
fn print_job(desk: TestClient) -> scenarios.Reply {
  reply = submit_job(desk)
  wait(1s)
  reply
}

// A desk that got no reply can't tell if its job was saved, so it sends it again.
fn finish_job(desk: TestClient, first_reply: scenarios.Reply) {
  id = submit_job(desk).text_at("id")
  if first_reply.end is :status(201) { expect first_reply.text_at("id") == id }

  await_status(desk, id, "done")
  wait(40s)  // A call that was held up has arrived by now.
  expect desk.get("/jobs/{id}").int_at("confirmed") == expanded.size
}

test "whatever fails, an accepted job is kept, and each page is printed once and in order" {
  set_time_limit(5m)
  with_server(() => {
    ann = sign_up("ann")
    finish_job(ann, simulate(() => print_job(ann)))
    expect texts(Peers.printed) == expanded
  })
}

test "whatever fails as a printer goes from one job to the next, the two aren't mixed" {
  set_time_limit(5m)
  with_server(() => {
    (ann, bob) = (sign_up("ann"), sign_up("bob"))
    expect submit(ann, document("a", 2)).status() == 201
    second = submit(bob, document("b", 2)).text_at("id")
    simulate(() => wait(1s))
    await_status(bob, second, "done")
    wait(40s)
    expect texts(Peers.printed) == ["a 1", "a 2", "b 1", "b 2"]
  })
}

// In the tests above, a printer may take up a call 30 s after it was sent. A page that was sent
// once before it was confirmed can then arrive afterward. The tests below are about what is sent,
// and see only what arrives, so their printer takes up a call before the spooler could try again.
fn act_promptly() { scenarios.set_peer_deadline("lobby", 50ms) }

test "a printer that keeps a record is never sent a page that it has printed" {
  set_time_limit(5m)
  with_server(() => {
    ann = sign_up("ann")
    act_promptly()
    finish_job(ann, simulate(() => print_job(ann)))
    expect texts(Peers.sent) == expanded
  })
}

test "a printer that keeps no record only ever gets the latest page again" {
  set_time_limit(5m)
  with_server(() => {
    Peers.forgetful = all_printers
    ann = sign_up("ann")
    act_promptly()
    finish_job(ann, simulate(() => print_job(ann)))

    var pages = copy Peers.sent
    pages.dedup()
    expect texts(pages) == expanded
  })
}

// A fault may leave one send out of the tally, by answering it with a 500, or by stopping the
// spooler before it has saved the result.
test "whatever fails, a page that's never acknowledged is held, and stays first in line" {
  set_time_limit(5m)
  with_server(() => {
    Peers.forgetful = all_printers
    Peers.scripts["a"] = never_acknowledges
    ann = sign_up("ann")
    id = submit(ann, "a").text_at("id")
    behind = submit(ann, "b").text_at("id")
    await_status(ann, id, "held")

    act_promptly()
    simulate(() => {
      _ = release(ann, id)
      wait(4s)
    })

    wait(10m)
    expect status_of(ann, id) == "held" and Peers.sent.all(page => page.text == "a")
    expect Peers.sent.size <= 3 + 3 + 1

    Peers.scripts.clear()
    expect release(ann, id).status() == 200
    await_status(ann, behind, "done")
    expect status_of(ann, id) == "done"
  })
}

test "whatever fails as a job is deleted, its late page doesn't land in the next" {
  set_time_limit(5m)
  with_server(() => {
    Peers.answers_202_for["a 1"] = 20s
    (ann, bob) = (sign_up("ann"), sign_up("bob"))
    first = submit(ann, document("a", 1)).text_at("id")
    second = submit(bob, document("b", 2)).text_at("id")
    await_status(ann, first, "interrupted")
    simulate(() => {
      _ = ann.delete("/jobs/{first}")
      wait(2s)
    })

    expect ann.delete("/jobs/{first}").status() is 204 | 404
    await_status(bob, second, "done")
    expect texts(Peers.printed) == ["a 1", "b 1", "b 2"] and Peers.sent == Peers.printed
  })
}

test "whatever fails during a send to a printer that keeps no record, it isn't in the next job" {
  set_time_limit(5m)
  with_server(() => {
    Peers.forgetful = all_printers
    Peers.next_send_takes["a"] = 20s
    (ann, bob) = (sign_up("ann"), sign_up("bob"))
    expect submit(bob, "ahead").status() == 201
    expect submit(ann, "a").status() == 201
    behind = submit(bob, document("b", 2)).text_at("id")
    since = scenarios.checkpoint()
    simulate(() => wait(1s))
    wait(150s)
    await_status(bob, behind, "done")

    // A printer that takes a page and answers 500 has made no doubtful send, as NOTES.md says.
    if since.was_logged("answered 500") { return }
    expect texts(Peers.printed).last_items(3) == ["a", "b 1", "b 2"] and Peers.pending.is_empty()
  })
}

test "whatever fails as a job is moved, each page is printed once, and its piles say where" {
  set_time_limit(5m)
  with_server(() => {
    Peers.answers_202_for["a 2"] = 2s
    (ann, bob) = (sign_up("ann"), sign_up("bob"))
    id = submit(ann, document("a", 3)).text_at("id")
    behind = submit(bob, "b").text_at("id")
    await_status(ann, id, "interrupted")
    reply = simulate(() => {
      moved = move(ann, id, "hall")
      wait(4s)
      moved
    })

    await_status(ann, id, "done")
    await_status(bob, behind, "done")
    wait(40s)
    report = ann.get("/jobs/{id}")
    paper.check(report, [(1, 1), (1, 2), (1, 3)])
    if reply.end is :status(200) or report.text_at("printer") == "hall" {
      expect texts(Peers.printed) == ["a 1", "a 2", "b"] and texts(Peers.printed, "hall") == ["a 3"]
    } else {
      expect texts(Peers.printed) == ["a 1", "a 2", "a 3", "b"] and Peers.printed.size == 4
    }
  })
}

test "whatever fails as a count is changed, the job prints the old count or the new one" {
  set_time_limit(5m)
  with_server(() => {
    (ann, bob) = (sign_up("ann"), sign_up("bob"))
    id = submit(ann, "a", copies: "3").text_at("id")
    behind = submit(bob, "b").text_at("id")
    reply = simulate(() => {
      changed = set_copies(ann, id, 2)
      wait(150ms)
      changed
    })

    await_status(bob, behind, "done")
    wait(40s)
    copies = ann.get("/jobs/{id}").int_at("copies")
    expect if reply.end is :status(200) { copies == 2 } else { copies is 2 | 3 }
    expect texts(Peers.printed).join(" ") == if copies == 2 { "a a b" } else { "a a a b" }
  })
}
