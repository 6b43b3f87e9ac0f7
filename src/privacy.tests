// Each scene is played twice, and outsiders have to get the same replies from every route in both.
import tasks
import server/scenarios { Peers, anonymous, set_peer }
import server/two_worlds
import ./print_room {
  FakePrinters, all_printers, await_status, document, move, release, set_copies, sign_up, submit,
  texts, with_server,
}

with scenarios, Peers = FakePrinters {}

// Ann's job is left to finish, since a desk is told when its own has to wait behind another.
test "a desk can't tell that another has a job" {
  set_time_limit(5m)
  two_worlds.run(with_server, worlds => {
    (ann, bob) = (sign_up("ann"), sign_up("bob"))
    own = submit(bob, "memo").text_at("id")
    await_status(bob, own, "done")
    _ = worlds.secretly(owner: ann, outsiders: [bob, anonymous()], () => {
      reply = submit(ann.with_header("idempotency-key", "k"), "payslips")
      await_status(ann, reply.text_at("id"), "done")
      reply
    })

    expect submit(bob.with_header("idempotency-key", "k"), "minutes").status() == 201
    expect release(bob, own).status() == 409 and move(bob, own, "hall").status() == 409
    expect set_copies(bob, own, 2).status() == 409
    worlds.also_get(["/jobs?limit=1"])
  })
}

// Both jobs have 18 pages in all, since a desk sees the line's totals.
test "a desk that waits behind another's job can't tell what it is" {
  set_time_limit(5m)
  two_worlds.run(with_server, worlds => {
    (ann, bob) = (sign_up("ann"), sign_up("bob"))
    set_peer("lobby", :down)
    _ = worlds.secretly_either(
      owner: ann,
      outsiders: [bob, anonymous()],
      () => submit(ann.with_header("idempotency-key", "k"), "payslips", copies: "18"),
      () => submit(ann, document("notice", 9), "2-7", copies: "3"),
    )

    behind = submit(bob.with_header("idempotency-key", "k"), "payslips")
    expect behind.text_at("status") == "queued"
    expect release(bob, behind.text_at("id")).status() == 409
    expect set_copies(bob, behind.text_at("id"), 2).status() == 200
    expect move(bob, behind.text_at("id"), "hall").status() == 200
  })
}

// access.tests can't judge events, which carry no data, and never repeats a key. So the scenes
// below do that.
test "another desk's events are refused just as those of a job that doesn't exist" {
  with_server(() => {
    (ann, bob) = (sign_up("ann"), sign_up("bob"))
    id = submit(ann, document("a", 60)).text_at("id")
    (real, made_up) = (bob.get("/jobs/{id}/events"), bob.get("/jobs/{"0".repeat(32)}/events"))
    expect real.status() == 404 and made_up.status() == 404 and real.body == made_up.body
    expect anonymous().get("/jobs/{id}/events").status() == 401
  })
}

test "another desk's held job is refused any change just as one that doesn't exist" {
  with_server(() => {
    Peers.forgetful = all_printers
    Peers.scripts["a"] = List.filled(3, :drops)
    (ann, bob) = (sign_up("ann"), sign_up("bob"))
    id = submit(ann, "a").text_at("id")
    await_status(ann, id, "held")
    for (real, made_up) in [
      (release(bob, id), release(bob, "0".repeat(32))),
      (move(bob, id, "hall"), move(bob, "0".repeat(32), "hall")),
      (set_copies(bob, id, 2), set_copies(bob, "0".repeat(32), 2)),
    ] {
      expect real.status() == 404 and made_up.status() == 404 and real.body == made_up.body
    }

    expect release(anonymous(), id).status() == 401
      and move(anonymous(), id, "hall").status() == 401
      and set_copies(anonymous(), id, 2).status() == 401
  })
}

test "a desk gets no event when other desks' jobs come, print or go" {
  with_server(() => {
    (ann, bob) = (sign_up("ann"), sign_up("bob"))
    ahead = submit(ann, document("a", 60)).text_at("id")
    events = bob.stream("/jobs/{submit(bob, "memo").text_at("id")}/events")
    expect events.next(1s).contains("changed")

    behind = submit(ann, "behind").text_at("id")
    await_status(ann, submit(ann, "elsewhere", printer: "annex").text_at("id"), "done")
    expect ann.delete("/jobs/{behind}").status() == 204
    set_peer("lobby", :down)
    await_status(ann, ahead, "interrupted")
    expect events.read_for(10s).is_empty()

    expect ann.delete("/jobs/{ahead}").status() == 204
    expect events.read_for(10s).is_empty()  // It's still queued, behind the deleted job's page.
    set_peer("lobby", :ok)
    expect events.next(2s).contains("changed")
  })
}

test "a stream ends soon after its desk logs out" {
  with_server(() => {
    ann = sign_up("ann")
    id = submit(ann, "memo").text_at("id")
    await_status(ann, id, "done")
    events = ann.stream("/jobs/{id}/events")
    expect events.next(1s).contains("changed")
    expect ann.post("/logout", "").status() == 204
    _ = events.wait_for_close(1m)
  })
}

test "desks that use one idempotency key at the same time each get a job of their own" {
  with_server(() => {
    desks = [sign_up("ann"), sign_up("bob")].map(desk => desk.with_header("idempotency-key", "k"))
    contents: List<Text> = ["memo", each("memo", "payslips")]
    ids = simulate(only: [], () => {
      tasks.map_index(4, i => submit(desks[i % 2], contents[i % 2]).text_at("id"))
    })

    expect ids[0] == ids[2] and ids[1] == ids[3] and ids[0] != ids[1]
    for i, desk in desks { await_status(desk, ids[i], "done") }
    expect texts(Peers.sent).sorted() == contents

    // Deleting a job frees its own desk's key, and nobody else's.
    expect desks[0].delete("/jobs/{ids[0]}").status() == 204
    expect not ids.has(submit(desks[0], "another").text_at("id"))
    expect submit(desks[1], contents[1]).text_at("id") == ids[1]
  })
}

test "another desk's cursor lists none of its jobs" {
  with_server(() => {
    (ann, bob) = (sign_up("ann"), sign_up("bob"))
    for desk in [ann, bob, ann, bob] { expect submit(desk, "memo").status() == 201 }
    for (owner, other) in [(ann, bob), (bob, ann)] {
      jobs = owner.get("/jobs")
      listed = other.get("/jobs?from={owner.get("/jobs?limit=1").text_at("next")}")
      expect listed.status() == 200
      for i in 0..2 { expect not listed.contains(jobs.text_at("jobs.{i}.id")) }
    }
  })
}
