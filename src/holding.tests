// Scenes about doubtful sends, and the jobs that they hold. Annex keeps no record, and lobby does.
import tasks
import server/scenarios {
  Peers, becomes_true, kill, power_loss, set_disk_fault, set_peer, start, wait,
}
import ./print_room {
  FakePrinters, Handling, await_status, document, error_of, never_acknowledges, release, sign_up,
  status_of, submit, texts, with_server,
}

with scenarios, Peers = FakePrinters { forgetful: ["annex"] }

test "a page that's never acknowledged is sent three times, and then its job is held" {
  with_server(() => {
    Peers.scripts["a 2"] = never_acknowledges
    (ann, bob) = (sign_up("ann"), sign_up("bob"))
    first = submit(ann, document("a", 3), printer: "annex").text_at("id")
    second = submit(bob, "b", printer: "annex").text_at("id")
    for _ in 0..2 {
      wait(90s)
      expect texts(Peers.sent, "annex") == ["a 1", "a 2", "a 2", "a 2"]
      job = ann.get("/jobs/{first}")
      expect job.text_at("status") == "held" and job.int_at("confirmed") == 1
      expect job.json_at("next") == `{"page":2,"copy":1}`
      expect status_of(bob, second) == "queued"

      kill()
      start([])
    }
  })
}

test "only its desk releases a held job, which goes on at the same page" {
  with_server(() => {
    Peers.scripts["a 2"] = never_acknowledges
    (ann, bob) = (sign_up("ann"), sign_up("bob"))
    first = submit(ann, document("a", 3), printer: "annex").text_at("id")
    second = submit(bob, "b", printer: "annex").text_at("id")
    await_status(ann, first, "held")
    kill()
    start([])
    expect release(bob, first).status() == 404
    expect error_of(release(bob, second)) == "409 not_held"

    Peers.scripts.clear()
    job = release(ann, first)
    expect job.status() == 200 and job.text_at("status") == "printing"
    expect job.int_at("confirmed") == 1 and job.json_at("next") == `{"page":2,"copy":1}`
    await_status(bob, second, "done")
    expect texts(Peers.sent, "annex")[4..] == ["a 2", "a 3", "b"]
    expect status_of(ann, first) == "done" and error_of(release(ann, first)) == "409 not_held"
  })
}

test "a release gives three more sends, even if it's asked for twice at once" {
  with_server(() => {
    Peers.scripts["a"] = never_acknowledges
    ann = sign_up("ann")
    id = submit(ann, "a", printer: "annex").text_at("id")
    await_status(ann, id, "interrupted")
    expect error_of(release(ann, id)) == "409 not_held"
    await_status(ann, id, "held")

    // A new job gives the printer a turn, which finds the first one either held or released.
    statuses = simulate(only: [], () => tasks.map_index(3, i => {
      if i == 0 { submit(ann, "b", printer: "annex").status() } else { release(ann, id).status() }
    }))

    expect statuses.sorted() == [200, 201, 409]
    wait(1m)
    expect texts(Peers.sent, "annex") == List.filled(6, "a") and status_of(ann, id) == "held"
  })
}

test "each page of each copy has its own three sends" {
  with_server(() => {
    third_time: List<Handling> = [:prints_and_drops, :prints_and_drops, :acknowledges]
    for text in ["a 1", "a 2"] { Peers.scripts[text] = third_time + third_time }
    ann = sign_up("ann")
    id = submit(ann, document("a", 2), copies: "2", printer: "annex").text_at("id")
    await_status(ann, id, "done")
    expect Peers.sent.size == 12 and ann.get("/jobs/{id}").int_at("confirmed") == 4
  })
}

test "other failures are retried without limit" {
  with_server(() => {
    Peers.scripts["a"] = List.filled(5, :is_busy)
    Peers.scripts["b"] = List.filled(5, :drops)
    ann = sign_up("ann")
    ids = [submit(ann, "a", printer: "annex"), submit(ann, "b")].map(job => job.text_at("id"))
    for status in ["interrupted", "done"] {
      for id in ids { await_status(ann, id, status) }
    }

    expect texts(Peers.sent, "annex").size == 6 and texts(Peers.sent).size == 6
  })
}

test "a page's tally outlasts a restart, and its watchers are told of the hold" {
  with_server(() => {
    Peers.scripts["a"] = never_acknowledges
    ann = sign_up("ann")
    id = submit(ann, "a", printer: "annex").text_at("id")
    wait(2s)
    expect Peers.sent.size == 2 and status_of(ann, id) == "interrupted"
    if each(true, false) { kill() } else { power_loss() }
    start([])

    events = ann.stream("/jobs/{id}/events")
    expect events.next(1s).contains("changed") and status_of(ann, id) == "interrupted"
    expect events.next(5s).contains("changed") and status_of(ann, id) == "held"
    wait(1m)
    expect Peers.sent.size == 3
  })
}

test "while a doubtful send can't be counted, nothing more is sent" {
  with_server(() => {
    Peers.scripts["a"] = never_acknowledges
    ann = sign_up("ann")
    set_peer("annex", :slow(2s))
    id = submit(ann, "a", printer: "annex").text_at("id")

    // The disk fills just before the second send, or while it's on its way.
    (time, sends) = each((6s, 1), (8s, 2))
    wait(time)
    set_disk_fault(:full)
    wait(10m)
    expect Peers.sent.size == sends

    set_disk_fault(:ok)
    await_status(ann, id, "held")
    expect Peers.sent.size == 3
  })
}

test "deleting a held job, or its account, starts the job behind it after the wait" {
  with_server(() => {
    Peers.scripts["a"] = never_acknowledges
    (ann, bob) = (sign_up("ann"), sign_up("bob"))
    first = submit(ann, "a", printer: "annex").text_at("id")
    await_status(ann, first, "held")
    second = submit(bob, "b", printer: "annex").text_at("id")
    wait(1m)
    expect ann.delete(each("/jobs/{first}", "/me")).status() == 204
    wait(58s)
    expect status_of(bob, second) == "queued"
    expect becomes_true(5s, () => status_of(bob, second) == "done")
    expect texts(Peers.sent, "annex") == ["a", "a", "a", "b"]
  })
}

type Script = [Handling; 10]

test "whatever a printer does with each send, no page gets more than three doubtful ones" (
  script: Script,
  keeps_record: Bool,
) {
  set_time_limit(5m)
  with_server(() => {
    Peers.scripts["p"] = copy script[..]
    (ann, printer) = (sign_up("ann"), if keeps_record { "lobby" } else { "annex" })
    id = submit(ann, "p", copies: "3", printer: printer).text_at("id")

    var expected = List<Text>()
    for copy_number in 1..=3 {
      var doubtful = 0
      loop {
        handling = script.get(expected.size) else :acknowledges
        expected.push("{id}-{copy_number}-1")
        if handling is :acknowledges or (keeps_record and handling is not :drops | :is_busy) {
          break
        }

        if not keeps_record and handling is not :is_busy { doubtful += 1 }
        if doubtful == 3 {
          wait(30m)
          expect Peers.sent.map(page => page.id) == expected and status_of(ann, id) == "held"
          expect release(ann, id).status() == 200
          doubtful = 0
        }
      }
    }

    wait(30m)
    expect Peers.sent.map(page => page.id) == expected and status_of(ann, id) == "done"
  })
}
