// Scenes about a job that's deleted while its page has had no final answer.
import server/scenarios {
  Checkpoint, Peers, TestClient, becomes_true, checkpoint, kill, move_clock, power_loss, set_peer,
  start, wait,
}
import ./mishaps { PageMishap, Stop, restart }
import ./print_room {
  FakePrinters, await_status, document, sign_up, status_of, submit, texts, with_server,
}

with scenarios, Peers = FakePrinters {}

test "the next job waits until a deleted job's page has been printed" {
  with_server(() => {
    Peers.page_time = 10s
    Peers.answers_202_for["a 2"] = 30s
    (ann, bob) = (sign_up("ann"), sign_up("bob"))
    first = submit(ann, document("a", 3)).text_at("id")
    second = submit(bob, document("b", 4)).text_at("id")
    await_status(ann, first, "interrupted")
    expect ann.with_timeout(1s).delete(each("/jobs/{first}", "/me")).status() == 204
    if each(false, true) {
      kill()
      start([])
    }

    waited = scenarios.consistently(25s, () => status_of(bob, second) == "queued")
    await_status(bob, second, "done")
    expect texts(Peers.printed) == ["a 1", "a 2", "b 1", "b 2", "b 3", "b 4"]
    expect waited and Peers.sent == Peers.printed
  })
}

// Leaves Ann's job with a page that lobby takes for ever over, and deletes it.
fn leave_stray(ann: TestClient) {
  Peers.answers_202_for["a 2"] = forever
  id = submit(ann, document("a", 3)).text_at("id")
  await_status(ann, id, "interrupted")
  wait(1m)
  expect ann.delete("/jobs/{id}").status() == 204
}

type Meanwhile = nothing | restart | questions_stall | outage | another_deletion | date_set_back

test "the next job waits two minutes from the deletion, and no longer" {
  with_server(() => {
    (ann, bob) = (sign_up("ann"), sign_up("bob"))
    leave_stray(ann)
    deadline = scenarios.now() + 120_000
    ahead = submit(ann, "c").text_at("id")
    id = submit(bob, "b").text_at("id")
    wait(1m)
    meanwhile = each(Meanwhile.all)
    match meanwhile {
      :nothing => {}
      :restart => restart(each(Stop.all))
      :questions_stall => set_peer("lobby", :stall)
      :outage => set_peer("lobby", :down)
      :another_deletion => expect ann.delete("/jobs/{ahead}").status() == 204
      :date_set_back => move_clock(-1h)
    }

    wait(Duration.from_ms(deadline - scenarios.now()) - 100ms)
    expect texts(Peers.sent) == ["a 1", "a 2"]
    expect status_of(bob, id) == "queued"
    if meanwhile is not :another_deletion { expect status_of(ann, ahead) == "queued" }

    set_peer("lobby", :ok)
    wait(1s)
    expect texts(Peers.sent)
      == ["a 1", "a 2", if meanwhile is :another_deletion { "b" } else { "c" }]
  })
}

test "the next job starts once the printer has no record of the deleted page" {
  with_server(() => {
    ann = sign_up("ann")
    leave_stray(ann)
    id = submit(ann, "b").text_at("id")
    set_peer("lobby", :status(each(200, 422, 503)))
    wait(20s)
    expect status_of(ann, id) == "queued"

    set_peer("lobby", :status(each(404, 405, 501)))
    expect becomes_true(2s, () => status_of(ann, id) == "interrupted")
  })
}

fn count_calls(since: Checkpoint, method: Str, job_id: Str) -> Int {
  since.outgoing_calls(method).count(call => call.text.contains(job_id))
}

test "the printer's own answer to the deleted page ends the wait, with no question" {
  with_server(() => {
    if each(false, true) { Peers.refused = "a" }
    set_peer("lobby", :slow(5s))
    ann = sign_up("ann")
    first = submit(ann, "a").text_at("id")
    second = submit(ann, "b").text_at("id")
    wait(6s)
    since = checkpoint()
    expect ann.delete("/jobs/{first}").status() == 204 and status_of(ann, second) == "queued"
    await_status(ann, second, "done")
    expect count_calls(since, "GET", first) == 0 and count_calls(since, "GET", second) == 1
  })
}

test "a page isn't sent if its job is deleted while the printer is asked about it" {
  with_server(() => {
    set_peer("lobby", :slow(5s))
    (ann, bob) = (sign_up("ann"), sign_up("bob"))
    first = submit(ann, "a").text_at("id")
    wait(1s)
    expect ann.delete(each("/jobs/{first}", "/me")).status() == 204
    await_status(bob, submit(bob, "b").text_at("id"), "done")
    expect texts(Peers.sent) == ["b"]
  })
}

type Pause = Int where 0 <= it <= 20
type Target = first_job | second_job | account
data Deletion { pause: Pause, target: Target, restarts: Bool }

// Ann has the first two jobs, and Bob the third. The printer is slow enough to be caught in a call.
test "whenever jobs are deleted, none of their pages is sent afterward, or lands in another job" (
  page_mishaps: [PageMishap; 4],
  deletions: [Deletion; 2],
) {
  set_time_limit(5m)
  with_server(() => {
    mishaps.arrange(["a 1", "a 2", "b 1", "b 2"], page_mishaps, latest: 100s)
    set_peer("lobby", :slow(2s))
    (ann, bob) = (sign_up("ann"), sign_up("bob"))
    ids = ["a", "b"].map(title => submit(ann, document(title, 2)).text_at("id"))
    last = submit(bob, document("c", 3)).text_at("id")

    var deleted = List<(Text, Checkpoint)>()
    for deletion in deletions {
      wait(1s * deletion.pause + 300ms)
      is_account = deletion.target is :account
      gone = if is_account { copy ids } else { [ids[Int(deletion.target)]] }
      if ann.delete(if is_account { "/me" } else { "/jobs/{gone[0]}" }).status() == 204 {
        for id in gone { deleted.push((id, checkpoint())) }
      }

      if deletion.restarts {
        power_loss()
        start([])
      }
    }

    wait(10m)
    expect status_of(bob, last) == "done" and Peers.pending.is_empty()
    expect texts(Peers.printed).is_sorted()
    for (id, since) in deleted { expect count_calls(since, "PUT", id) == 0 }
  })
}
