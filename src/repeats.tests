// Scenes about a release, a move or a change of count that's repeated under its idempotency key.
// Annex keeps no record.
import server/scenarios { Peers, TestClient, day, kill, start, wait }
import ./print_room {
  FakePrinters, await_status, error_of, move, release, set_copies, sign_up, submit, texts,
  with_server,
}

with scenarios, Peers = FakePrinters { forgetful: "annex" }

fn keyed(desk: TestClient, key: Str) -> TestClient { desk.with_header("idempotency-key", key) }

test "a release or a change of count isn't made again, however late it's repeated" {
  with_server(() => {
    Peers.scripts["a"] = List.filled(100, :prints_and_answers(204))
    ann = sign_up("ann")
    id = submit(ann, "a", printer: "annex").text_at("id")
    await_status(ann, id, "held")
    expect release(keyed(ann, "r"), id).status() == 200
    expect set_copies(keyed(ann, "c"), id, 50).status() == 200
    expect set_copies(ann, id, 2).status() == 200
    await_status(ann, id, "held")
    kill()
    start([])

    for time in [25h, day * 7] {
      wait(time)
      expect error_of(set_copies(keyed(ann, "c"), id, 7)) == "409 key_reused"
      for repeat in [release(keyed(ann, "r"), id), set_copies(keyed(ann, "c"), id, 50)] {
        expect repeat.status() == 200 and repeat.body == ann.get("/jobs/{id}").body
        expect repeat.text_at("status") == "held" and repeat.int_at("copies") == 2
      }

      wait(1m)
      expect Peers.sent.size == 6
    }

    expect release(keyed(ann, "new"), id).status() == 200
    await_status(ann, id, "held")
    expect Peers.sent.size == 9
  })
}

test "a move isn't made again a day later" {
  with_server(() => {
    Peers.refused = "a"
    ann = sign_up("ann")
    id = submit(ann, "a").text_at("id")
    await_status(ann, id, "refused")
    expect move(keyed(ann, "m"), id, "hall").status() == 200
    await_status(ann, id, "refused")
    expect move(ann, id, "annex").status() == 200

    wait(25h)
    expect move(keyed(ann, "m"), id, "hall").status() == 200
    wait(1m)
    job = ann.get("/jobs/{id}")
    expect job.text_at("status") == "refused" and job.text_at("printer") == "annex"
    expect texts(Peers.sent, "hall") == ["a"]
  })
}
