import server/scenarios { OpenStream, Peers, TestClient, send_sigterm, set_peer, start }
import ./print_room { FakePrinters, await_status, document, sign_up, submit, with_server }

with scenarios, Peers = FakePrinters { page_time: 2s }

// Waits for the next event, and then reads the job as a desk would.
fn next_progress(desk: TestClient, id: Str, events: OpenStream) -> Text {
  expect events.next(5s).contains("changed")
  job = desk.get("/jobs/{id}")
  "{job.text_at("status")} {job.int_at("confirmed")}"
}

test "a desk sees its job wait, print page by page and end" {
  with_server(() => {
    (ann, bob) = (sign_up("ann"), sign_up("bob"))
    expect submit(bob, document("b", 2)).status() == 201
    id = submit(ann, document("a", 2)).text_at("id")
    events = ann.stream("/jobs/{id}/events")
    for expected in ["queued 0", "printing 0", "printing 1", "done 2"] {
      expect next_progress(ann, id, events) == expected
    }

    expect events.read_for(10s).is_empty()
    expect bob.get("/jobs/{id}/events").status() == 404
  })
}

test "a desk sees an interruption, and its stream ends when the job is deleted" {
  with_server(() => {
    ann = sign_up("ann")
    id = submit(ann, document("a", 2)).text_at("id")
    events = ann.stream("/jobs/{id}/events")
    expect next_progress(ann, id, events) == "printing 0"
    scenarios.wait(1s)
    set_peer("lobby", :down)
    expect next_progress(ann, id, events) == "interrupted 0"

    expect ann.delete("/jobs/{id}").status() == 204
    _ = events.wait_for_close(2s)
    expect ann.get("/jobs/{id}/events").status() == 404
  })
}

test "a desk that reconnects after a restart catches up" {
  with_server(() => {
    ann = sign_up("ann")
    id = submit(ann, document("a", 2)).text_at("id")
    scenarios.wait(1s)
    _ = send_sigterm()
    start([])
    events = ann.stream("/jobs/{id}/events")
    for expected in ["printing 1", "done 2"] { expect next_progress(ann, id, events) == expected }
  })
}

test "a desk may have 100 streams open, and one more is refused for that desk alone" {
  with_server(() => {
    (ann, bob) = (sign_up("ann"), sign_up("bob"))
    (anns, bobs) = (submit(ann, "a").text_at("id"), submit(bob, "b").text_at("id"))
    for _ in 0..100 {
      expect ann.stream("/jobs/{anns}/events").response.status() == 200
    }

    expect ann.stream("/jobs/{anns}/events").response.status() == 429
    expect ann.get("/jobs/{anns}").status() == 200
    expect bob.stream("/jobs/{bobs}/events").response.status() == 200
  })
}
