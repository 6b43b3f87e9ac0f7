import server/scenarios { OpenStream, Peers, send_sigterm, set_peer, start }
import ./print_room { FakePrinters, await_status, document, sign_up, submit, with_server }

with scenarios, Peers = FakePrinters {}

fn next_progress(events: OpenStream) -> Text {
  event = events.next(3s)
  "{event.text_at("status")} {event.int_at("confirmed")}"
}

test "a desk sees its job wait, print page by page and end" {
  with_server(() => {
    (ann, bo) = (sign_up("ann"), sign_up("bo"))
    expect submit(bo, document("b", 2)).status() == 201
    id = submit(ann, document("a", 2)).text_at("id")
    events = ann.stream("/jobs/{id}/events")
    for expected in ["queued 0", "printing 0", "printing 1", "done 2"] {
      expect next_progress(events) == expected
    }

    _ = events.wait_for_close(1s)
    expect bo.get("/jobs/{id}/events").status() == 404
  })
}

test "a desk sees an interruption, and then that its job is gone" {
  with_server(() => {
    ann = sign_up("ann")
    set_peer("lobby", :down)
    id = submit(ann, "memo").text_at("id")
    await_status(ann, id, "interrupted")
    events = ann.stream("/jobs/{id}/events")
    expect next_progress(events) == "interrupted 0"

    expect ann.delete("/jobs/{id}").status() == 204
    expect events.next(1s).contains("gone")
    _ = events.wait_for_close(1s)
  })
}

test "a desk that reconnects after a restart is sent only news" {
  with_server(() => {
    ann = sign_up("ann")
    id = submit(ann, document("a", 2)).text_at("id")
    _ = send_sigterm()
    start([])
    events = ann.with_header("last-event-id", "1-printing").stream("/jobs/{id}/events")
    expect next_progress(events) == "done 2"
    _ = events.wait_for_close(1s)

    expect ann.get("/jobs/{id}/events").contains("id: 2-done")
    expect ann.with_header("last-event-id", "2-done").get("/jobs/{id}/events").status() == 410
  })
}
