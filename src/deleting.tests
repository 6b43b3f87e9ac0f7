// Scenes about a job that's deleted while its page has had no final answer.
import server/scenarios { Peers, TestClient, kill, start, wait }
import ./print_room {
  FakePrinters, await_status, document, sign_up, status_of, submit, texts, with_server,
}

with scenarios, Peers = FakePrinters {}

test "the next job waits until a deleted job's page has been printed" {
  with_server(() => {
    Peers.page_time = 10s
    Peers.delays["a 2"] = 30s
    (ann, bob) = (sign_up("ann"), sign_up("bob"))
    first = submit(ann, document("a", 3)).text_at("id")
    second = submit(bob, document("b", 4)).text_at("id")
    await_status(ann, first, "interrupted")
    expect ann.with_timeout(1s).delete(each("/jobs/{first}", "/me")).status() == 204
    if each(false, true) {
      kill()
      start([])
    }

    waited = scenarios.consistently(25s, () => status_of(bob, second) == "queued")
    await_status(bob, second, "done")
    expect texts(Peers.printed) == ["a 1", "a 2", "b 1", "b 2", "b 3", "b 4"]
    expect waited and Peers.sent == Peers.printed
  })
}
