// Scenes about what a desk is told of a printer's line.
import server/scenarios { Peers, anonymous, kill, set_peer, start, wait }
import ./main
import ./print_room { FakePrinters, await_status, document, line_of, sign_up, submit, with_server }

with scenarios, Peers = FakePrinters { forgetful: ["annex"] }

test "any desk sees a line's totals, and nothing more" {
  with_server(() => {
    (ann, bob) = (sign_up("ann"), sign_up("bob"))
    first = submit(ann, document("a", 7), "1-3,7", copies: "3").text_at("id")
    wait(5500ms)
    set_peer("lobby", :status(503))
    await_status(ann, first, "interrupted")
    expect submit(bob, document("b", 4)).status() == 201
    for desk in [ann, bob] {
      expect desk.get("/printers/lobby").body
        == `{"name":"lobby","jobs":2,"pages":10,"stalled":true}`
      expect desk.get("/printers/hall").body == `{"name":"hall","jobs":0,"pages":0,"stalled":false}`
      expect desk.get("/printers/attic").status() == 404
    }

    expect anonymous().get("/printers/lobby").status() == 401
    kill()
    start([])
    expect line_of(bob, "lobby") == (2, 10, true)
  })
}

test "a line counts down as it prints, and leaves out jobs that are done or refused" {
  with_server(() => {
    Peers.refused = "a 2"
    ann = sign_up("ann")
    for title in ["a", "b"] { expect submit(ann, document(title, 3)).status() == 201 }
    wait(500ms)
    for (jobs, pages) in [(2, 6), (1, 3), (1, 2), (1, 1), (0, 0)] {
      expect line_of(ann, "lobby") == (jobs, pages, false)
      wait(1s)
    }
  })
}

test "a line is stalled by a held job, and by a deleted job's page" {
  with_server(() => {
    Peers.scripts["a"] = List.filled(3, :drops)
    ann = sign_up("ann")
    id = submit(ann, "a", printer: "annex").text_at("id")
    await_status(ann, id, "held")
    expect line_of(ann, "annex") == (1, 1, true)

    set_peer("annex", :down)
    expect ann.delete("/jobs/{id}").status() == 204
    wait(1m)
    expect line_of(ann, "annex") == (0, 0, true)
    wait(61s)
    expect line_of(ann, "annex") == (0, 0, false)
  })
}

test "a printer's name may have a space or a slash" {
  config = `{"printers":{"2nd floor/east":"http://127.0.0.1:9"}}`
  scenarios.run(main.main, files: [("printers.json", config.bytes)], () => {
    expect sign_up("ann").get("/printers/2nd%20floor%2Feast").text_at("name") == "2nd floor/east"
  })
}
