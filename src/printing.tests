// Scenes about what the printers get when nothing goes wrong with the server.
import tasks
import server/scenarios { Peers, becomes_true, wait }
import ./print_room {
  FakePrinters, await_status, document, post_form, sign_up, submit, texts, with_server,
}

with scenarios, Peers = FakePrinters {}

test "the selected pages are printed in order, in collated copies" {
  with_server(() => {
    ann = sign_up("ann")
    id = submit(ann, document("p", 12), "10,2-3,3", copies: "2").text_at("id")
    await_status(ann, id, "done")
    expect texts(Peers.sent) == ["p 2", "p 3", "p 10", "p 2", "p 3", "p 10"]
    expect Peers.sent[5].id == "{id}-2-10"

    job = ann.get("/jobs/{id}")
    expect job.int_at("confirmed") == 6 and job.json_at("next") == "null"
  })
}

test "a page arrives as it was written, even if it's blank or long" {
  with_server(() => {
    ann = sign_up("ann")
    pages: List<Text> = [each("", "\u{1b}Ehello"), "naïve\r\n", "", "long ".repeat(60_000), "end\n"]
    await_status(ann, submit(ann, pages.join("\u{c}")).text_at("id"), "done")
    expect texts(Peers.sent) == pages
  })
}

test "an upload's query string is ignored" {
  with_server(() => {
    ann = sign_up("ann")
    job = post_form(
      ann,
      [:field("printer", "lobby"), :file("document", "report.txt", "", document("a", 3))],
      path: "/jobs?pages=2&copies=5&printer=hall",
    )

    expect job.status() == 201 and job.text_at("printer") == "lobby"
    expect job.int_at("page_count") == 3 and job.int_at("copies") == 1
    await_status(ann, job.text_at("id"), "done")
    expect texts(Peers.printed) == ["a 1", "a 2", "a 3"] and texts(Peers.sent, "hall").is_empty()
  })
}

test "a rejected job prints nothing" {
  with_server(() => {
    expect submit(sign_up("ann"), document("p", 3), "1-4").status() == 400
    wait(1m)
    expect Peers.sent.is_empty()
  })
}

test "a printer takes its jobs in turn, and doesn't hold up another printer" {
  with_server(() => {
    (ann, bob) = (sign_up("ann"), sign_up("bob"))
    expect submit(bob, document("b", 3)).text_at("status") == "printing"
    second = submit(ann, document("a", 2))
    expect second.text_at("status") == "queued"
    expect submit(ann, "c", printer: "annex").text_at("status") == "printing"

    wait(500ms)
    expect texts(Peers.sent) == ["b 1"] and texts(Peers.sent, "annex") == ["c"]
    await_status(ann, second.text_at("id"), "done")
    expect texts(Peers.sent) == ["b 1", "b 2", "b 3", "a 1", "a 2"]
  })
}

test "jobs that desks submit at the same time aren't mixed" {
  with_server(() => {
    Peers.page_time = 0s
    desks = [sign_up("ann"), sign_up("bob"), sign_up("cy")]
    simulate(only: [], () => {
      _ = tasks.map_index(3, i => submit(desks[i], document("{i}", 2)))
      expect becomes_true(1m, () => Peers.sent.size == 6)
    })

    by_job = texts(Peers.sent).chunks(2).map(pages => pages.join(", "))
    expect by_job.sorted() == ["0 1, 0 2", "1 1, 1 2", "2 1, 2 2"]
  })
}

test "a deleted job stops after the page that's printing, and the printer goes on" {
  with_server(() => {
    ann = sign_up("ann")
    first = submit(ann, document("a", 5)).text_at("id")
    wait(1500ms)
    expect ann.delete("/jobs/{first}").status() == 204

    // The next job comes either while that page is still printing, or once the printer is idle.
    wait(each(0s, 1m))
    await_status(ann, submit(ann, document("b", 2)).text_at("id"), "done")
    expect texts(Peers.sent) == ["a 1", "a 2", "b 1", "b 2"]
  })
}

test "a page that the printer refuses ends its job, and not the next" {
  with_server(() => {
    Peers.refused = "a 2"
    ann = sign_up("ann")
    first = submit(ann, document("a", 3)).text_at("id")
    await_status(ann, submit(ann, "b").text_at("id"), "done")
    expect texts(Peers.sent) == ["a 1", "a 2", "b"]

    job = ann.get("/jobs/{first}")
    expect job.text_at("status") == "refused" and job.int_at("confirmed") == 1
    expect job.int_at("next.page") == 2
  })
}
