// Scenes about the wait after a doubtful send, which keeps a late page out of the next job's pile.
// Annex keeps no record.
import server/scenarios { Peers, TestClient, becomes_true, move_clock, start, wait }
import ./mishaps { Stop, restart, stop }
import ./print_room {
  FakePrinters, Handling, await_status, document, line_of, move, release, sign_up, status_of,
  submit, texts, with_server,
}

with scenarios, Peers = FakePrinters { forgetful: ["annex"] }

const bobs_pages: List<Text> = ["b 1", "b 2", "b 3", "b 4"]

// Returns Ann's job and Bob's, just after her page 2 has reached annex, which prints it 4.5 s
// later.
fn submit_late_page(ann: TestClient, bob: TestClient) -> (Text, Text) {
  Peers.next_send_takes["a 2"] = 4500ms
  id = submit(ann, document("a", 2), printer: "annex").text_at("id")
  behind = submit(bob, document("b", 4), printer: "annex").text_at("id")
  wait(1100ms)
  expect texts(Peers.sent, "annex") == ["a 1", "a 2"]
  (id, behind)
}

// Checks that Bob's job is queued until two minutes after this time, and then prints.
fn check_wait(bob: TestClient, id: Str, since_ms: Int) {
  wait(Duration.from_ms(since_ms - scenarios.now()) + 2m - 200ms)
  expect not texts(Peers.sent, "annex").has("b 1")
  expect status_of(bob, id) == "queued" and line_of(bob, "annex") == (1, 4, true)
  wait(1s)
  expect texts(Peers.sent, "annex").last() == "b 1" and line_of(bob, "annex") == (1, 4, false)
  await_status(bob, id, "done")
}

test "the next job waits for two minutes after a doubtful send, and the job itself goes on" {
  with_server(() => {
    Peers.scripts["a 2"] = [:prints_and_drops]
    (ann, bob) = (sign_up("ann"), sign_up("bob"))
    (id, behind) = submit_late_page(ann, bob)
    dropped_at = scenarios.now()
    expect becomes_true(5s, () => status_of(ann, id) == "done")
    expect ann.get("/jobs/{id}").int_at("confirmed") == 2

    wait(30s)
    if each(false, true) { restart(each(Stop.all)) }

    check_wait(bob, behind, dropped_at)
    expect texts(Peers.printed, "annex") == ["a 1", "a 2", "a 2"] + bobs_pages
  })
}

test "if the spooler stops during a send, the next job waits for two minutes from its start" {
  with_server(() => {
    (ann, bob) = (sign_up("ann"), sign_up("bob"))
    (id, behind) = submit_late_page(ann, bob)
    last_act = each("nothing", "delete", "leave", "move")
    if last_act == "delete" { expect ann.delete("/jobs/{id}").status() == 204 }
    if last_act == "leave" { expect ann.delete("/me").status() == 204 }
    if last_act == "move" { expect move(ann, id, "hall").status() == 200 }
    stop(each(:kill, :power_loss))
    wait(each(0s, 1h))
    start([])
    started_at = scenarios.now()

    wait(5s)
    expect texts(Peers.printed, "hall") == if last_act == "move" { ["a 2"] } else { [] }
    if last_act == "move" {
      expect ann.get("/jobs/{id}").json_at("unsure") == `[{"printer":"annex","page":2,"copy":1}]`
    }

    check_wait(bob, behind, started_at)
    anns_pages: List<Text> = ["a 1", "a 2"] + if last_act == "nothing" { ["a 2"] } else { [] }
    expect texts(Peers.printed, "annex") == anns_pages + bobs_pages
  })
}

test "a send that a stop cuts off isn't one of its page's three" {
  with_server(() => {
    Peers.scripts["a"] = List.filled(3, :prints_and_stalls) + List.filled(9, :drops)
    ann = sign_up("ann")
    id = submit(ann, "a", printer: "annex").text_at("id")
    for how in Stop.all {
      wait(1s)
      restart(how)
    }

    await_status(ann, id, "held")
    expect Peers.sent.size == 3 + 3
  })
}

test "a page that outlasts a shutdown is waited for, from the next start" {
  with_server(() => {
    Peers.next_send_takes["a"] = 1m
    (ann, bob) = (sign_up("ann"), sign_up("bob"))
    expect submit(ann, "a", printer: "annex").status() == 201
    behind = submit(bob, document("b", 4), printer: "annex").text_at("id")
    wait(1s)
    stop(:sigterm)
    wait(1h)
    start([])
    check_wait(bob, behind, scenarios.now())
  })
}

test "the wait counts from the last doubtful send, even if the job is refused or the date set back" {
  with_server(() => {
    Peers.scripts["a"] = [:drops, :prints_and_answers(204)]
    (ann, bob) = (sign_up("ann"), sign_up("bob"))
    id = submit(ann, "a", printer: "annex").text_at("id")
    behind = submit(bob, document("b", 4), printer: "annex").text_at("id")
    wait(1100ms)
    doubted_at = scenarios.now()
    expect Peers.sent.size == 2
    Peers.refused = "a"
    await_status(ann, id, "refused")
    wait(10s)
    if each(false, true) { move_clock(-1h) }
    check_wait(bob, behind, doubted_at)
  })
}

test "a job that's kept waiting is queued, and the job that's waited for may come back meanwhile" {
  with_server(() => {
    Peers.scripts["a"] = [:drops]
    (ann, bob) = (sign_up("ann"), sign_up("bob"))
    id = submit(ann, "a", printer: "annex").text_at("id")
    wait(500ms)
    Peers.refused = "a"
    await_status(ann, id, "refused")
    Peers.refused = none
    expect line_of(bob, "annex") == (0, 0, true)

    ahead = submit(bob, "b", printer: "annex").text_at("id")
    expect move(ann, id, "annex").text_at("status") == "queued"
    wait(10s)
    expect status_of(bob, ahead) == "queued" and status_of(ann, id) == "queued"
    if each(false, true) {
      expect move(bob, ahead, "hall").text_at("status") == "printing"
    } else {
      expect bob.delete("/jobs/{ahead}").status() == 204
    }

    expect becomes_true(3s, () => status_of(ann, id) == "done")
    expect texts(Peers.printed, "annex") == ["a"] and line_of(bob, "annex") == (0, 0, true)
    wait(2m)
    expect line_of(bob, "annex") == (0, 0, false)
  })
}

test "the next job doesn't wait if no send is in doubt, or the last was two minutes ago" {
  with_server(() => {
    (printer, page_count, page, handling) = each(
      ("lobby", 2, 2, Handling.prints_and_drops),
      ("annex", 2, 2, Handling.is_busy),
      ("annex", 150, 1, Handling.prints_and_drops),
    )

    Peers.scripts["a {page}"] = [handling]
    (ann, bob) = (sign_up("ann"), sign_up("bob"))
    id = submit(ann, document("a", page_count), printer: printer).text_at("id")
    behind = submit(bob, "b", printer: printer).text_at("id")
    wait(1s * (page_count - 2) + 500ms)
    expect status_of(ann, id) == "printing" and not line_of(bob, printer).2
    await_status(ann, id, "done")
    expect becomes_true(2s, () => status_of(bob, behind) == "done")
  })
}

test "a restart makes no wait if no page is on its way, or the printer keeps a record" {
  with_server(() => {
    (printer, time) = each(("annex", 2s), ("lobby", 500ms))
    ann = sign_up("ann")
    expect submit(ann, "a", printer: printer).status() == 201
    wait(time)
    restart(each(Stop.all))
    id = submit(ann, "b", printer: printer).text_at("id")
    expect becomes_true(2s, () => status_of(ann, id) == "done")
  })
}

type Seconds = Int where 0 <= it <= 115
data Sends { first_takes: Seconds, script: [Handling; 3] }
type Pause = Int where 0 <= it <= 10
type Act = restart(Stop) | release | delete | move_away | move_back
data Step { pause: Pause, act: Act, is_second_job: Bool }

// Annex prints each send within two minutes, if at all. A page's text begins with its job's title.
test "whatever becomes of a job and its sends, none of them is printed in a later job's pile" (
  sends_by_page: [Sends; 3],
  steps: [Step; 3],
) {
  set_time_limit(5m)
  with_server(() => {
    pages: List<Text> = ["a 1", "a 2", "b 1"]
    for i, sends in sends_by_page {
      Peers.next_send_takes[pages[i]] = 1s * sends.first_takes
      Peers.scripts[pages[i]] = copy sends.script[..]
    }

    desk = sign_up("ann")
    ids = [document("a", 2), "b 1", document("c", 2)].map(text => {
      submit(desk, text, printer: "annex").text_at("id")
    })

    var joinings: List<Text> = ["a", "b", "c"]
    for step in steps {
      wait(1s * step.pause + 300ms)
      (id, title) = if step.is_second_job { (ids[1], "b") } else { (ids[0], "a") }
      match step.act {
        :restart(how) => restart(how)
        :release => _ = release(desk, id)
        :delete => _ = desk.delete("/jobs/{id}")
        :move_away => _ = move(desk, id, "hall")
        :move_back => if move(desk, id, "annex").status() == 200 { joinings.push(title) }
      }
    }

    for _ in 0..4 {
      wait(15m, jumps: 15)
      for id in ids { _ = release(desk, id) }
    }

    expect line_of(desk, "annex") == (0, 0, false) and status_of(desk, ids[2]) == "done"
    var turn: Size = 0
    for text in texts(Peers.printed, "annex") {
      title: Text = text.cut(' ').0
      turn += joinings[turn..].find(title) else panic("{text} is in another job's pile")
    }
  })
}
