// These call every route as every kind of caller, starting from two desks that have jobs.
import server/access_test { Customer }
import server/request_search
import server/scenarios { Peers, Reply, TestClient, set_peer, wait }
import ./print_room {
  FakePrinters, await_status, log_in, move, post_form, release, set_copies, sign_up, with_server,
}

with scenarios, Peers = FakePrinters { forgetful: ["annex"] }

// A leak is recognized by the customer's name, so that's in each job's title.
fn upload(desk: TestClient, name: Str, text: Str, printer: Str = "lobby") -> Reply {
  post_form(desk, [:field("printer", printer), :file("document", "{name}.txt", "", text)])
}

// The customer has two jobs that are still waiting, of which one has been moved and recounted, and
// one that has been held and released. The tests copy the first upload, so that's one that waits.
fn set_up_customer(name: Str) -> Customer {
  (owner, spare) = (sign_up(name), log_in(name))
  set_peer("lobby", :status(503), optional: true)
  expect upload(owner.with_header("idempotency-key", "first"), name, "{name}'s report").status()
    == 201
  set_peer("hall", :status(503), optional: true)
  expect upload(owner, name, "notice").status() == 201
  expect move(owner, owner.get("/jobs").text_at("jobs.0.id"), "hall").status() == 200
  expect set_copies(owner, owner.get("/jobs").text_at("jobs.0.id"), 2).status() == 200

  Peers.scripts["memo"] = List.filled(3, :drops)
  expect upload(owner, name, "memo", printer: "annex").status() == 201
  id = owner.get("/jobs").text_at("jobs.0.id")
  await_status(owner, id, "held")
  expect release(owner, id).status() == 200
  await_status(owner, id, "done")
  wait(2m)  // Otherwise annex would keep the next customer's job waiting.
  Customer { people: [owner], leavers: [(spare, spare.new_request("POST", "/logout", ""))] }
}

test "each route keeps desks apart" {
  set_time_limit(5m)
  access_test.run(with_server, set_up_customer, [:shared("/printers/*")])
}

test "no sequence of requests breaks a rule" (seed: request_search.Seed) {
  set_time_limit(5m)
  request_search.run(with_server, seed, set_up_customer)
}
