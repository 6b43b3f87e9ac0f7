// Scenes about desks and their jobs.
import server/access_test { Customer }
import server/request_search
import server/scenarios { anonymous, count_files_containing, day, power_loss, start, wait }
import ./print_room { document, log_in, post_form, sign_up, submit }

fn with_server(scene: fn()) { scenarios.run(main, scene) }

test "an uploaded document outlasts a power loss" with scenarios {
  with_server(() => {
    expect submit(sign_up("ann"), "minutes of the meeting").status() == 201
    power_loss()
    start([])
    expect count_files_containing("minutes of the meeting") == 1
  })
}

test "a job needs a desk and a document" with scenarios {
  with_server(() => {
    expect submit(anonymous(), "text").status() == 401
    expect post_form(sign_up("ann"), [:field("pages", "1")]).status() == 400
  })
}

test "a job has its document's pages, and one that can't be printed is rejected" with scenarios {
  with_server(() => {
    ann = sign_up("ann")
    expect submit(ann, "one\u{c}two\u{c}").int_at("page_count") == 2
    expect submit(ann, "").status() == 400
    expect submit(ann, "%PDF-1.7").status() == 415
    expect count_files_containing("%PDF") == 0
  })
}

test "a job has the pages that were selected, and a bad selection is rejected" with scenarios {
  with_server(() => {
    (ann, report) = (sign_up("ann"), document("report", 12))
    expect submit(ann, report, "1-3,7,10-12,2").int_at("page_count") == 7

    beyond = submit(ann, report, "1-3,13")
    expect beyond.status() == 400 and beyond.contains("The document ends at page 12.")
    expect submit(ann, report, "3-1").contains("bad_selection")

    misspelled = post_form(ann, [:field("page", "1"), :file("document", "a", "", report)])
    expect misspelled.contains("unknown_field")
    expect count_files_containing("report 12") == 1
  })
}

fn set_up_customer(name: Str) -> Customer {
  (owner, spare) = (sign_up(name), log_in(name))
  expect submit(owner, "{name}'s report").status() == 201
  Customer { people: [owner], leavers: [(spare, spare.new_request("POST", "/logout", ""))] }
}

test "each route keeps desks apart" with scenarios {
  set_time_limit(5m)
  access_test.run(with_server, set_up_customer)
}

test "no sequence of requests breaks a rule" (seed: request_search.Seed) with scenarios {
  request_search.run(with_server, seed, set_up_customer)
}

test "an old session needs the password to delete the account" with scenarios {
  with_server(() => {
    ann = sign_up("ann")
    wait(day)
    expect ann.delete("/me").status() == 403
    expect ann.call("DELETE", "/me", `{"password":"ann password"}`).status() == 204
  })
}
