// Scenes about desks and their jobs.
import multipart
import tasks
import server/scenarios {
  anonymous, becomes_true, count_files_containing, day, kill, power_loss, start, wait,
}
import ./print_room { document, error_of, post_form, sign_up, submit, with_server }

test "an uploaded document outlasts a power loss" with scenarios {
  with_server(() => {
    expect submit(sign_up("ann"), "minutes of the meeting").status() == 201
    power_loss()
    start([])
    expect count_files_containing("minutes of the meeting") == 1
  })
}

test "a job needs a desk and a document" with scenarios {
  with_server(() => {
    expect submit(anonymous(), "text").status() == 401
    expect post_form(sign_up("ann"), [:field("pages", "1")]).status() == 400
  })
}

test "a job has its document's pages, and one that can't be printed is rejected" with scenarios {
  with_server(() => {
    ann = sign_up("ann")
    expect submit(ann, "one\u{c}two\u{c}").int_at("page_count") == 2
    expect submit(ann, "").status() == 400
    expect submit(ann, "%PDF-1.7").status() == 415
    expect count_files_containing("%PDF") == 0
    for text in ["%! PS", "\u{1b}E\u{1b}%-12345X@PJL"] {
      expect error_of(submit(ann, text)) == "415 not_text"
    }

    expect ann.get("/jobs").int_at("jobs.size") == 1
  })
}

test "a job has the pages that were selected, and a bad selection is rejected" with scenarios {
  with_server(() => {
    (ann, report) = (sign_up("ann"), document("report", 12))
    expect submit(ann, report, "1-3,7,10-12,2").int_at("page_count") == 7

    beyond = submit(ann, report, "1-3,13")
    expect beyond.status() == 400 and beyond.contains("The document ends at page 12.")
    expect submit(ann, report, "3-1").contains("bad_selection")

    misspelled = post_form(ann, [:field("page", "1"), :file("document", "a", "", report)])
    expect misspelled.contains("unknown_field")
    expect count_files_containing("report 12") == 1
  })
}

// Python's requests sends every field this way if it's passed in `files`.
test "a selection that's sent as a file is rejected, and not ignored" with scenarios {
  with_server(() => {
    ann = sign_up("ann")
    reply = post_form(ann, [
      :field("printer", "lobby"),
      :file("pages", "pages", "", "2"),
      :file("document", "report.txt", "", document("report", 12)),
    ])

    expect reply.status() == 400 and reply.contains("unknown_field")
    expect ann.get("/jobs").int_at("jobs.size") == 0
  })
}

test "a job goes to one of the listed printers" with scenarios {
  with_server(() => {
    ann = sign_up("ann")
    expect ann.get("/printers").json_at("printers") == `["lobby","hall","annex"]`
    expect submit(ann, "memo", printer: "annex").text_at("printer") == "annex"
    for printer in ["", "attic", "http://127.0.0.1:9"] {
      expect submit(ann, "memo", printer: printer).contains("unknown_printer")
    }
  })
}

test "the server doesn't start without a usable list of printers" with scenarios {
  config = each("", `{"printers":{}}`, `{"printers":{"lobby":"lobby:631"}}`)
  scenarios.run(main, autostart: false, files: [("printers.json", config.bytes)], () => {
    expect scenarios.run_command("").exit_code == 2
  })
}

test "the server doesn't start with one printer under two names" with scenarios {
  config = `{"printers":{"lobby":"http://lobby:631","default":"http://lobby:631"}}`
  scenarios.run(main, autostart: false, files: [("printers.json", config.bytes)], () => {
    expect scenarios.start_command("").wait_for_exit(1m) == 2
  })
}

test "a job has 1 to 10,000 copies" with scenarios {
  with_server(() => {
    (ann, report) = (sign_up("ann"), document("report", 3))
    expect submit(ann, report).int_at("total") == 3
    expect submit(ann, report, "2-3", copies: "10000").int_at("total") == 20_000
    for copies in ["0", "-1", "10001", "two", "99999999999999999999"] {
      expect submit(ann, report, copies: copies).contains("bad_copies")
    }
  })
}

test "a form that's too large, or that leaves out or repeats a field, is rejected" with scenarios {
  with_server(() => {
    ann = sign_up("ann")
    file: multipart.Part = :file("document", "report.txt", "", "memo")
    lobby: multipart.Part = :field("printer", "lobby")
    expect post_form(ann, [file]).contains("unknown_printer")
    expect post_form(ann, [lobby, file, file]).status() == 400
    expect post_form(ann, [lobby, :field("pages", "1"), :field("pages", ""), file]).status() == 400
    expect submit(ann, "\u{c}".repeat(100_001)).contains("too_many_pages")
    expect submit(ann, "a".repeat(32 << 20)).status() == 413
    expect ann.get("/jobs").int_at("jobs.size") == 0
  })
}

test "a long title is cut between characters, and a long id finds no job" with scenarios {
  with_server(() => {
    ann = sign_up("ann")
    job = post_form(ann, [
      :field("printer", "lobby"),
      :file("document", "é".repeat(200), "", "memo"),
    ])
    expect job.text_at("title") == "é".repeat(127)

    path = "/jobs/{"a".repeat(4000)}"  // A much longer path gets 414.
    expect ann.get(path).status() == 404 and ann.delete(path).status() == 404
  })
}

test "an upload that's repeated under one idempotency key makes one job" with scenarios {
  with_server(() => {
    ann = sign_up("ann").with_header("idempotency-key", "k")
    report = document("report", 3)
    replies = simulate(only: [], () => tasks.map_index(2, _ => submit(ann, report, "1-2")))
    expect replies.all(reply => reply.status() == 201)
    expect replies[0].text_at("id") == replies[1].text_at("id")
    expect ann.get("/jobs").int_at("jobs.size") == 1
  })
}

test "a desk can't use one idempotency key for two different jobs" with scenarios {
  with_server(() => {
    ann = sign_up("ann").with_header("idempotency-key", "k")
    report = document("report", 3)
    id = submit(ann, report).text_at("id")
    expect submit(ann, document("resort", 3)).status() == 409
    expect submit(ann, report, "1-2").status() == 409
    expect submit(ann, report, copies: "2").status() == 409
    expect submit(ann, report, printer: "annex").status() == 409
    expect count_files_containing("report 3") == 1

    expect submit(sign_up("bob").with_header("idempotency-key", "k"), report).text_at("id") != id
  })
}

test "a desk sees its own jobs, newest first" with scenarios {
  with_server(() => {
    (ann, bob) = (sign_up("ann"), sign_up("bob"))
    older = submit(ann, document("report", 9), "7,3", copies: "2").text_at("id")
    newer = submit(ann, "memo").text_at("id")

    job = ann.get("/jobs/{older}")
    expect job.text_at("title") == "report.txt" and job.json_at("next") == `{"page":3,"copy":1}`

    first = ann.get("/jobs?limit=1")
    expect first.int_at("jobs.size") == 1 and first.text_at("jobs.0.id") == newer
    expect ann.get("/jobs?from={first.text_at("next")}").text_at("jobs.0.id") == older

    expect bob.get("/jobs").int_at("jobs.size") == 0
    expect bob.get("/jobs/{older}").status() == 404 and bob.delete("/jobs/{older}").status() == 404
  })
}

fn listed_ids(list: scenarios.Reply) -> List<Text> {
  List.filled_by(list.int_at("jobs.size"), i => list.text_at("jobs.{i}.id"))
}

test "a list has 50 jobs, unless it's asked for 1 to 200" with scenarios {
  with_server(() => {
    ann = sign_up("ann")
    newest_first = List.filled_by(51, _ => submit(ann, "memo").text_at("id")).reversed()
    first = ann.get("/jobs")
    expect listed_ids(first) == newest_first[..50]
    rest = ann.get("/jobs?from={first.text_at("next")}")
    expect listed_ids(rest) == newest_first[50..] and rest.json_at("next") == "null"

    expect listed_ids(ann.get("/jobs?limit=200")) == newest_first
    for limit in [0, 201] { expect ann.get("/jobs?limit={limit}").status() == 400 }
  })
}

test "a document is erased within a day of its job, or of its desk's account" with scenarios {
  with_server(() => {
    ann = sign_up("ann")
    id = submit(ann, "first secret").text_at("id")
    expect submit(ann, "second secret").status() == 201

    expect ann.delete("/jobs/{id}").status() == 204 and ann.get("/jobs/{id}").status() == 404
    wait(day)
    expect count_files_containing("first secret") == 0
    expect count_files_containing("second secret") == 1

    expect ann.call("DELETE", "/me", `{"password":"ann password"}`).status() == 204
    wait(day)
    expect count_files_containing("second secret") == 0
  })
}

type Kilobytes = Int where 1 <= it <= 1000

test "a job of any size is deleted within the rules, and erased even after a kill" (
  size: Kilobytes,
  with_account: Bool,
) with scenarios {
  set_time_limit(5m)
  with_server(() => {
    ann = sign_up("ann")
    id = submit(ann, "my secret\u{c}".repeat(size * 100)).text_at("id")
    expect submit(sign_up("bob"), "his minutes").status() == 201
    expect ann.delete(if with_account { "/me" } else { "/jobs/{id}" }).status() == 204
    kill()
    start([])
    wait(day)
    expect count_files_containing("my secret") == 0 and count_files_containing("his minutes") == 1
  })
}

test "an old session needs the password to delete the account" with scenarios {
  with_server(() => {
    ann = sign_up("ann")
    wait(day)
    expect ann.delete("/me").status() == 403
    expect ann.call("DELETE", "/me", `{"password":"ann password"}`).status() == 204
  })
}
