// Each scene is played twice, and outsiders have to get the same replies from every route in both.
import server/scenarios { Peers, anonymous, set_peer }
import server/two_worlds
import ./print_room { FakePrinters, await_status, document, sign_up, submit, with_server }

with scenarios, Peers = FakePrinters {}

// Ann's job is left to finish, since a desk is told when its own has to wait behind another.
test "a desk can't tell that another has a job" {
  set_time_limit(5m)
  two_worlds.run(with_server, worlds => {
    (ann, bo) = (sign_up("ann"), sign_up("bo"))
    await_status(bo, submit(bo, "memo").text_at("id"), "done")
    _ = worlds.secretly(owner: ann, outsiders: [bo, anonymous()], () => {
      reply = submit(ann.with_header("idempotency-key", "k"), "payslips")
      await_status(ann, reply.text_at("id"), "done")
      reply
    })

    expect submit(bo.with_header("idempotency-key", "k"), "minutes").status() == 201
    worlds.also_get(["/jobs?limit=1"])
  })
}

test "a desk that waits behind another's job can't tell what it is" {
  set_time_limit(5m)
  two_worlds.run(with_server, worlds => {
    (ann, bo) = (sign_up("ann"), sign_up("bo"))
    set_peer("lobby", :down)
    _ = worlds.secretly_either(
      owner: ann,
      outsiders: [bo, anonymous()],
      () => submit(ann.with_header("idempotency-key", "k"), "payslips"),
      () => submit(ann, document("notice", 9), "2-7", copies: "3"),
    )

    behind = submit(bo.with_header("idempotency-key", "k"), "payslips")
    expect behind.text_at("status") == "queued"
  })
}
