// Scenes about a job that's deleted while its page has had no final answer.
import server/scenarios { Checkpoint, Peers, checkpoint, kill, power_loss, set_peer, start, wait }
import ./print_room {
  FakePrinters, Handling, await_status, document, sign_up, status_of, submit, texts, with_server,
}

with scenarios, Peers = FakePrinters {}

test "the next job waits until a deleted job's page has been printed" {
  with_server(() => {
    Peers.page_time = 10s
    Peers.delays["a 2"] = 30s
    (ann, bob) = (sign_up("ann"), sign_up("bob"))
    first = submit(ann, document("a", 3)).text_at("id")
    second = submit(bob, document("b", 4)).text_at("id")
    await_status(ann, first, "interrupted")
    expect ann.with_timeout(1s).delete(each("/jobs/{first}", "/me")).status() == 204
    if each(false, true) {
      kill()
      start([])
    }

    waited = scenarios.consistently(25s, () => status_of(bob, second) == "queued")
    await_status(bob, second, "done")
    expect texts(Peers.printed) == ["a 1", "a 2", "b 1", "b 2", "b 3", "b 4"]
    expect waited and Peers.sent == Peers.printed
  })
}

type Seconds = Int where 1 <= it <= 100
type Fate = printed_late(Seconds) | first_send(Handling)
type Pause = Int where 0 <= it <= 20
type Target = first_job | second_job | account
data Deletion { pause: Pause, target: Target, restarts: Bool }

// Ann has the first two jobs, and Bob the third. The printer is slow enough to be caught in a call.
test "whenever jobs are deleted, none of their pages is sent afterward, or lands in another job" (
  fates: [Fate; 4],
  deletions: [Deletion; 2],
) {
  set_time_limit(5m)
  with_server(() => {
    pages: List<Text> = ["a 1", "a 2", "b 1", "b 2"]
    for i, fate in fates {
      match fate {
        :printed_late(seconds) => Peers.delays[pages[i]] = 1s * seconds
        :first_send(handling) => Peers.scripts[pages[i]] = [handling]
      }
    }

    set_peer("lobby", :slow(2s))
    (ann, bob) = (sign_up("ann"), sign_up("bob"))
    ids = ["a", "b"].map(title => submit(ann, document(title, 2)).text_at("id"))
    last = submit(bob, document("c", 3)).text_at("id")

    var deleted = List<(Text, Checkpoint)>()
    for deletion in deletions {
      wait(1s * deletion.pause + 300ms)
      is_account = deletion.target is :account
      gone = if is_account { copy ids } else { [ids[Int(deletion.target)]] }
      if ann.delete(if is_account { "/me" } else { "/jobs/{gone[0]}" }).status() == 204 {
        for id in gone { deleted.push((id, checkpoint())) }
      }

      if deletion.restarts {
        power_loss()
        start([])
      }
    }

    wait(10m)
    expect status_of(bob, last) == "done" and Peers.delayed.is_empty()
    expect texts(Peers.printed).is_sorted()
    for (id, since) in deleted { expect since.outgoing_calls("PUT /pages/{id}").is_empty() }
  })
}
