// These tests break each rule in `State.rules` on purpose. The routes never do, so nothing else
// would notice if a rule were weakened or removed.

// Returns whether the rules let `user_id` make this edit to a State in which Ann has job "0".
fn is_allowed(user_id: Str, make_edit: fn(edit State)) -> Bool {
  var before = State {}
  add_job(edit before, ("ann", "0"))
  var after = copy before, tx = saved_state.fake_tx(user_id, Moment.epoch())
  make_edit(edit after)
  saved_state.run_rules(before, after, edit tx)
  tx.broken_rule is none
}

fn add_job(edit state: State, key: JobKey) {
  state.documents.put(key, Document { file: attachments.fake_file("text"), pages: [] })
}

test "only its desk adds or removes a job" {
  expect is_allowed("ann", state => add_job(edit state, ("ann", "1")))
  expect not is_allowed("bo", state => add_job(edit state, ("ann", "1")))
  expect is_allowed("ann", state => state.documents.remove(("ann", "0")))
  expect not is_allowed("bo", state => state.documents.remove(("ann", "0")))
}

test "a removed member's jobs are deleted, and nobody else's are" {
  var state = State {}, tx = saved_state.fake_tx("ann", Moment.epoch())
  for desk in ["ann", "bo"] { add_job(edit state, (desk, "0")) }
  state.remove_member(edit tx, "ann")
  expect state.documents.all().keys() == [("bo", "0")]
}
