// A printer that keeps no record can't be asked about a send that a stop has cut off. So each send
// to one has a *note* in `State.open_sends`, which is added before the page goes out. Then:
// - If the send ends in an `Answer`, `save` drops the note, or turns a doubtful one's into a doubt.
// - If the try fails, it has made no doubtful send, and `take_turn` drops the note.
// - If neither is saved, as after a kill, the next turn recovers the note as a doubt.
part of spooler

fn add_send_note(printer_name: Str, key: JobKey) {
  change_even_if_full((state, _) => state.add_send_note(printer_name, key))
}

fn drop_send_note(printer_name: Str) {
  if not database.state().open_sends.has(printer_name) { return }
  change_even_if_full((state, _) => state.drop_send_note(printer_name))
}

fn recover_send_note(printer_name: Str) {
  key = database.state().open_sends.get(printer_name) else return
  change_even_if_full((state, now) => state.turn_note_into_doubt(printer_name, key, now))
}
