// The stored data, and the rules that it follows.
import server/attachments
import server/saved_state { Tx }
import server/store
import ./order { Page }

// The desk that submitted a job, and the job's id. Later ids sort after earlier ones.
pub type JobKey = (Text, Text)

// An uploaded document, and the pages of it that were selected. The file stays on disk for as long
// as this row does.
pub data Document { file: attachments.File, pages: List<Page> }

pub type State { pub documents: store.Table<JobKey, Document> = store.Table() }
pub State is store.Tables

pub const database = saved_state.Database<State>.new()

// Deletes a removed member's jobs. The library calls it as that member.
pub fn State.remove_member(edit self, edit tx: Tx, _member_id: Str) {
  State { documents: _ } = self  // A new table won't compile until it's listed here.
  _ = @documents.remove_range(:under(tx.user_id))
}

pub State is saved_state.Stored {
  keeps_members = true
  keeps_files = true

  // This runs after every change. If a rule is broken, nothing is saved.
  fn rules(before: State, after: State, edit tx: Tx) {
    State { documents } = after  // A new table won't compile until it's listed here.

    own_documents = documents.all_changes(before.documents, ((desk, _), _, _) => desk == tx.user_id)
    tx.guard_rule("only its desk adds or removes a document", own_documents)
  }
}
