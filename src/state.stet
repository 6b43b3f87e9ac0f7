// The stored data. This file has the tables, and how a job is added to them and removed. Each other
// subject is a part in state/, so that the tables stay private to one module.
part state/job, state/lines, state/waits, state/printing, state/requests, state/edits, state/rules

import server/saved_state { Tx }
import server/store
import ./order { Page }
import ./printer { Answer, Fate }
import ./progress { Copies, Place, Progress }
import ./repeats { Keyed }
import ./sheets { Sheet }
import ./stays { Stay }
import ./texts

// The desk that submitted a job, and the job's id. Later ids sort after earlier ones.
pub type JobKey = (Text, Text)

// An uploaded document, and the pages of it that were selected. Its text is in `State.chunks`.
// `upload_key` is the idempotency key that it was sent with, if any. The rules copy each row that's
// removed, and there may be no memory for a long list, so `pages` is shared.
pub data Document {
  size: Size,
  sha256: [u8; 32],
  pages: Frozen<List<Page>>,
  upload_key: UploadKey? = none,
}

pub type UploadKey = Text where 1 <= it.size <= 255

pub data DocumentIndexes {
  desk_pages: store.Index<Text>,
  desk_bytes: store.Index<Text>,
  upload_key: store.Index<(Text, Text)>,
}

pub DocumentIndexes is store.Indexes<JobKey, Document> {
  fn add_keys(edit self, key: JobKey, document: Document) {
    @desk_pages.add_amount(key.0, document.pages.size)
    @desk_bytes.add_amount(key.0, document.size)
    if document.upload_key is some(sent) { @upload_key.add_unique((key.0, sent)) }
  }
}

// A deleted job whose text is still in `State.chunks`, and when to erase more of it.
pub data Erasure { due: Moment }

pub data ErasureIndexes { due: store.Due }

pub ErasureIndexes is store.Indexes<JobKey, Erasure> {
  fn add_keys(edit self, _key: JobKey, erasure: Erasure) { @due.add(erasure.due) }
}

// Only this module edits the tables, so its methods are all that a change can do to them.
// `open_sends` has a note of the job whose page is going out, for each printer that keeps no record
// (spooler/send_notes.stet).
// `keyed_requests` has the latest releases, moves and changes of count that each job has had with
// an idempotency key. They're added even when memory is full, so they're on disk.
pub type State {
  pub readonly jobs: store.Table<JobKey, Job, store.InMemory, JobIndexes> = store.Table(),
  pub readonly documents: store.Table<JobKey, Document, store.InMemory, DocumentIndexes> =
    store.Table(),
  pub readonly chunks: texts.Chunks = store.Table(),
  pub readonly keyed_requests: store.Table<JobKey, List<Keyed>, store.OnDisk> = store.Table(),
  pub readonly strays: store.Table<Text, Stray> = store.Table(),       // by the printer's name
  pub readonly open_sends: store.Table<Text, JobKey> = store.Table(),  // by the printer's name
  pub readonly doubts: store.Table<Text, Doubt> = store.Table(),       // by the printer's name
  pub readonly erasures: store.Table<JobKey, Erasure, store.InMemory, ErasureIndexes> =
    store.Table(),
}

pub State is store.Tables

pub const database = saved_state.Database<State>.new()

// A change needs memory for all that it removes, and other changes wait meanwhile.
const max_jobs_removed = 500

pub fn State.add_job(edit self, key: JobKey, take job: Job, take document: Document, text: [u8]) {
  // Later ids sort after earlier ones, but a proof doesn't know that, so it's tested at each call.
  require @is_behind_all(job.ticket(key.1), job.printer)
  claim @keeps_first_places(old self)
  claim @jobs.row(key) == old job and @documents.row(key) == old document
  claim texts.holds(@chunks, key, text)

  @jobs.insert(key, job)
  @documents.insert(key, document)
  texts.add(edit @chunks, key, text)
}

// Removes a job at once, and leaves its text for `erase_some`.
pub fn State.remove_job(edit self, key: JobKey, now: Moment) {
  // A job that was ahead of all the others leaves its resume point as its printer's stray.
  claim if (old @jobs).row(key) is some(job)
      and (old self).is_only_first(key, job.printer)
      and not (old self).keeps_out(key, job.printer) {
    @strays.row(job.printer) is some(stray)
      and (old self).resumes_at(stray.sheet)
      and stray.sheet.job == key
      and stray.deleted_at == now
  }

  // A stray that's there already is left alone.
  claim every name: Text {
    (old @strays).row(name) is none or identical(@strays.row(name), (old @strays).row(name))
  }

  job = @jobs.get(key) else panic("the caller has found the job")
  var due = now
  if @has_started(key, job.printer) {
    @strays.insert(job.printer, Stray { sheet: @next_sheet_of(key), deleted_at: now })
    due += printer.page_timeout  // A page is read as it's sent, and mustn't be cut short.
  }

  @jobs.remove(key)
  @documents.remove(key)
  @erasures.put(key, Erasure { due })
}

// Erases a little more of a deleted job's text, and at last its keys.
pub fn State.erase_some(edit self, key: JobKey) {
  if @jobs.has(key) { panic("a deleted job's id isn't used again") }
  if texts.erase_some(edit @chunks, key) {
    @keyed_requests.remove(key)
    @erasures.remove(key)
  } else {
    _ = @erasures.update(key, erasure => { erasure.due += 1ms })
  }
}

// Returns a removed member's oldest jobs, as many as one change may remove.
pub fn State.batch_to_remove(self, member_id: Str) -> List<JobKey> {
  claim every key in result { key.0 == member_id }

  // A new table won't compile until it's listed.
  State {
    jobs: _,
    documents: _,
    chunks: _,
    keyed_requests: _,
    strays: _,
    open_sends: _,
    doubts: _,
    erasures: _,
  } = self

  @jobs.all().under(member_id).limit(max_jobs_removed).keys()
}
