// Keeps each job's text on disk, in chunks, so that a page can be read a piece at a time.
import server/store
import ./pagination { Span }

const chunk_bytes = 65_536

// The store holds all that a change removes in memory, even from a table on disk.
pub const max_chunks_erased = 4

// A chunk's key is its job's key, and then its number.
pub type Chunks = store.Table<(Text, Text, Int), List<u8>, store.OnDisk>

// The part of a text that goes in the chunk with this number.
spec fn piece(text: [u8], number: Int) -> [u8] {
  if 0 <= number * chunk_bytes < text.size {
    text[number * chunk_bytes..min((number + 1) * chunk_bytes, text.size)]
  } else {
    []
  }
}

// Whether the first `count` chunks of this job have their parts of this text.
spec fn holds_first(chunks: Chunks, job: (Text, Text), text: [u8], count: Int) -> Bool {
  every number in 0..count {
    chunks.row((job.0, job.1, number)) is some(chunk) and chunk == piece(text, number)
  }
}

// Whether this is the text that's kept for this job.
pub spec fn holds(chunks: Chunks, job: (Text, Text), text: [u8]) -> Bool {
  holds_first(chunks, job, text, text.size.ceil_div(chunk_bytes))
}

pub fn add(edit chunks: Chunks, job: (Text, Text), text: [u8]) {
  claim holds(chunks, job, text)

  for number, chunk in text.chunks(chunk_bytes) {
    invariant holds_first(chunks, job, text, number)

    chunks.insert((job.0, job.1, number), copy chunk)
  }
}

// Removes as much of a job's text as one change may, and returns whether it's all gone.
pub fn erase_some(edit chunks: Chunks, job: (Text, Text)) -> Bool {
  claim if result {
    every number: Int { chunks.row((job.0, job.1, number)) is none }
  }

  chunks.remove_range(:under(job), limit: max_chunks_erased).size < max_chunks_erased
}

// Returns the first piece of this span, which ends with the span or with its chunk. Returns none if
// that has been erased.
pub fn read(chunks: Chunks, job: (Text, Text), span: Span) -> List<u8>? {
  require span.start < span.end

  // However long a page is, what's read of it has to fit in what's left when memory is full.
  claim if result is some(text) { 1 <= text.size <= min(65_536, span.size()) }
  claim every whole: List<u8> {
    if holds(chunks, job, whole) and span.end <= whole.size {
      result is some(text) and text == whole[span.start..span.start + text.size]
    }
  }

  chunk = try chunks.get((job.0, job.1, span.start / chunk_bytes))
  offset = span.start % chunk_bytes
  copy chunk[offset..min(chunk_bytes, offset + span.size())]
}
