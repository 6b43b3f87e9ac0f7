// Keeps each job's text on disk, in chunks, so that a page can be read without the rest.
import server/store
import ./pagination { Span }

const chunk_bytes = 65_536

// A chunk's key is its job's key, and then its number.
pub type Chunks = store.Table<(Text, Text, Int), List<u8>, store.OnDisk>

pub fn add(edit chunks: Chunks, job: (Text, Text), text: [u8]) {
  for number, chunk in text.chunks(chunk_bytes) {
    chunks.insert((job.0, job.1, number), copy chunk)
  }
}

// `size` is that of the text that was added.
pub fn remove(edit chunks: Chunks, job: (Text, Text), size: Size) {
  for number in 0..size.ceil_div(chunk_bytes) { chunks.remove((job.0, job.1, number)) }
}

pub fn read(chunks: Chunks, job: (Text, Text), span: Span) -> List<u8> {
  var text = List<u8>(), at: Int = span.start
  while at < span.end {
    chunk = chunks.get((job.0, job.1, at / chunk_bytes)) else panic("a job has all of its text")
    offset = at % chunk_bytes
    length = min(chunk_bytes - offset, span.end - at)
    text.extend(chunk[offset..offset + length])
    at += length
  }

  text
}
