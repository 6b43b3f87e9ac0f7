test "any part of a text is read back, even at the edge of a chunk" {
  text = List.filled_by(2 * chunk_bytes + each(0, 1), i => u8(i % 251))
  var chunks: Chunks = store.Table()
  add(edit chunks, ("ann", "1"), text)
  edges = [0, 1, chunk_bytes - 1, chunk_bytes, chunk_bytes + 1, text.size]
  for start in edges {
    for end in edges {
      if start <= end {
        var found = List<u8>()
        while start + found.size < end {
          rest = Span { start: start + found.size, end }
          found.extend(read(chunks, ("ann", "1"), rest) else panic("nothing has been erased"))
        }

        expect found == text[start..end]
      }
    }
  }
}

test "erasing a text removes all of it, and no other" {
  size = chunk_bytes * each(1, max_chunks_erased, 9) + each(-1, 0, 1)
  var chunks: Chunks = store.Table()
  add(edit chunks, ("ann", "1"), List.filled(size, u8(0)))
  add(edit chunks, ("ann", "2"), "other")
  while not erase_some(edit chunks, ("ann", "1")) {}
  expect chunks.all().keys() == [("ann", "2", 0)]
}
