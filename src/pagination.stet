// Finds the pages of a document, which is text with a form feed between pages.

pub const max_pages = 100_000

const form_feed: u8 = 12

// Where a page's text is in the document. It leaves out the form feeds around it.
pub data Span { start: Size, end: Size } where start <= end

pub fn Span.size(self) -> Size { @end - @start }

pub type Unprintable = empty | not_text | too_many_pages

// How PDF, PostScript and a print driver's PJL header begin. They can be all ASCII, but their form
// feeds aren't page breaks. A line such as "%!TEX" is ordinary text.
const format_marks: List<Text> = ["%PDF-", "%!\n", "%!\r", "\u{1b}%-12345X"]

const blanks = ascii_set(" \t")

fn begins_with_mark(text: [u8]) -> Bool {
  if format_marks.any(mark => text.starts_with(mark)) { return true }
  rest = text.strip_prefix("%!") else return false
  rest[rest.skip(0, blanks)..].first_items(2).equals_no_case_ascii("PS")
}

// What may come before a mark, besides white space: a driver's Ctrl-D or its reset, which is ESC E,
// or a byte order mark.
const paddings: List<Text> = ["\u{4}", "\u{1b}E", "\u{feff}"]

fn is_plain_text(document: [u8]) -> Bool {
  if document.utf8() is none or document.has(0) { return false }

  var start = 0
  while document.decode_char(start) is some((char, size)) {
    start += if char.is_space() {
      size
    } else {
      paddings.first_where(padding => document[start..].starts_with(padding))?.size else break
    }
  }

  not begins_with_mark(document[start..])
}

// Where the page after these begins, which is just past the form feed that ends the last.
spec fn next_start(pages: [Span], count: Int) -> Int {
  if 1 <= count <= pages.size { pages[count - 1].end + 1 } else { 0 }
}

// Whether these are the document's first pages: each begins where the one before it left off, and
// runs up to the next form feed or the document's end.
spec fn are_first_pages(document: [u8], pages: [Span]) -> Bool {
  every i, page in pages {
    page.start == next_start(pages, i)
      and page.start < document.size
      and page.end <= document.size
      and (page.end == document.size or document[page.end] == 12)
      and every at in page.start..page.end { document[at] != 12 }
  }
}

// Whether these are all of the document's pages, so that only line breaks are left after them.
pub spec fn are_pages(document: [u8], pages: [Span]) -> Bool {
  are_first_pages(document, pages)
    and every at in next_start(pages, pages.size)..document.size { document[at] is '\r' | '\n' }
}

// Returns the pages in order, so that page 1 is the first item.
pub fn split(document: [u8]) -> List<Span> {
  claim if succeeds { 1 <= result.size <= max_pages }
  claim if succeeds {
    every page in result { page.end <= document.size }
  }

  claim if succeeds { are_pages(document, result) }

  if not is_plain_text(document) { fail Unprintable.not_text }

  var pages = List<Span>(), start: Size = 0

  // Editors end a file with a line break, and one after the last form feed isn't worth a sheet.
  while start < document.size and not document[start..].all(byte => byte is '\r' | '\n') {
    invariant are_first_pages(document, pages) and start == next_start(pages, pages.size)

    if pages.size == max_pages { fail Unprintable.too_many_pages }
    end = start + document[start..].find_or_end(form_feed)
    pages.push(Span { start, end })
    start = end + 1
  }

  if pages.is_empty() { fail Unprintable.empty }
  pages
}
