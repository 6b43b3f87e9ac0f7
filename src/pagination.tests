fn texts(document: Str) -> List<Text> {
  split(document).map(page => document.bytes[page.start..page.end].utf8_lossy())
}

test "form feeds separate pages" {
  expect texts("one") == ["one"]
  expect texts("one\n\u{c}twö\n") == ["one\n", "twö\n"]
}

test "a blank page counts if a form feed ends it" {
  expect texts("\u{c}two\u{c}\n\u{c}") == ["", "two", "\n"]
}

test "the last form feed starts no page" {
  expect texts("one\u{c}{each("", "\n", "\r\n\r\n")}") == ["one"]
}

test "a document with no pages is refused" { expect split(each("", "\r\n")) fails :empty }

test "a document that isn't plain text is refused" {
  expect split(each("%PDF-1.7\n", "%!PS-Adobe-3.0\n", "a\u{0}b")) fails :not_text
  expect split([0x61, 0xff]) fails :not_text
}

test "PostScript is refused as a print driver writes it" {
  expect split("\u{4}%!PS-Adobe-3.0\nshowpage\n") fails :not_text
  expect split("%!\nshowpage\n") fails :not_text
}

test "PostScript is refused with a gap in its mark, and so is a job that begins with a reset" {
  expect split(each("%! PS", "%!ps", "%!\tPs-Adobe-3.0") + "\nshowpage\n") fails :not_text
  resets = "\u{1b}E".repeat(each(1, 2))
  expect split(resets + each("\u{1b}%-12345X@PJL\r\n", "%!PS\n")) fails :not_text
}

// What editors, mailers and print drivers put before a file's own first line.
table Lead        | text: Str {
  byte_order_mark | "\u{feff}"
  blank_line      | "\r\n"
  indent          | " \t"
  end_of_job      | "\u{4}"
  reset           | "\u{1b}E"
  job_header      | "\u{1b}%-12345X@PJL JOB\r\n"
}

test "PDF and PostScript are refused, whatever leads up to their marks" (leads: List<Lead>) {
  start = leads.map(lead => lead.text).join("")
  for mark in ["%PDF-1.4\n", "%!PS-Adobe-3.0\n", "%!\n", "%!\r\n"] {
    expect split("{start}{mark}showpage\n") fails :not_text
  }
}

table Blank | text: Str {
  space     | " "
  tab       | "\t"
}

test "PostScript is refused however its mark is spaced or capitalized" (
  leads: List<Lead>,
  gap: List<Blank>,
) {
  start = leads.map(lead => lead.text).join("") + "%!" + gap.map(blank => blank.text).join("")
  for name in ["PS", "Ps", "pS", "ps"] { expect split(start + name) fails :not_text }
}

test "text that only resembles them is printed" {
  text = each(
    "%!TEX root = a",
    "%! TeX program = b",
    "% PDF",
    "See\n%PDF-1.4",
    "\u{feff}\n a",
    " ",
    "About %!PS files",
    "%! P S",
    "%! \nPS",
    "%pdf-",
    "\u{1b}[1mlog",
    "\u{1b}Ehello",
    "\u{1b}E",
    "\u{1b}e%!PS",
    "E%!PS",
    "\u{1b} E%!PS",
  )

  expect texts(text) == [text]
}

test "a document has at most 100,000 pages" {
  expect split("\u{c}".repeat(100_000)).size == 100_000
  expect split("\u{c}".repeat(100_000) + "a") fails :too_many_pages
}

test "pages that are joined are found again" (drawn: List<Text>) {
  pages = (drawn + ["last"]).map(text => text.replace("\u{c}", "").replace("\u{0}", ""))
  expect texts(("first\u{c}" + pages.join("\u{c}")))[1..] == pages
}
