// Reads what a desk asks for from the form that it uploads.
import error
import multipart
import ./pagination { Span }
import ./progress { Copies }
import ./selection

// A page that's to be printed. `number` is its place in the whole document, counting from 1.
pub data Page { number: Int, span: Span }

// `pages` is the expanded selection.
pub data Order { printer: Text, pages: List<Page>, copies: Copies }

const field_names: List<Text> = ["printer", "pages", "copies"]

// Fails with a 4xx that says what's wrong.
pub fn read(fields: multipart.Fields, document: [u8]) -> Order {
  // Each part of the order is read from its own field of the form.
  claim if succeeds {
    result.printer == (fields.get("printer") else "")
      and result.copies == read_copies(fields.get("copies") else "")
      and result.pages == select_pages(find_pages(document), fields.get("pages") else "")
  }

  // A form with any other field is rejected.
  claim if succeeds {
    every field in fields.all { field.0 is "printer" | "pages" | "copies" }
  }

  // If a misspelled field were ignored, the whole document might be printed.
  if not fields.all.all(((name, _)) => field_names.has(name)) {
    fail error.bad_request("The form has an unknown field.", code: "unknown_field")
  }

  Order {
    printer: fields.get("printer") else "",
    pages: select_pages(find_pages(document), fields.get("pages") else ""),
    copies: read_copies(fields.get("copies") else ""),
  }
}

fn read_copies(text: Str) -> Copies {
  claim if succeeds {
    result == if text.is_blank() { 1 } else { selection.parse_number(text) else 0 }
  }

  if text.is_blank() { return 1 }
  if selection.parse_number(text) is some(number) and Copies.of(number) is some(copies) {
    return copies
  }

  fail error.bad_request("Ask for 1 to 10,000 copies.", code: "bad_copies")
}

fn find_pages(document: [u8]) -> List<Span> {
  claim if succeeds { pagination.are_pages(document, result) }

  pagination.split(document) catch e {
    fail match e {
      :empty => error.bad_request("The document has no pages.", code: "empty_document")
      :not_text => error.new(415, "The document has to be plain UTF-8 text.", code: "not_text")
      :too_many_pages => error.new(413, "The document has too many pages.", code: "too_many_pages")
    }
  }
}

// A blank selection, as a form's empty input sends, is the whole document.
fn select_pages(spans: [Span], text: Str) -> List<Page> {
  claim if succeeds {
    every page in result {
      1 <= page.number <= spans.size and page.span == spans[page.number - 1]
    }
  }

  claim if succeeds {
    every i in 1..result.size { result[i - 1].number < result[i].number }
  }

  // It has every page that's asked for and no other, and fails just if the selection is bad.
  claim if text.is_blank() { succeeds and result.size == spans.size }
  claim if not text.is_blank() {
    if selection.parse(text) is some(ranges)
        and every range in ranges { range.last <= spans.size } {
      succeeds and every number: Int {
        (any page in result { page.number == number }) == selection.selects(ranges, number)
      }
    } else {
      fails
    }
  }

  if text.is_blank() {
    return List.filled_by(spans.size, i => Page { number: i + 1, span: spans[i] })
  }

  ranges = selection.parse(text)
    else fail error.bad_request("Select pages as in 1-3,7,10-12.", code: "bad_selection")
  numbers = selection.expand(ranges, spans.size)
    else fail error.bad_request("The document ends at page {spans.size}.", code: "beyond_document")
  numbers.map(number => Page { number, span: spans[number - 1] })
}
