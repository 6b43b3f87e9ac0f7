// Page selections, such as "1-3,7,10-12".

// Pages count from 1, and a range includes both ends.
pub data Range { first: Int, last: Int } where 1 <= first <= last

// Returns none unless the text is one or more pages or ranges, with commas between them.
pub fn parse(text: Str) -> List<Range>? {
  // No item is dropped or added.
  claim if result is some(ranges) {
    every item in text.split(',') { parse_range(item) is some(range) and ranges.has(range) }
  }

  claim if result is some(ranges) {
    every range in ranges {
      any item in text.split(',') { parse_range(item) == range }
    }
  }

  claim if result is none {
    any item in text.split(',') { parse_range(item) is none }
  }

  var ranges = List<Range>()
  for item in text.split(',') { ranges.push(try parse_range(item)) }
  ranges
}

fn parse_range(item: Str) -> Range? {
  (left, right) = item.cut('-')
  first = try parse_number(left)
  last = try parse_number(right else left)
  if 1 <= first <= last { Range { first, last } } else { none }
}

// A page or a range is read as it was written.
pub proof fn range_reads_back(first: Int, last: Int) {
  require 1 <= first <= last
  claim parse_range("{first}") == Range { first, last: first }
  claim parse_range("{first}-{last}") == Range { first, last }
}

// Reads digits, with no sign. There may be spaces around them.
pub fn parse_number(text: Str) -> Int? { Int.of(try text.trim().to_u64()) }

pub spec fn selects(ranges: [Range], page: Int) -> Bool {
  any range in ranges { range.first <= page <= range.last }
}

// Returns the selected pages of a document that has `page_count` of them, or none if any lies
// beyond it. The work doesn't depend on how long the ranges are, or how much they overlap.
pub fn expand(ranges: [Range], page_count: Size) -> List<Int>? {
  claim (result is none) == any range in ranges { range.last > page_count }
  claim if result is some(pages) {
    every i in 0..pages.size {
      every j in i + 1..pages.size { pages[i] < pages[j] }
    }
  }

  claim if result is some(pages) {
    every page: Int { pages.has(page) == selects(ranges, page) }
  }

  claim if result is some(pages) {
    every page in pages { 1 <= page <= page_count }
  }

  // For each page, the end of the longest range that starts there, or 0 if none does.
  var longest = List.filled(page_count + 1, 0)
  for at, range in ranges {
    invariant every done in ranges[..at] {
      done.last <= page_count and done.last <= longest[done.first]
    }

    invariant every start, end in longest {
      end == 0 or any done in ranges[..at] { done.first == start and done.last == end }
    }

    if range.last > page_count { return none }
    longest[range.first] = max(longest[range.first], range.last)
  }

  var pages = List<Int>(), reach = 0
  for page in 1..page_count + 1 {
    // `reach` is the furthest end of the ranges that start before this page.
    invariant every range in ranges {
      if range.first < page { range.last <= reach }
    }

    invariant reach == 0 or any range in ranges { range.first < page and range.last == reach }

    // `pages` has just the selected pages that come before this one.
    invariant every other: Int {
      pages.has(other) == (other < page and selects(ranges, other))
    }

    reach = max(reach, longest[page])
    if page <= reach { pages.push(page) }
  }

  pages
}
