fn pages_of(text: Str, page_count: Size) -> List<Int>? { expand(try parse(text), page_count) }

test "a selection expands to its pages" {
  expect pages_of("1-3,7,10-12", 12) == [1, 2, 3, 7, 10, 11, 12]
  expect pages_of(" 2 - 3 , 05 ", 5) == [2, 3, 5]
  expect pages_of("4-4", 4) == [4]
}

test "the pages ascend and come once, however they were written" {
  expect pages_of("7,2-4,1-3,3,7", 9) == [1, 2, 3, 4, 7]
  expect pages_of("1-5,1-2,3", 9) == [1, 2, 3, 4, 5]
}

test "a selection is rejected if any page lies beyond the document" {
  expect pages_of(each("13", "1,13", "13,1", "10-13", "1-9223372036854775807"), 12) is none
}

test "a malformed selection is rejected" {
  expect parse(each("", ",", "1,", "1,,2", "-", "1-", "-2", "1-2-3", "1 2", "a", "+1", "1.5"))
    is none
  expect parse(each("0", "0-2", "3-2", "9223372036854775808", "1-99999999999999999999")) is none
}

type SmallPage = Int where 1 <= it <= 20

test "a written selection matches a plain model" (
  ends: List<(SmallPage, SmallPage)>,
  count: SmallPage,
) {
  if ends.is_empty() { return }

  var items = List<Text>(), wanted = Set<Int>()
  for (a, b) in ends {
    items.push(if a == b { "{a}" } else { "{min(a, b)}-{max(a, b)}" })
    for page in min(a, b)..=max(a, b) { wanted.add(page) }
  }

  text = items.join(",")
  expect pages_of(text, 20) == wanted.keys().sorted()
  expect (pages_of(text, count) is none) == wanted.any(page => page > count)
}
