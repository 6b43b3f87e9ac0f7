fn are_one_printer(a: Url, b: Url) -> Bool {
  not are_distinct(Map.of_pairs([("a", Printer(a)), ("b", Printer(b))]))
}

test "an address is one printer however it's spelled" {
  spelling: Url = each("http://lobby", "http://lobby/", "http://LOBBY", "http://lobby:80")
  expect are_one_printer("http://lobby", spelling)
  expect are_one_printer("https://hub/a", "https://hub:443/a/")
}

test "printers may share a host" {
  other: Url = each("http://hub:631/a", "http://hub/b", "http://hub/A", "http://hub/a?tray=2")
  expect not are_one_printer("http://hub/a", other)
}
