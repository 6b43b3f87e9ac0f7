expect pile_ranges([], "lobby", 0).is_empty()
expect pile_ranges([], "lobby", 4) == [PileRange { printer: "lobby", start: 0, count: 4 }]

test "a stay in which no page was confirmed leaves no pile" {
  past = [("hall", 0), ("lobby", 2), ("hall", 2), ("lobby", 5)].map(((printer, end)) => {
    Stay { printer, end, is_unsure: false }
  })

  expect pile_ranges(past, "annex", 5) == [
    PileRange { printer: "lobby", start: 0, count: 2 },
    PileRange { printer: "lobby", start: 2, count: 3 },
  ]
}
