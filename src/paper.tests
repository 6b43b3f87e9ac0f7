// Compares a job's piles and unsure pages with what the fake printers have seen.
import server/scenarios { Peers, Reply }
import ./print_room { FakePrinters }

with scenarios, Peers = FakePrinters {}

// `expanded` has the copy and the page of each of the job's sheets.
pub fn check(report: Reply, expanded: [(Int, Int)]) {
  ids = expanded.map(((copy_number, page)) => "{report.text_at("id")}-{copy_number}-{page}")

  // The piles, in order, hold each confirmed page once, and their printers have printed them.
  var start = 0
  for i in 0..report.int_at("piles.size") {
    (printer, count) = (report.text_at("piles.{i}.printer"), report.int_at("piles.{i}.count"))
    expect count > 0 and expanded[start] == sheet_at(report, "piles.{i}.first")
    for id in ids[start..start + count] { expect has_printed(printer, id) }
    start += count
  }

  expect start == report.int_at("confirmed")

  // A page only goes to a second printer if the first hasn't printed it, or it's listed as unsure.
  unsure = List.filled_by(report.int_at("unsure.size"), i => {
    (report.text_at("unsure.{i}.printer"), sheet_at(report, "unsure.{i}"))
  })

  for i, id in ids {
    sends = Peers.sent.filter(page => page.id == id)
    for later in 1..sends.size {
      first = sends[later - 1].printer
      if sends[later].printer != first and has_printed(first, id) {
        expect unsure.has((first, expanded[i]))
      }
    }
  }
}

fn sheet_at(report: Reply, path: Str) -> (Int, Int) {
  (report.int_at("{path}.copy"), report.int_at("{path}.page"))
}

fn has_printed(printer: Str, id: Str) -> Bool {
  Peers.printed.any(page => page.printer == printer and page.id == id)
}
