type Few = Int where 1 <= it <= 6

test "a job goes through its pages once for each copy" (page_count: Few, copies: Few) {
  var progress = Progress(page_count, copies)
  for copy_number in 1..=copies {
    for index in 0..page_count {
      expect progress.next() == Place { copy_number, index }
      progress.confirm(Place { copy_number, index })
    }
  }

  expect progress.next() is none and progress.confirmed == page_count * copies
}

test "a repeated or early acknowledgment isn't counted" {
  var progress = Progress(2, 2)
  for _ in 0..2 { progress.confirm(Place { copy_number: 1, index: 0 }) }
  progress.confirm(Place { copy_number: 2, index: 1 })
  expect progress.confirmed == 1 and progress.next() == Place { copy_number: 1, index: 1 }
}

test "an acknowledgment after the last page isn't counted" {
  var progress = Progress(1, 1)
  for copy_number in [1, 1, 2] { progress.confirm(Place { copy_number, index: 0 }) }
  expect progress.confirmed == 1
}
