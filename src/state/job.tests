test "an answer that comes after a refusal, or is about another page, changes nothing" {
  var job = Job { title: "report.txt", printer: "lobby", progress: Progress(2, 1) }
  job.record_answer(Place { copy_number: 1, index: 1 }, each(:printed, :refused), "9")
  job.record_fate(Place { copy_number: 1, index: 1 }, :printed, "9")
  expect job.is_in_line() and job.progress.confirmed == 0

  job.record_answer(Place { copy_number: 1, index: 0 }, :refused, "9")
  job.record_answer(Place { copy_number: 1, index: 0 }, :printed, "9")
  job.record_fate(Place { copy_number: 1, index: 0 }, :printed, "9")
  job.interrupt()
  expect job.trouble == :refused and job.progress.confirmed == 0
}
