# Notes

## Open questions about the spec
None.

Decided by the owner:
- **A document is UTF-8 text with a form feed between pages.** PDF and PostScript are refused, and
  so is a file with a print driver's PJL header. Any other format that's valid text, such as RTF or
  HTML, is printed as its source.
- **Printers talk the protocol in README.md.** The spooler asks before it sends a page, and a
  printer that keeps no record gets a page that's in doubt again, which is better than a gap.
- **Copies are collated:** 1, 2, 3, 1, 2, 3. So the "expanded list" that a job resumes in is the
  selection, once for each copy.
- **A shutdown takes about 8 s,** so a printer that keeps no record prints a slower page twice.
- **Anyone who can reach the server may sign up** and use every printer, so keep it on the print
  room's own network. There's no operator, so only its own desk can release, move or delete a job
  that holds up a printer.
- **Other desks see a line's totals,** and `queued` tells a desk that some job is ahead of its own,
  but not whose or what it is.
- **There's no limit on all desks' pages together.** Uploads stop where the store stops them.
  README.md says what can fail at memory's very edge, despite rule 12, and how to cure it.
- **A printer that misreports isn't held.** One that prints a page and answers 500, or says 404 of a
  page that it has printed, makes no doubtful send, so it gets that page without limit, and the
  next job doesn't wait for it.
- **Only a `queued` job may be lowered to just its confirmed copies.** Any other gets 409, so its
  desk has to take one more copy or delete it. The next copy's first page may be on its way (rule
  5), or a refused job would turn `done` without a move (rule 9).

## Rules that must always hold
1. I get the pages that I selected, in ascending order, once in each copy. If I select a page that
   the document doesn't have, the job is rejected and nothing is printed.
2. After any interruption, my job goes on at its first unacknowledged page, once I've released or
   moved it if it's held. No page is skipped.
3. A page that was confirmed is never sent to any printer again.
4. A job's confirmed count never exceeds its page count times its copies, and never goes down.
5. Nobody else's page lands in my pile, unless it's printed after the wait for it. A pile is what
   one stay in a printer's line has printed of my job.
6. A job that was accepted isn't lost, and no other desk can see it, move it or remove it. They see
   only its line's totals.
7. A page counts as confirmed only if the printer that my job is on at the time acknowledged that
   very page.
8. The count and the resume point that I'm shown are the saved ones.
9. A job that's done stays so, and so does one that's refused, unless I move it.
10. No page gets more than three doubtful sends, unless I release its job or it changes lines.
11. Holding, releasing and deleting never skip a page, resend a confirmed one, or let another job
    start in the middle of mine.
12. I can delete my own job or account, however full the server's memory is, and its text is erased
    in the end.
13. However often I move my job, its piles, in order, hold each confirmed page exactly once.
14. A page that was sent to one printer goes to another only if the first refused it or answered 404
    for it, or it's listed in `unsure`.
15. Printers take jobs in the order that they joined the line, so a moved job never overtakes one
    that's already in its new line.
16. Only my own desk can change my job's copy count, and nothing else that I ordered changes with it.
17. Changing the count never skips a page, or changes the order of a line.
18. My accepted job is printed when its printer is ready, even if that closes connections or memory
    is full.
19. A repeat of a request that's remembered changes nothing.

## Other rules
- A selection may have spaces, overlaps and any order. Page 0, a backward range such as 5-3 and an
  empty item are rejected, and so is a form with an unknown field, or with any file but `document`.
  An upload's query string is ignored.
- A blank page counts if a form feed ends it. Line breaks after the last form feed aren't a page.
- A form has at most 32 MiB, a document 100,000 pages, and a job 10,000 copies. A job's title is the
  first 255 bytes of its file's name.
- A job stays, even when it's done, until its desk deletes it. A desk may keep 10,000 jobs, with a
  million selected pages and 1 GiB of documents between them.
- When the server's memory is full, uploads get 507. Printing goes on, however large the page, and
  so do releasing, moving, deleting and changing a copy count.
- A deleted account's printing stops at once. Its jobs are removed moments later, in batches, and
  the wait for a page of theirs counts from then.
- A deleted job's text is erased in the background, and doesn't count toward a quota meanwhile.
  If the job had started, that begins after two minutes, so that a page on its way arrives whole.
  The text may then stay in the store's files for up to a day.
- An upload's idempotency key lasts as long as its job. A repeat gets that job as it is now, and one
  with another document or selection gets 409. So does one with another printer or copy count than
  the upload first gave, whatever the job has now.
- The server doesn't start if two printers have one address. It can't tell if two different
  addresses lead to one printer, and rule 5 doesn't hold between those.
- A desk may have 100 event streams open, and gets 429 for another.
- An interrupted job is retried for as long as it takes, at most 10 s apart, and the jobs behind it
  wait. That includes one whose printer is no longer listed, or whose document can't be read.
- A released job is `printing`.
- A release, a move or a change of count is a repeat only if its key, path, query and body are the
  same, byte for byte. An empty key is no key, and a request that failed doesn't use its key up.
- Deleting a job under one of the keys that it keeps gets 409 `key_reused`. After a day, such a key
  may be used again about another job.
- A doubtful send isn't counted if the spooler stops before it has saved the result.
- The wait after a doubtful send stalls a line even if it's empty, but not while the job itself is
  first in it. That job may also start there again, if it's moved back and no other is ahead of it.
- The wait after a doubtful send runs on while the spooler is stopped. One that follows a stop is
  made even if the page was just about to go out. Sends from before the upgrade have no wait.
- Setting the date forward can end any of the two-minute waits early.
- A printer that keeps no record isn't sent a page while the disk is full or failing.
- A refused job leaves the line, and the printer goes on to the next. Its `next` shows where it
  stopped.
- A page that's on its way when its job is deleted may still be printed.
- The wait for a deleted job's page follows any job that had started, even if that page never went
  out. So if the printer is off or unlisted, the next job is `queued` for the two minutes.
- A move's wait doesn't know whether the page went out either. So `unsure` may list a page that the
  old printer never got, if that printer is off, is unlisted or keeps no record.
- A move's two minutes run on while the spooler is stopped. If they're up when it starts, the page
  is listed in `unsure` with no further question.
- A moving job isn't held, so it can't be released. If it's deleted, the two minutes count from the
  deletion.
- A job that moves to an idle printer is `printing` at once. One whose new printer is unlisted
  during the wait still joins that line.
- A move whose body can't be read, or has no `printer`, gets a plain 400, after the check for 404.
  So does a change of count whose body has a bad `copies`, or any other field.
- A count that would leave out a confirmed page is refused, and isn't rounded up to one that fits.
- A queued job that's lowered to just its confirmed copies is `done` at once, on the printer that it
  was queued for. Its `unsure` keeps its entries, even one for a copy that's been dropped.
- A refused job isn't finished, so asking it for the count that it has gets 200.
- At SIGTERM no new page is started, and one that's printing gets about 8 s to be acknowledged.
