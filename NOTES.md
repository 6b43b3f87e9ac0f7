# Notes

## Open questions about the spec
None.

## Rules that must always hold
1. I get the pages that I selected, in ascending order, once in each copy. If I select a page that
   the document doesn't have, the job is rejected and nothing is printed. Changing the copy count
   changes nothing else that I ordered.
2. No page is skipped. Whatever happens to my job or to another, mine goes on at its first
   unacknowledged page, once I've released or moved it if it's held.
3. A page that was confirmed is never sent to any printer again.
4. A job's confirmed count never exceeds its page count times its copies, and never goes down.
5. No other job starts in the middle of mine, and nobody else's page lands in my pile, unless it's
   printed after the wait for it. A pile is what one stay in a printer's line has printed of my job.
6. A job that was accepted isn't lost, and is printed when its printer is ready, even if that closes
   connections or memory is full.
7. A page counts as confirmed only if the printer that my job is on at the time acknowledged that
   very page.
8. The count and the resume point that I'm shown are the saved ones. However often I move my job,
   its piles, in order, hold each confirmed page exactly once.
9. A job that's done stays so, and so does one that's refused, unless I move it.
10. No page gets more than three doubtful sends, unless I release its job or it changes lines.
11. No other desk can see, release, move or remove my job, or change its copy count. They see only
    its line's totals, and `queued` tells them that some job is ahead, but not whose or what it is.
12. I can delete my own job or account, however full the server's memory is, and its text is erased
    in the end. The owner has accepted the exceptions at memory's very edge that README.md lists.
13. A page that was sent to one printer goes to another only if the first refused it or answered 404
    for it, or it's listed in `unsure`.
14. Printers take jobs in the order that they joined the line. A moved job never overtakes one
    that's already in its new line, and a change of count never changes the order.
15. A repeat of a request that's remembered changes nothing.

## Other rules
### Uploads
- A selection may have spaces, overlaps and any order. Page 0, a backward range such as 5-3 and an
  empty item are rejected, and so is a form with an unknown field, or with any file but `document`.
  An upload's query string is ignored.
- A blank page counts if a form feed ends it. Line breaks after the last form feed aren't a page.
- A job's title is the first 255 bytes of its file's name.

### Printing
- The server doesn't start if two printers have one address. It can't tell if two different
  addresses lead to one printer, and rule 5 doesn't hold between those.
- An interrupted job is retried at most 10 s apart, and the jobs behind it wait. That includes one
  whose printer is no longer listed, or whose document can't be read.
- A refused job leaves the line, and the printer goes on to the next. Its `next` shows where it
  stopped.
- A released job is `printing`.
- At SIGTERM no new page is started, and one that's printing gets about 8 s to be acknowledged. So a
  printer that keeps no record prints a slower page twice, which the owner has accepted.
- A printer that prints a page and answers 500, or says 404 of a page that it has printed, makes no
  doubtful send, as the owner has decided. So it gets that page without limit, and the next job
  doesn't wait for it.
- A printer that keeps no record isn't sent a page while the disk is full or failing.

### The two-minute waits
- They run on while the spooler is stopped, and setting the date forward can end them early. If a
  move's wait is up when the spooler starts, the page is listed in `unsure` without asking again.
- The wait after a deletion, a move or a stop is made even if the page never went out. So behind a
  deleted job that had started, the next is `queued` for the two minutes if the printer is off or
  unlisted. Likewise, `unsure` may list a page that the old printer never got, if that's off, is
  unlisted or keeps no record.
- The wait after a doubtful send stalls a line even if it's empty, but not while the job itself is
  first in it. That job may also start there again, if it's moved back and no other is ahead of it.

### Moves and copy counts
- A moving job isn't held, so it can't be released. If it's deleted, the two minutes count from the
  deletion.
- A job that moves to an idle printer is `printing` at once. One whose new printer is unlisted
  during the wait still joins that line.
- A move whose body can't be read, or has no `printer`, gets a plain 400, after the check for 404.
  So does a change of count whose body has a bad `copies`, or any other field.
- A queued job that's lowered to just its confirmed copies is `done` on the printer that it was
  queued for. Its `unsure` keeps its entries, even one for a copy that's been dropped.
- A refused job isn't finished, so asking it for the count that it has gets 200.

### Deleting
- A job stays, even when it's done, until its desk deletes it.
- A deleted account's printing stops at once. Its jobs are removed moments later, in batches, and
  the wait for a page of theirs counts from then.
- A deleted job's text is erased in the background, and doesn't count toward a quota meanwhile.
  If the job had started, that begins after two minutes, so that a page on its way arrives whole.
  The text may then stay in the store's files for up to a day.

### Idempotency keys
- An upload's key lasts as long as its job. A repeat gets that job as it is now, and one with
  another document or selection gets 409. So does one with another printer or copy count than the
  upload first gave, whatever the job has now.
- A release, a move or a change of count is a repeat only if its key, path, query and body are the
  same, byte for byte. An empty key is no key, and a request that failed doesn't use its key up.
- Deleting a job under one of the keys that it keeps gets 409 `key_reused`. After a day, such a key
  may be used again about another job.
