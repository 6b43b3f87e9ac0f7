# Notes

## Open questions about the spec
- **What is a page?** The spec names no document format. Here a document is UTF-8 text with a form
  feed between pages, as line printers take it. PDF and PostScript are refused, since cutting them
  at form feeds would print rubbish, and so is a file with a print driver's PJL header. Any other
  format that's valid text, such as RTF or HTML, is printed as its source.
- **How does a printer talk?** The spec names no protocol, so README.md defines a small one on HTTP.
- **What if a page is printed and its acknowledgment is lost?** The spooler can't tell that from a
  page that never arrived. So it asks the printer before it sends a page, and a page has the same id
  at every try. A printer that remembers no ids gets that one page again, which is better than a gap.
- **How long may a shutdown take?** About 8 s, so a printer that remembers no ids prints a slower
  page twice. The alternative is to wait up to two minutes for it.
- **In what order are copies printed?** They're collated: 1, 2, 3, 1, 2, 3. So the "expanded list"
  that a job resumes in is the selection, once for each copy.
- **Who may print?** The spec doesn't say, so anyone who can reach the server may sign up as a desk
  and use every printer. Keep it on the print room's own network. One desk can hold a printer with a
  billion pages, which only it can delete, and a few dozen can fill 1 GiB of memory. The alternative
  is an operator, who admits desks and can delete any job.
- **May a desk know that a printer is busy?** From `queued`, it can tell that some job is ahead of
  its own, but not whose or what it is. The alternative is one status for `queued` and `printing`.

## Rules that must always hold
1. I get the pages that I selected, in ascending order, once in each copy. If I select a page that
   the document doesn't have, the job is rejected and nothing is printed.
2. After any interruption, my job goes on at its first unacknowledged page, once I've released it if
   it's held. No page is skipped.
3. A page that was confirmed is never sent to a printer again.
4. A job's confirmed count never exceeds its page count times its copies, and never goes down.
5. Nobody else's pages land in the middle of my job, unless a deleted job's page is printed after
   the wait for it.
6. A job that was accepted isn't lost, and no other desk can see it or remove it.
7. A page counts as confirmed only if my job's own printer acknowledged that very page.
8. The count and the resume point that I'm shown are the saved ones.
9. A job that's done or refused stays so.
10. No page gets more than three doubtful sends, unless I release its job.
11. Holding, releasing and deleting never skip a page, resend a confirmed one, or let another job
    start in the middle of mine.
12. I can delete my own job or account, however full the server's memory is, and its text is erased
    in the end.

## Other rules
- A selection may have spaces, overlaps and any order. Page 0, a backward range such as 5-3 and an
  empty item are rejected, and so is a form with an unknown field, or with any file but `document`.
  An upload's query string is ignored.
- A blank page counts if a form feed ends it. Line breaks after the last form feed aren't a page.
- A form has at most 32 MiB, a document 100,000 pages, and a job 10,000 copies. A job's title is the
  first 255 bytes of its file's name.
- A job stays, even when it's done, until its desk deletes it. A desk may keep 10,000 jobs, with a
  million selected pages and 1 GiB of documents between them.
- When the server's memory is full, uploads get 507. Printing, releasing and deleting go on.
- A deleted account's printing stops at once. Its jobs are removed moments later, in batches, and
  the wait for a page of theirs counts from then.
- A deleted job's text is erased in the background, and doesn't count toward a quota meanwhile. It
  may then stay in the store's files for up to a day.
- An idempotency key lasts as long as its job. A repeat gets that job as it is now, and one with
  another document, printer, selection or copy count gets 409.
- The server doesn't start if two printers have one address. It can't tell if two different
  addresses lead to one printer, and rule 5 doesn't hold between those.
- Each printer takes its jobs in the order that they were submitted.
- A desk may have 100 event streams open, and gets 429 for another.
- An interrupted job is retried for as long as it takes, at most 10 s apart, and the jobs behind it
  wait. That includes one whose printer is no longer listed, or whose document can't be read.
- A released job is `printing`. A release that repeats an idempotency key gets the first reply, and
  gives no more sends.
- A doubtful send isn't counted if the spooler stops before it has saved the result.
- A refused job is over, and the printer goes on to the next. Its `next` shows where it stopped.
- A page that's on its way when its job is deleted may still be printed.
- The wait for a deleted job's page follows any job that was first in line, even if that page never
  went out. So if the printer is off or unlisted, the next job is `queued` for the two minutes.
- At SIGTERM no new page is started, and one that's printing gets about 8 s to be acknowledged.
