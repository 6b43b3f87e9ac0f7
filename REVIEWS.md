# Reviews

## 2027-01-07, of 7b7f405

I ran the built server against fake printers on real sockets, and tried:
- odd counts, selections, file names, documents, printer names and keys, and a stranger's count change;
- printers that hang, drop connections, refuse a large page early or answer oddly, and 100 at once;
- about 1,000 jobs from four desks, with random count changes, moves, deletions, kills and SIGTERMs,
  on printers that keep a record. Every kept job's piles matched the trays, and no printer was sent
  a page that it had already;
- full memory, a job of 100,000 pages, a desk of 10,000 jobs, and data from the build at b24d3d6.

I didn't try a full disk, or anything that takes a day, such as a key that expires. I found one bug,
and none in changing a copy count.

### Bug: a page that was sent twice can land in another desk's pile
**Input.** Lobby keeps no record, and acknowledges each page 1 s after it arrives. Ann sends it 2
pages, and then Bob sends it 4. The connection drops once her page 2 has arrived, and lobby prints
that send 4.5 s later. Meanwhile it takes and prints other sends as usual. Nothing is moved or deleted.

**Right answer.** B1 to B4 lie together. Ann's page 2 may be printed twice, but rule 5 in NOTES.md
lets a page into another's pile only if its job was moved or deleted. README.md gives a printer two
minutes for a page, and doesn't ask it to print in the order that pages arrive.

**What it did.** The tray held A1, A2, B1, B2, **A2**, B3, B4, in both of two runs. Bob's report has
one pile of 4, and Ann's `unsure` is empty, so neither is warned. A kill and a restart in place of the
dropped connection does the same. It takes a printer that lets a later send overtake an earlier one.

### For the owner to decide
These are gaps that README.md or NOTES.md names. Each did as they say, and could hurt a user.
1. **A count can't be lowered to just the confirmed copies** (the open question in NOTES.md). With 2
   of 5 copies confirmed, asking for 2 got 409 for a held job, a refused one, and an interrupted one
   whose next page had never been sent. The desk has to print a third copy, or delete the job and
   lose its list of piles.
2. **A restart loop has no limit of three sends.** With a printer that keeps no record, eight kills
   during a send gave nine sheets of one page, and the job was still `printing`.
3. **A stop of over two minutes during a move prints a page twice,** even if the old printer keeps a
   record and has printed it. It wasn't asked. Lobby held A1, A2, hall held A2, A3, and `unsure` listed A2.
4. **A deleted job's page can land in the next job, whose desk isn't told.** That happened with a page
   printed 127 s after the deletion. With a printer that keeps no record, and a kill and restart just
   after the deletion, 4 s was enough: A1, B1, B2, B3, A2, B4.
5. **Two addresses for one printer mix jobs.** `localhost` and `127.0.0.1` gave A1, B1, A2, B2, A3, B3.

The owner has decided these already, and they still hold:
- A printer with no record that prints and answers 504, as one behind a gateway might, printed one
  page 15 times in two minutes, and its job wasn't held.
- After uploads had filled 128 MB, the server didn't start again under that limit, in both of two
  runs. It did with 256 MB.
- SIGTERM during a 12 s page printed it twice, on a printer that keeps no record.

## 2027-01-07, a second review, of 9aa3082

I looked where the review above didn't. Against the built server, on real sockets, I tried:
- printers that speak HTTP in 14 different ways, a page that takes 110 s, and addresses with a path
  or a query;
- large pages when memory is full, and eight desks sending the largest upload while four printers print;
- events after a long quiet, 101 streams, paging through jobs while deleting them, 30 repeats of one
  upload at once, and a deleted account's name taken again;
- a second server on the same data, each data file cut short, and data reached through a link.

In scenes that I didn't commit, on the simulated clock and disk, I tried keys that are a day old, the
clock set back or forward an hour, and a disk that's full or failing. I found three bugs. None of
them skipped a page, resent a confirmed one or lost a job.

### Bug: a printer that closes each connection may never get a page
**Input.** Lobby answers as README.md asks, in HTTP/1.1 with a `Content-Length`. It closes the
connection 5 ms after each answer, and sends no `Connection: close`. In Python's `http.server`, that's
`protocol_version = "HTTP/1.1"`, and `time.sleep(0.005); self.close_connection = True` after each
answer. Ann sends it 3 pages, and then Bob sends it 1.

**Right answer.** The tray holds A1, A2, A3, B1. HTTP lets a server close a connection at any time,
README.md doesn't ask a printer to keep one open, and SPEC.md has a job go on after a dropped one.

**What it did.** Nothing was printed in three minutes, and Bob's job stayed `queued`.
- If lobby keeps a record, it answered 21 questions with 404 and never got a `PUT`. Ann's job stayed
  `interrupted`, with `confirmed` 0.
- If it keeps none, her job was `held` for three doubtful sends, none of which it had read. After a
  release it was held again, with nothing printed.

Closing after 1 ms or 20 ms did the same, and closing at once let 3 of 10 pages through in two
minutes. With `Connection: close`, or in HTTP/1.0, every page was printed.

### Bug: a large page stops its printer's line when memory is full
**Input.** `STET_MEMORY=512M`, as README.md advises. Lobby is busy, and answers 503. Ann sends it 10 MB
of text with no form feed, such as a log, and Bob sends it a memo. Both get 201. Other desks then
send documents of 100,000 tiny pages to a printer that's off, until the 138th gets 507. Lobby is
then ready.

**Right answer.** Both jobs are printed. NOTES.md says that printing goes on when memory is full, and
README.md's list of what can fail at memory's edge doesn't have printing.

**What it did.** Lobby got no page in three minutes. Ann's job stayed `interrupted`, as if the printer
were at fault, and Bob's stayed `queued`. The log said "it ran out of memory" at each try. A restart
under the same limit didn't help, and one with 1 GB printed both. Pages of 20, 30 and 32 MB did the
same, and pages of up to 4 MB were printed.

### Bug: after a day, a repeated release, move or change of count is made again
**Input.** Ann's job is `held`, on a printer that never acknowledges its page. She releases it with
the idempotency key `r`, asks for 50 copies with the key `c`, and then asks for 2 with no key. The
job is held again. Her client repeats the two keyed requests 25 hours later. I saw this in a scene.

**Right answer.** The job keeps 2 copies, and nothing more is sent. NOTES.md says that a key lasts as
long as its job, and that such a repeat gets the first reply and isn't made again.

**What it did.** The job had 50 copies, and its page was sent three more times. Likewise, a refused
job that she'd moved to hall with a key, and then to annex, went back to hall. At 23 hours the release
and the count were still taken as repeats, and so was an upload at 25.

### For the owner to decide
These are in addition to the five above.
1. **A full disk stops all printing, and no desk is shown that.** In a scene, a job said `printing`
   for five hours with nothing sent, and its line wasn't `stalled`. Deleting a job, moving one and
   changing a count each got 507, so no desk could make room. Once there was room, every page was
   printed once. Neither README.md nor NOTES.md says what a full disk does.
2. **512 MiB has room for only two of the largest uploads at once.** On an empty server, a third and a
   fourth got 507, which says to ask for less, though the same upload worked a moment later. With
   eight desks retrying for two minutes while four printers printed, 3 of 749 got through.
3. **Some PostScript and PJL files are still printed as their source.** One that begins `%! PS`, and
   one with `ESC E` before its PJL header, each got 201 and were sent to the printer.
