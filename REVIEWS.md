# Reviews

## 2027-01-07, of 7b7f405

I ran the built server against fake printers on real sockets, and tried:
- odd counts, selections, file names, documents, printer names and keys, and a stranger's count change;
- printers that hang, drop connections, refuse a large page early or answer oddly, and 100 at once;
- about 1,000 jobs from four desks, with random count changes, moves, deletions, kills and SIGTERMs,
  on printers that keep a record. Every kept job's piles matched the trays, and no printer was sent
  a page that it had already;
- full memory, a job of 100,000 pages, a desk of 10,000 jobs, and data from the build at b24d3d6.

I didn't try a full disk, or anything that takes a day, such as a key that expires. I found one bug,
and none in changing a copy count.

### Bug: a page that was sent twice can land in another desk's pile
**Input.** Lobby keeps no record, and acknowledges each page 1 s after it arrives. Ann sends it 2
pages, and then Bob sends it 4. The connection drops once her page 2 has arrived, and lobby prints
that send 4.5 s later. Meanwhile it takes and prints other sends as usual. Nothing is moved or deleted.

**Right answer.** B1 to B4 lie together. Ann's page 2 may be printed twice, but rule 5 in NOTES.md
lets a page into another's pile only if its job was moved or deleted. README.md gives a printer two
minutes for a page, and doesn't ask it to print in the order that pages arrive.

**What it did.** The tray held A1, A2, B1, B2, **A2**, B3, B4, in both of two runs. Bob's report has
one pile of 4, and Ann's `unsure` is empty, so neither is warned. A kill and a restart in place of the
dropped connection does the same. It takes a printer that lets a later send overtake an earlier one.

### For the owner to decide
These are gaps that README.md or NOTES.md names. Each did as they say, and could hurt a user.
1. **A count can't be lowered to just the confirmed copies** (the open question in NOTES.md). With 2
   of 5 copies confirmed, asking for 2 got 409 for a held job, a refused one, and an interrupted one
   whose next page had never been sent. The desk has to print a third copy, or delete the job and
   lose its list of piles.
2. **A restart loop has no limit of three sends.** With a printer that keeps no record, eight kills
   during a send gave nine sheets of one page, and the job was still `printing`.
3. **A stop of over two minutes during a move prints a page twice,** even if the old printer keeps a
   record and has printed it. It wasn't asked. Lobby held A1, A2, hall held A2, A3, and `unsure` listed A2.
4. **A deleted job's page can land in the next job, whose desk isn't told.** That happened with a page
   printed 127 s after the deletion. With a printer that keeps no record, and a kill and restart just
   after the deletion, 4 s was enough: A1, B1, B2, B3, A2, B4.
5. **Two addresses for one printer mix jobs.** `localhost` and `127.0.0.1` gave A1, B1, A2, B2, A3, B3.

The owner has decided these already, and they still hold:
- A printer with no record that prints and answers 504, as one behind a gateway might, printed one
  page 15 times in two minutes, and its job wasn't held.
- After uploads had filled 128 MB, the server didn't start again under that limit, in both of two
  runs. It did with 256 MB.
- SIGTERM during a 12 s page printed it twice, on a printer that keeps no record.
