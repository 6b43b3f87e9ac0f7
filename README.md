# Page-resumable print spooler

This is an HTTP service for a print room, where many people share a few printers. Each person signs
in as a *desk*, uploads a document, chooses its pages and a number of copies, and watches it print.
A document is UTF-8 text with a form feed between pages. Copies are collated, so two copies of three
pages come out as 1, 2, 3, 1, 2, 3.

The spooler sends a printer one page at a time, and a page is *confirmed* once the spooler has saved
the printer's acknowledgment of it. If the spooler is stopped or a connection drops, the job goes on
at its first unacknowledged page, so no paper is wasted on confirmed ones. Each printer has a *line*
of jobs, which it takes in order.

NOTES.md has the rules that must always hold, and the finer points that this page leaves out.

## Running it

Build it and the fake printer, and start both:

    stet build src/main.stet -o tmp/spooler
    stet build demo/fake_printer.stet -o tmp/fake_printer
    tmp/fake_printer &
    PRINTERS=demo/printers.json tmp/spooler &

Sign up as a desk, submit a job and watch it. Stop and start either program meanwhile, if you like.

    TOKEN=$(curl -s --retry 5 --retry-connrefused 127.0.0.1:8080/join \
      --json '{"name": "ann", "password": "a long password"}' | sed 's/.*"token":"\([^"]*\)".*/\1/')
    printf 'This is page %s.\n\f' $(seq 12) > tmp/report.txt
    JOB=$(curl -s 127.0.0.1:8080/jobs -H "Authorization: Bearer $TOKEN" -F document=@tmp/report.txt \
      -F printer=lobby -F pages=1-3,7,10-12 -F copies=2 | cut -d '"' -f 4)
    curl -sN 127.0.0.1:8080/jobs/$JOB/events -H "Authorization: Bearer $TOKEN" --max-time 20 |
      while read -r line; do
        case $line in *changed*) curl -s 127.0.0.1:8080/jobs/$JOB -H "Authorization: Bearer $TOKEN"; echo; esac
      done

The settings are `PRINTERS` (a file like demo/printers.json, by default printers.json), `DATA` (the
folder for its data, by default data), `HOST` (127.0.0.1), `PORT` (8080), `HOSTS` (the names that it
answers to) and `STET_MEMORY` (its memory limit, such as `1G`). List each printer once.

Anyone who can reach the server may sign up and use every printer, so keep it on the print room's
own network. There's no operator, so only its own desk can release, move or delete a job that holds
up a printer.

## Routes

| Route | What it does |
|-|-|
| `POST /join`, `POST /login` | Take `name` and `password`, and return a `token` for the routes below |
| `POST /logout`, `DELETE /me` | End the session, or delete the account and its jobs |
| `GET /printers` | Lists the printers' names |
| `GET /printers/NAME` | Shows the totals of a printer's line (see below) |
| `POST /jobs` | Takes a multipart form with the file `document`, `printer`, `pages` (all, if blank) and `copies` (1, if blank). Send an `idempotency-key` header to make a retry safe |
| `GET /jobs` | Lists the desk's jobs, newest first. Takes `limit`, and `from`, which is the last reply's `next` |
| `GET /jobs/ID` | Shows a job |
| `GET /jobs/ID/events` | Sends a server-sent event, `changed`, at once and whenever the job changes. Read the job again at each. The stream ends if the job is deleted |
| `POST /jobs/ID/release` | Lets a held job go on at the same page, which gets three more sends, and returns the job. One that isn't held gets 409 `not_held` |
| `POST /jobs/ID/move` | Takes `printer`, moves the job to the back of its line, and returns the job without waiting (see below) |
| `POST /jobs/ID/copies` | Takes `copies`, makes that the job's count of copies in all, and returns the job without waiting (see below) |
| `DELETE /jobs/ID` | Stops a job and deletes it, even when the server's memory is full. Its text is erased afterward |

A job looks like this. `page_count` is how many pages were selected, and `next` is the resume point,
or null once it's done.

    {"id":"…","title":"report.txt","printer":"lobby","moving_to":null,"status":"printing",
     "page_count":7,"copies":2,"total":14,"confirmed":3,"next":{"page":7,"copy":1},
     "piles":[{"printer":"lobby","first":{"page":1,"copy":1},"count":3}],"unsure":[]}

Its status is `queued` (behind another job, or a page of one that has left the line), `printing`,
`interrupted` (it's being retried), `held` or `moving` (see below), `done`, or `refused` (the
printer won't take its next page).

## What counts as text

A document gets 415 `not_text` if it isn't UTF-8, has a zero byte, or begins with one of these:
- `%PDF-`.
- `%!` and then a line break.
- `%!`, any spaces or tabs, and `PS` in either case.
- `ESC %-12345X`, which begins a PJL header. `ESC` is the byte 27, with no space after it.

Any white space, Ctrl-D, byte order mark or `ESC E` before such a mark is passed over. Nothing else
is guessed at, so other text, such as RTF, HTML, `%! TeX`, or `ESC E` and `hello`, is printed byte
for byte.

## Moving a job

To choose a printer, look at its line. `pages` is its jobs' unconfirmed pages, counting copies. It's
`stalled` while its first job is `interrupted`, `held` or `moving`, or while it waits for a page of
a job that has left it.

    {"name":"lobby","jobs":2,"pages":10,"stalled":true}

A moved job keeps its id and count, and goes on at its first unacknowledged page.
- A `queued` or `refused` job moves at once. A refused one may name its own printer, to try again.
- A `printing`, `interrupted` or `held` job is first `moving`, and `moving_to` names its new
  printer. None of its pages is started, and the jobs behind it wait. That ends as the wait for a
  deleted job's page does, at most two minutes after the move, and then it joins the new line. If
  the old printer acknowledges the page meanwhile, it's confirmed there, and the job may be `done`
  there.

The errors, in order, are 404 for another desk's job, 400 `unknown_printer`, and 409 `done`,
`moving`, `same_printer` and, after 20 moves, `too_many_moves`.

To collect the paper, go through `piles`, which has one for each stay in a line in which a page was
confirmed. `unsure` gains an entry such as `{"printer":"lobby","page":3,"copy":2}` when a move's
wait ends by 405, 501 or the time limit. The job goes on at that page, so there may be a spare
sheet, which can land in the old printer's next job if it's printed after every wait for it. Both
lists are oldest first.

## Changing a copy count

Send `{"copies":20}` to raise or lower the count of any job that isn't done. The job keeps its
printer, its selection, its place in line and its resume point, and ends when that many copies are
printed. It isn't released or moved. A repeated upload is still compared with its first count.

The errors, in order, are 404 for another desk's job, 400 for anything but a whole number from 1 to
10,000, and then these, which are 409:
- `done`: the job is done.
- `already_printed`: a page of a later copy is confirmed.
- `copy_started`: just that many copies are confirmed, and the next one's first page may be on its
  way to the printer.
- `refused`: just that many copies are confirmed, and the next one's first page was refused.

So the lowest count that a job takes is the `copy` in its `next`. A `queued` job that's at the start
of a copy may also drop that one, and is then `done`.

## Repeating a request

Send an `idempotency-key` header with a release, a move or a change of count, and a repeat of it
isn't made again. For a day it gets the first reply, and after that 200 with the job as it is now.
Another request about that job under the same key gets 409 `key_reused`.

**A job keeps the keys of its latest 20 such requests that succeeded.** An older key only lasts for
its day, and so does one that was sent before the upgrade that added this.

## What a printer has to do

A page's id is `JOB-COPY-PAGE`, and is the same at every try. Its acknowledgment is a 200 or a 201
with the body `{"printed":"ID"}`.

- `GET /pages/ID` comes before every try. The printer acknowledges a page that it has printed, and
  answers 404 for one that it hasn't been sent. One that keeps no record answers 405 or 501.
- `PUT /pages/ID` has the page's text, with its `Content-Length`. The printer acknowledges it within
  two minutes, once it's printed, or refuses it for good with 400, 413, 415 or 422. It shouldn't
  print one id twice.

Each call has a connection of its own, so a printer may close it after any answer.

After any other answer, such as a 202 for a page that's still printing, the spooler waits and asks
again. A printer that keeps no record is then sent the page again, since a spare sheet is better
than a gap. So it has to hold its answer until the page is printed.

A send is *doubtful* if the printer has just said that it keeps no record, the page went out, and it
got no answer, or a 2xx that isn't its acknowledgment. After the third doubtful send of one page of
one copy, its job is `held`. Nothing more is sent, and the jobs behind it wait, until its desk
releases, moves or deletes it. Every other failure is retried without limit.

A doubtful send may be printed late, so no other job starts on that printer for two minutes after
it ends, even across a restart. The job itself goes on, and the wait holds however it leaves the
line. The next job is `queued` meanwhile. If the spooler stops before it has saved the result of a
send to a printer that keeps no record, the two minutes count from its next start, and that send
isn't one of the page's three. A printer that keeps a record never has this wait.

When a job is deleted, alone or with its account, its page is never sent again, but one that's on
its way may still be printed. If that page has had no final answer, the next job waits as `queued`.
It starts once the printer acknowledges or refuses the page, or answers a question about it with
404, 405 or 501, and at most two minutes after the deletion, unless it's still waiting for a
doubtful send.

**A page that's printed after these two-minute waits can still land in another job's pile.**

## Limits

An upload's form may have 32 MiB, a document 100,000 pages, and a job 10,000 copies. A desk may keep
10,000 jobs, with a million selected pages and 1 GiB of documents between them. It may have 100
event streams open, and gets 429 for another.

**Memory.** Allow 512 MiB. That has room for two of the largest uploads at once, so a third gets 507
and can be sent again.

Nothing limits all desks' pages together, so uploads go on until memory is full, and then get 507.
Printing goes on, however large the page, and so do releasing, moving, deleting and changing a copy
count. At memory's very edge, mostly after a restart, more can fail:
- Signing in can get 507 or 503.
- A deletion can get 500, and has to be sent again.
- Erasing a deleted job's text can stall.
- The server may not start again under the same limit.

A restart with more memory cures all of these, and nothing that was saved is lost.

**A full disk stops all printing,** since no acknowledgment can be saved. No desk is shown that: a
job still says `printing`, and its line isn't `stalled`. An upload, a deletion, a move and a change
of count each get 507, so no desk can make room. Once there is room, printing goes on by itself, and
no page is sent twice because of it.

## What's proved, and what's only tested

`stet prove --thorough` checks the proofs, and `stet test --thorough --scripts` runs the tests. The
proofs are about what the spooler saves and sends, and not about the paper in a tray. They trust the
library's storage and networking, and don't cover data that's edited from outside.

**You get the pages that you chose.** It's proved that a document is cut only at its form feeds, and
that a selection gives exactly its pages, in ascending order with no duplicates. It's rejected if a
page lies beyond the document. Spellings other than `7` and `10-12` are only tested.

**A page goes out as it was written.** It's proved that what's sent is that page's own text, in
pieces that are in order, with no gap or overlap. They go on to the page's end, unless the send
fails or the printer stops taking it. That those bytes arrive is only tested.

**No page is skipped, and no confirmed page is sent again.** It's proved that the spooler only picks
a job's first unacknowledged page, and only counts a page that the job's own printer acknowledged.
The count never goes down, and never exceeds the job's pages times its copies. A job that's done
stays done, and a refused one stays refused unless its desk moves it.

**No other job starts in the middle of yours.** It's proved that the spooler only picks the first
job in a line, which stays first until it's done, refused, moved or deleted. While it waits for one
job's late page, it picks no other job. That a job joins the back of its line is checked on every
call. How long a wait lasts, and that a stop during a send begins one, are only tested.

**A printer that doesn't answer wastes little paper.** It's proved that a job is held once three
doubtful sends of a page are saved, until its desk releases, moves or deletes it.

**A move or a new copy count loses nothing.** It's proved that a job only goes where its desk moves
it. One that has started only leaves once the printer has acknowledged or refused its page, or
answered 404 for it, or else with that page listed in `unsure`. A new count never leaves out a
confirmed page, and changes neither the rest of what was ordered nor the order of a line.

**What you're shown is what's saved.** That's proved of a job's count and resume point, and of
whether it's `held`, `moving`, `done` or `refused`. It's also proved that its piles hold each
confirmed page exactly once. Which printer has which pages, the other statuses, a line's totals and
when events are sent are only tested.

**Your job is yours alone.** It's proved that no other desk can change or delete it, or get its
report by reading, listing or watching jobs. Signing in, and that no other reply gives your job
away, are only tested.

These are only tested too:
- Each printer is sent one page at a time, and its answer is saved before the next page is picked.
  The rules above on resending, other jobs, holding and moving rest on this too.
- An accepted job is printed in the end, despite kills, power losses, disk faults, dropped
  connections and full memory.
- A request acts on the job, printer and count that it names, and gets the right JSON or error. A
  printer's name leads to its own address.
- A repeated request is recognized, and isn't made again.
- A deleted job stops printing and its text is erased. Deleting works when memory is full.
- A file that isn't text, or a form that's too large, is rejected.

A desk's quota is checked at every change.
