# Page-resumable print spooler

This is an HTTP service for a print room, where many people share a few printers. Each person signs
in as a *desk*, uploads a document, chooses its pages and a number of copies, and watches it print.
A document is UTF-8 text with a form feed between pages. Copies are collated, so two copies of three
pages come out as 1, 2, 3, 1, 2, 3.

The spooler sends a printer one page at a time, and a page is *confirmed* once the spooler has saved
the printer's acknowledgment of it. If the spooler is stopped or a connection drops, the job goes on
at its first unacknowledged page, so no paper is wasted on confirmed ones. Each printer has a *line*
of jobs, which it takes in order.

NOTES.md has the rules that must always hold, and the finer points that this page leaves out.

## Running it

Build it and the fake printer, and start both:

    stet build src/main.stet -o tmp/spooler
    stet build demo/fake_printer.stet -o tmp/fake_printer
    tmp/fake_printer &
    PRINTERS=demo/printers.json tmp/spooler &

Sign up as a desk, submit a job and watch it. Stop and start either program meanwhile, if you like.

    TOKEN=$(curl -s 127.0.0.1:8080/join --json '{"name": "ann", "password": "a long password"}' |
      sed 's/.*"token":"\([^"]*\)".*/\1/')
    printf 'This is page %s.\n\f' $(seq 12) > tmp/report.txt
    JOB=$(curl -s 127.0.0.1:8080/jobs -H "Authorization: Bearer $TOKEN" -F document=@tmp/report.txt \
      -F printer=lobby -F pages=1-3,7,10-12 -F copies=2 | cut -d '"' -f 4)
    curl -sN 127.0.0.1:8080/jobs/$JOB/events -H "Authorization: Bearer $TOKEN" --max-time 20 |
      while read -r line; do
        case $line in *changed*) curl -s 127.0.0.1:8080/jobs/$JOB -H "Authorization: Bearer $TOKEN"; echo; esac
      done

The settings are `PRINTERS` (a file like demo/printers.json, by default printers.json), `DATA` (the
folder for its data, by default data), `HOST` (127.0.0.1), `PORT` (8080), `HOSTS` (the names that it
answers to) and `STET_MEMORY` (its memory limit, such as `1G`). List each printer once.

Anyone who can reach the server may sign up and use every printer, so keep it on the print room's
own network. There's no operator, so only its own desk can release, move or delete a job that holds
up a printer.

## Routes

| Route | What it does |
|-|-|
| `POST /join`, `POST /login` | Take `name` and `password`, and return a `token` for the routes below |
| `POST /logout`, `DELETE /me` | End the session, or delete the account and its jobs |
| `GET /printers` | Lists the printers' names |
| `GET /printers/NAME` | Shows the totals of a printer's line (see below) |
| `POST /jobs` | Takes a multipart form with the file `document`, `printer`, `pages` (all, if blank) and `copies` (1, if blank). Send an `idempotency-key` header to make a retry safe |
| `GET /jobs` | Lists the desk's jobs, newest first. Takes `limit`, and `from`, which is the last reply's `next` |
| `GET /jobs/ID` | Shows a job |
| `GET /jobs/ID/events` | Sends a server-sent event, `changed`, at once and whenever the job changes. Read the job again at each. The stream ends if the job is deleted |
| `POST /jobs/ID/release` | Lets a held job go on at the same page, which gets three more sends, and returns the job. One that isn't held gets 409 `not_held` |
| `POST /jobs/ID/move` | Takes `printer`, moves the job to the back of its line, and returns the job without waiting (see below) |
| `POST /jobs/ID/copies` | Takes `copies`, makes that the job's count of copies in all, and returns the job without waiting (see below) |
| `DELETE /jobs/ID` | Stops a job and deletes it, even when the server's memory is full. Its text is erased afterward |

A job looks like this. `page_count` is how many pages were selected, and `next` is the resume point,
or null once it's done.

    {"id":"…","title":"report.txt","printer":"lobby","moving_to":null,"status":"printing",
     "page_count":7,"copies":2,"total":14,"confirmed":3,"next":{"page":7,"copy":1},
     "piles":[{"printer":"lobby","first":{"page":1,"copy":1},"count":3}],"unsure":[]}

Its status is `queued` (behind another job, or a page of one that has left the line), `printing`,
`interrupted` (it's being retried), `held` or `moving` (see below), `done`, or `refused` (the
printer won't take its next page).

## What counts as text

A document gets 415 `not_text` if it isn't UTF-8, has a zero byte, or begins with one of these:
- `%PDF-`.
- `%!` and then a line break.
- `%!`, any spaces or tabs, and `PS` in either case.
- `ESC %-12345X`, which begins a PJL header. `ESC` is the byte 27, with no space after it.

Any white space, Ctrl-D, byte order mark or `ESC E` before such a mark is passed over. Nothing else
is guessed at, so other text, such as RTF, HTML, `%! TeX`, or `ESC E` and `hello`, is printed byte
for byte.

## Moving a job

To choose a printer, look at its line. `pages` is its jobs' unconfirmed pages, counting copies. It's
`stalled` while its first job is `interrupted`, `held` or `moving`, or while it waits for a page of
a job that has left it.

    {"name":"lobby","jobs":2,"pages":10,"stalled":true}

A moved job keeps its id and count, and goes on at its first unacknowledged page.
- A `queued` or `refused` job moves at once. A refused one may name its own printer, to try again.
- A `printing`, `interrupted` or `held` job is first `moving`, and `moving_to` names its new
  printer. None of its pages is started, and the jobs behind it wait. That ends as the wait for a
  deleted job's page does, at most two minutes after the move, and then it joins the new line. If
  the old printer acknowledges the page meanwhile, it's confirmed there, and the job may be `done`
  there.

The errors, in order, are 404 for another desk's job, 400 `unknown_printer`, and 409 `done`,
`moving`, `same_printer` and, after 20 moves, `too_many_moves`.

To collect the paper, go through `piles`, which has one for each stay in a line in which a page was
confirmed. `unsure` gains an entry such as `{"printer":"lobby","page":3,"copy":2}` when a move's
wait ends by 405, 501 or the time limit. The job goes on at that page, so there may be a spare
sheet, which can land in the old printer's next job if it's printed after every wait for it. Both
lists are oldest first.

## Changing a copy count

Send `{"copies":20}` to raise or lower the count of any job that isn't done. The job keeps its
printer, its selection, its place in line and its resume point, and ends when that many copies are
printed. It isn't released or moved. A repeated upload is still compared with its first count.

The errors, in order, are 404 for another desk's job, 400 for anything but a whole number from 1 to
10,000, and then these, which are 409:
- `done`: the job is done.
- `already_printed`: a page of a later copy is confirmed.
- `copy_started`: just that many copies are confirmed, and the next one's first page may be on its
  way to the printer.
- `refused`: just that many copies are confirmed, and the next one's first page was refused.

So the lowest count that a job takes is the `copy` in its `next`. A `queued` job that's at the start
of a copy may also drop that one, and is then `done`.

## Repeating a request

Send an `idempotency-key` header with a release, a move or a change of count, and a repeat of it
isn't made again. For a day it gets the first reply, and after that 200 with the job as it is now.
Another request about that job under the same key gets 409 `key_reused`.

**A job keeps the keys of its latest 20 such requests that succeeded.** An older key only lasts for
its day, and so does one that was sent before the upgrade that added this.

## What a printer has to do

A page's id is `JOB-COPY-PAGE`, and is the same at every try. Its acknowledgment is a 200 or a 201
with the body `{"printed":"ID"}`.

- `GET /pages/ID` comes before every try. The printer acknowledges a page that it has printed, and
  answers 404 for one that it hasn't been sent. One that keeps no record answers 405 or 501.
- `PUT /pages/ID` has the page's text, with its `Content-Length`. The printer acknowledges it within
  two minutes, once it's printed, or refuses it for good with 400, 413, 415 or 422. It shouldn't
  print one id twice.

Each call has a connection of its own, so a printer may close it after any answer.

After any other answer, such as a 202 for a page that's still printing, the spooler waits and asks
again. A printer that keeps no record is then sent the page again, since a spare sheet is better
than a gap. So it has to hold its answer until the page is printed.

A send is *doubtful* if the printer has just said that it keeps no record, the page went out, and it
got no answer, or a 2xx that isn't its acknowledgment. After the third doubtful send of one page of
one copy, its job is `held`. Nothing more is sent, and the jobs behind it wait, until its desk
releases, moves or deletes it. Every other failure is retried without limit.

A doubtful send may be printed late, so no other job starts on that printer for two minutes after
it ends, even across a restart. The job itself goes on, and the wait holds however it leaves the
line. The next job is `queued` meanwhile. If the spooler stops before it has saved the result of a
send to a printer that keeps no record, the two minutes count from its next start, and that send
isn't one of the page's three. A printer that keeps a record never has this wait.

When a job is deleted, alone or with its account, its page is never sent again, but one that's on
its way may still be printed. If that page has had no final answer, the next job waits as `queued`.
It starts once the printer acknowledges or refuses the page, or answers a question about it with
404, 405 or 501, and at most two minutes after the deletion, unless it's still waiting for a
doubtful send.

**A page that's printed after these two-minute waits can still land in another job's pile.**

## Limits

An upload's form may have 32 MiB, a document 100,000 pages, and a job 10,000 copies. A desk may keep
10,000 jobs, with a million selected pages and 1 GiB of documents between them. It may have 100
event streams open, and gets 429 for another.

**Memory.** Allow 512 MiB. That has room for two of the largest uploads at once, so a third gets 507
and can be sent again.

Nothing limits all desks' pages together, so uploads go on until memory is full, and then get 507.
Printing goes on, however large the page, and so do releasing, moving, deleting and changing a copy
count. At memory's very edge, mostly after a restart, more can fail:
- Signing in can get 507 or 503.
- A deletion can get 500, and has to be sent again.
- Erasing a deleted job's text can stall.
- The server may not start again under the same limit.

A restart with more memory cures all of these, and nothing that was saved is lost.

**A full disk stops all printing,** since no acknowledgment can be saved. No desk is shown that: a
job still says `printing`, and its line isn't `stalled`. An upload, a deletion, a move and a change
of count each get 507, so no desk can make room. Once there is room, printing goes on by itself, and
no page is sent twice because of it.

## What's proved, and what isn't

The proofs take the library's word for its store, its job queue and its HTTP client. Those about
saved data cover every route and all background work, but not rows that are edited from outside.
They're about what the spooler saves and sends, and not about the paper in a tray. That a move, a
release, a deletion or a change of count acts on the job, printer and count that its request names
is only tested, and so is which error it gets.

A *try* is one attempt at a page: the question to the printer, and then the send if one is needed. A
*turn* is a printer's entry in the job queue, which makes its next try. A job has *started* once
it's first in line, unless its printer is still waiting for a deleted job's page, or for another
job's doubtful send.

Proved, about which pages a job has:
- A document is cut at its form feeds and nowhere else. No text is left out but line breaks at its
  end.
- A selection expands to exactly its pages, in ascending order with no duplicates, and a blank one
  to all of them. It's rejected exactly when an item can't be read or a page lies beyond the
  document. An item written as `7` or `10-12` is read as those pages. Other spellings are only
  tested.
- A new job is saved with the printer, pages and copies of its form, and the text that those pages
  were found in. Its page count is the length of its list of pages. None of these changes later,
  except its printer by a move, and its copies by a change of count.
- An upload is accepted only if its form has nothing but `document`, `printer`, `pages` and
  `copies`. A new job's printer is a listed one.
- A repeated upload is only ever answered with a job of that desk's, which has the same pages and
  document hash, and first had that printer and that copy count. That a repeat is recognized is only
  tested.

About printing and resuming:
- The resume point is the first unacknowledged page of the expanded list, and a page that was
  confirmed is never the resume point again.
- Each try forwards at most one page, which is the saved resume point of the job that's first in
  that printer's line. It sends that page's own id and length, and only after the printer has
  answered that it hasn't had that id, or keeps no record. Another job id, copy or page number gives
  another id.
- What goes out is that page's own text, in pieces of at most 64 KiB, in order and with no gap or
  overlap. The body ends only with the page, unless the printer has stopped taking it.
- A try reports a page as printed exactly when the printer has acknowledged its id. Saving that
  report adds one to the job's count if the job is on that printer and is waiting on that page, and
  nothing else adds to it.
- A job's confirmed count never exceeds its page count times its copies, never goes down, and rises
  by at most one in any change.
- A job is refused only if its printer turned down the page, and one that's done stays so. So
  does one that's refused, unless its own desk moves it.
- A printer is given a turn in the queue only if it has none. It's left with one after each new job,
  and after each saved try that leaves it work. The queue is told to run one at a time for it.

About holding and deleting:
- A try reports a send as doubtful exactly when it is. Saving that report adds one to the page's
  tally, which only goes down when the page is confirmed, the job's own desk releases it, or the job
  changes lines. A send isn't counted if the spooler stops before that report is saved.
- No try picks a page whose saved tally is three, or any page behind it. That job stays held until
  its desk releases, moves or deletes it.
- Deleting a job that has started saves its resume point as a page to wait for. While that's saved,
  no try picks a page for that printer, and no desk can end the wait or extend it. When the wait
  ends is only tested.
- Saving a doubtful send begins its printer's wait afresh, whatever has become of the job, and no
  other answer begins or ends that wait. While it's saved, no try picks another job's page for that
  printer, and no desk can end it. When it ends is only tested.
- A page only goes to a printer that keeps no record once the call that saves a note of the send has
  returned, and no other printer's send is noted. That the note becomes a wait after a stop, and
  only then, is only tested.
- A deleted job's text is listed for erasing in the same change, and stays listed until none of it
  is left in the table.

About moving:
- A job only goes to the printer that its own desk moves it to. Once that printer is found to be
  listed, a move is refused exactly when the job is done, is moving, is in that line already or has
  moved 20 times.
- A job that has started is first `moving`, and any other changes lines at once. No try picks a page
  of a moving job, or of one behind it, and no desk can end its wait or extend it, except by
  deleting the job.
- A moving job only leaves its printer once that has acknowledged or refused its page or answered
  404 for it, or else with that page listed in `unsure`. When the wait runs out is only tested, and
  so is that `unsure` has nothing else.
- A report's piles, in order, hold each confirmed page exactly once. Where one pile ends and the
  next begins, and which printer each names, are only tested.

About changing a copy count:
- Only its own desk changes a job's count, and nothing else in the job or its document changes with
  it. That includes its tally of doubtful sends, a refusal and a move that it's waiting on.
- A change is refused if the job is done, or if the count leaves out a confirmed page. A count that
  leaves nothing more to print is refused too, if the job has started or is `refused`. In every
  other case the job gets that count.
- The resume point stays where it is, unless every page of the new count is confirmed. No job joins
  a line or changes its place in one, and only a job that's now done leaves it.

About repeats:
- While a job exists, only its own desk changes its list of keys. A deleted job stays listed for
  erasing until that's gone too. That the list has the latest 20, and that a repeat isn't made
  again, is only tested.

About what a desk can do and see:
- Only its own desk adds or removes a job, and no desk edits one, except to release its own held
  job, to move its own or to change its copy count. None of those changes its confirmed count or its
  selection.
- A job's report has its saved count and resume point, and says `held`, `moving`, `done` or
  `refused` exactly when that's so. Showing, listing and watching jobs only make reports on the
  caller's own.
- Other desks' jobs make no difference to `GET /jobs/ID`, or to what its events watch, except
  between `queued` and `printing`. That includes a 404. The proof says nothing of timing, and trusts
  those two routes to add nothing to the job's report.

Checked at every change:
- A job that joins a line, new or moved, goes behind every job in it. Given that check, it's proved
  that a job stays first in line until it's done, refused, moved or deleted.
- A desk stays in its quota.
- A change removes at most 500 jobs, and erases at most 256 KiB of text.

Only tested:
- That the queue runs a printer's turns one at a time, under that printer's name, and saves each
  try's own report before it starts the next. "A confirmed page is never sent again", "nobody else's
  pages land in my pile", "at most three doubtful sends" and "a page only goes to another printer
  after its wait" rest on that as well as on the proofs.
- That jobs survive and resume after kills, power losses, disk faults and dropped connections. A
  printer that keeps a record prints each page once. One that doesn't may print the page that was in
  doubt again.
- That no page is started after SIGTERM, that a job is shown as `interrupted` when it is, and that
  two names for one address are refused. The proofs know a printer only by its name.
- That a printer goes on after a release, a move, a deletion or a doubtful send, and how long it
  waits for a page.
- That a page isn't sent if its job is moved or deleted while the printer is asked about it.
- That a new copy count outlasts a kill, works when memory is full, and is what the printer prints.
- A line's totals, whether it's stalled, and that they give away nothing more.
- That deleting a job or an account stops its printing and erases its documents, even after a kill.
  test/run.stet deletes them with memory full, and "Running it" says what can still go wrong then.
- That a valid upload is accepted and is printed in the end, even if its printer closes connections
  or memory is full, and that a file that isn't text or a form that's too large is rejected.
- Taking a form apart, finding a printer's address by its name, signing a desk in, and the JSON of a
  report. src/model.tests compares the whole server with a plain model.
- That a list has all of the desk's jobs, and when events are sent.
- That no other reply, idempotency key or event gives away another desk's job. src/access.tests
  can't judge an idempotency key, and never releases a job. src/privacy.tests covers keys and
  events, and src/model.tests covers releases.
