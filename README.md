# Page-resumable print spooler

An HTTP service that takes print jobs from desks and forwards them to printers a page at a time.
After a termination or a dropped connection, a job goes on at its first unacknowledged page. A
document is UTF-8 text with a form feed between pages. NOTES.md has the open questions.

## Running it

Build it and the fake printer, and start both:

    stet build src/main.stet -o tmp/spooler
    stet build demo/fake_printer.stet -o tmp/fake_printer
    tmp/fake_printer &
    PRINTERS=demo/printers.json tmp/spooler &

Sign up as a desk, submit a job and watch it. Stop and start either program meanwhile, if you like.

    TOKEN=$(curl -s 127.0.0.1:8080/join --json '{"name": "ann", "password": "a long password"}' |
      sed 's/.*"token":"\([^"]*\)".*/\1/')
    printf 'This is page %s.\n\f' $(seq 12) > tmp/report.txt
    JOB=$(curl -s 127.0.0.1:8080/jobs -H "Authorization: Bearer $TOKEN" -F document=@tmp/report.txt \
      -F printer=lobby -F pages=1-3,7,10-12 -F copies=2 | cut -d '"' -f 4)
    curl -sN 127.0.0.1:8080/jobs/$JOB/events -H "Authorization: Bearer $TOKEN" --max-time 20 |
      while read -r line; do
        case $line in *changed*) curl -s 127.0.0.1:8080/jobs/$JOB -H "Authorization: Bearer $TOKEN"; echo; esac
      done

The settings are `PRINTERS` (a file like demo/printers.json, by default printers.json), `DATA` (the
folder for its data, by default data), `HOST` (127.0.0.1), `PORT` (8080) and `HOSTS` (the names that
it answers to).

## Routes

| Route | What it does |
|-|-|
| `POST /join`, `POST /login` | Take `name` and `password`, and return a `token` for the routes below |
| `POST /logout`, `DELETE /me` | End the session, or delete the account and its jobs |
| `GET /printers` | Lists the printers' names |
| `POST /jobs` | Takes a multipart form with the file `document`, `printer`, `pages` (all, if blank) and `copies` (1, if blank). Send an `idempotency-key` header to make a retry safe |
| `GET /jobs` | Lists the desk's jobs, newest first. Takes `limit`, and `from`, which is the last reply's `next` |
| `GET /jobs/ID` | Shows a job |
| `GET /jobs/ID/events` | Sends a server-sent event, `changed`, at once and whenever the job changes. Read the job again at each. The stream ends if the job is deleted |
| `DELETE /jobs/ID` | Stops a job, and deletes it and its document |

A job looks like this. `page_count` is how many pages were selected, and `next` is the resume point,
or null once it's done.

    {"id":"…","title":"report.txt","printer":"lobby","status":"printing",
     "page_count":7,"copies":2,"total":14,"confirmed":3,"next":{"page":7,"copy":1}}

Its status is `queued` (behind another job), `printing`, `interrupted` (it's being retried), `done`,
or `refused` (the printer won't take its next page).

## What a printer has to do

A page's id is `JOB-COPY-PAGE`, and is the same at every try. Its acknowledgment is a 200 or a 201
with the body `{"printed":"ID"}`.

- `GET /pages/ID` comes before every try. The printer acknowledges a page that it has printed, and
  answers 404 for one that it hasn't been sent. One that keeps no record answers 405 or 501.
- `PUT /pages/ID` has the page's text. The printer acknowledges it within two minutes, once it's
  printed, or refuses it for good with 400, 413, 415 or 422. It shouldn't print one id twice.

After any other answer, such as a 202 for a page that's still printing, the spooler waits and asks
again. A page is *confirmed* once the spooler has saved its acknowledgment.

## What's proved, and what isn't

Proved:
- A selection's ranges expand to exactly their pages, in ascending order with no duplicates, and are
  rejected exactly when a page lies beyond the document.
- The resume point is the first unacknowledged page of the expanded list, and a page that was
  confirmed is never the resume point again.
- A job's confirmed count never exceeds its page count times its copies. No route or background
  work lowers it, or raises it by more than one at a time.
- Each try forwards at most one page, which is a job's saved resume point. It's sent only after the
  printer has been asked about it.
- Only its own desk adds or removes a job.

Checked at every change: a job keeps the document that it came with, and a desk stays in its quota.

Only tested:
- Reading a selection's text, finding a document's pages, reading a page from disk, and telling an
  acknowledgment from any other answer.
- That a printer has only one try under way, and finishes one job before it starts the next. "A
  confirmed page is never sent again" rests on that as well as on the proofs.
- That jobs survive and resume after kills, power losses, disk faults and dropped connections. A
  printer that keeps a record prints each page once. One that doesn't may print the page that was
  in doubt again.
- That no desk sees another's jobs, that a repeated upload makes one job, and the live events.
