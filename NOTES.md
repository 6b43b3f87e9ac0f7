# Notes

## Open questions about the spec
- **What is a page?** The spec names no document format. Here a document is UTF-8 text with a form
  feed between pages, as line printers take it. PDF and PostScript are refused, since cutting them
  at form feeds would print rubbish.
- **How does a printer talk?** The spec names no protocol, so README.md defines a small one on HTTP.
- **What if a page is printed and its acknowledgment is lost?** The spooler can't tell that from a
  page that never arrived. So it asks the printer before it sends a page, and a page has the same id
  at every try. A printer that remembers no ids gets that one page again, which is better than a gap.
- **In what order are copies printed?** They're collated: 1, 2, 3, 1, 2, 3. So the "expanded list"
  that a job resumes in is the selection, once for each copy.
- **Who may print?** The spec doesn't say, so anyone who can reach the server may sign up as a desk
  and use every printer. Keep it on the print room's own network.

## Rules that must always hold
1. I get the pages that I selected, in ascending order, once in each copy. If I select a page that
   the document doesn't have, the job is rejected and nothing is printed.
2. After any interruption, my job goes on at its first unacknowledged page. No page is skipped.
3. A page that was confirmed is never sent to a printer again.
4. A job's confirmed count never exceeds its page count times its copies, and never goes down.
5. Nobody else's pages land in the middle of my job.
6. A job that was accepted isn't lost, and no other desk can see it or remove it.
