# Page-resumable print spooler

An HTTP service that takes print jobs from desks and forwards them to printers a page at a time.
SPEC.md describes it, and NOTES.md has its rules.
