# Notes

## Open questions
None.

## Rules that must always hold
1. If I send a recall on its deadline, or on its send day, my shares are back by the record date of every meeting that they could still make. If I waited one day past the deadline, they'd miss one.
2. A weekend or a holiday never counts as a business day, and is never my deadline or my send day.
3. Every loan in every file gets a true answer, which is never a date in the past. In `plan_book` it gets exactly one at each of its meetings, or is listed as having none.
   - A loan that hasn't been recalled is too late exactly when no recall from today on would settle in time. `plan_recalls` takes every loan to be such a loan.
   - A recalled loan is overdue at each of its meetings if its recall should have settled before today. Otherwise it's on its way if that recall settles by the record date, and too late if it doesn't. It's never listed to send again.
   - The urgent list has exactly the answers that are due today, too late or overdue.
4. Nothing is guessed or skipped. If a file or a row can't be read, or a borrower has no notice period, I get an error that says where, and no report.
5. I'm never told to recall, today or later, unless the calendar covers every day from today to the record date. Nor am I told that a recall is on its way or overdue, unless it covers every day from when that was sent.
6. In any file that's accepted, each line below the header that isn't blank is exactly one loan, one meeting or one calendar date.
7. A meeting's four totals add up to its loans' shares.
8. A margin never changes a deadline, an answer or a total.
9. No report leaves a loan out of a coming meeting whose security differs from its own only in the case of A to Z or in blanks.

## Other rules

### Reading the files
- A loan may have 0 shares, and is then planned like any other.
- Any Unicode space counts as blank, even one of zero width, but a direction mark or a soft hyphen doesn't.
- A count may be written as `5.0` or `1e+05`, but not as `5.000`, which could mean five thousand.
- A date in any file may have midnight after it, as in `2027-01-18 00:00:00`, but no other time. Or it may have a zone, as in `2027-01-18Z` or `2027-01-18-05:00`, which is ignored.
- Column names ignore case, and columns that aren't read may repeat.
- A cell below the header may hold any control character but LF and CR.
- Spaces and tabs around a cell's text are ignored, and so is a byte-order mark. But a space outside a cell's quotes is an error.
- A row is blank if all of its cells are, however many it has, and it may be above the header. Any other row has to have as many cells as the header.
- A file with only its header has no loans, meetings or dates. An empty file is an error.
- A holiday may be listed more than once.
- A meeting's id can't repeat even among meetings that have passed. Ids are compared exactly, so `M1` and `m1` are two meetings.
- The message for a security that's nearly a coming meeting's gives both spellings, and names one such meeting. Two meetings may be spelled alike if no loan is.
- A heading is nearly `recalled_on` if it has those letters once case and everything but A to Z are ignored. It's refused even if the right column is there too, and the message gives the right spelling.

### Planning
- If the record date isn't a business day, shares have to settle by the last one before it.
- A borrower's name has to match its notice period's exactly, including case. Notice periods that no loan uses are ignored.
- The first problem that `plan_book` looks for is the calendar file's, then the meetings file's, each loan file's in order, days that aren't covered, and a missing notice period.
- For `plan_recalls` it's the calendar file's, then days that aren't covered, each loan file's in order, and a missing notice period.

### The portfolio program
- `--notice` and `--margin` may stand anywhere among the loan files. Their days are digits with an optional `+`, so `2.0` is refused.
- A borrower's name in `--notice` may hold `=`, since the days follow the last one. No borrower can be given twice.
- Its arguments have to be UTF-8.
- A report that can't be written is a problem like any other, and exits with 1. A standard output that's closed, as by `>&-`, counts as /dev/null, since Rust opens that in its place before the program starts.
