# Notes

## Open questions
None.

## Rules that must always hold
1. If I send a recall on its deadline, or on its send day, my shares are back by the record date of every meeting that they could still make. If I waited one day past the deadline, they'd miss one.
2. A weekend or a holiday never counts as a business day, and is never my deadline or my send day.
3. Every loan in every file gets a true answer, which is never a date in the past. In `plan_book` it gets exactly one at each of its meetings, or is listed as having none.
   - A loan that hasn't been recalled is too late exactly when no recall from today on would settle in time. `plan_recalls` takes every loan to be such a loan.
   - A recalled loan is overdue at each of its meetings if its recall should have settled before today. Otherwise it's on its way if that recall settles by the record date, and too late if it doesn't. It's never listed to send again.
   - The urgent list has exactly the answers that are due today, too late or overdue.
4. Nothing is guessed or skipped. If a file or a row can't be read, or a borrower has no notice period, I get an error that says where, and no report.
5. I'm never told to recall, today or later, unless the calendar covers every day from today to the record date. Nor am I told that a recall is on its way or overdue, unless it covers every day from when that was sent.
6. In any file that's accepted, each line below the header that isn't blank is exactly one loan, one meeting or one calendar date.
7. A meeting's four totals add up to its loans' shares.
8. A margin never changes a deadline, an answer or a total.
9. No report leaves a loan out of a coming meeting whose security differs from its own only in the case of A to Z or in blanks.

## Other rules
- The weekend is Saturday and Sunday, and one calendar serves for both notice and settlement.
- A recall that's sent on a weekend or a holiday counts from the next business day. So if Friday just makes it, the loan is too late on Saturday.
- The settlement period is a column of the loan file, and can differ from loan to loan.
- The caller says what today is, and there's no cut-off time within the day.
- The record date of `plan_recalls` applies to every loan in its files, whatever its security.
- Either period may be 0. The recall day itself isn't one of the days counted.
- If the record date isn't a business day, shares have to settle by the last one before it. If it has passed, `plan_recalls` says that every loan is too late.
- A borrower's name has to match its notice period's exactly, including case. Notice periods that no loan uses are ignored.
- Every row is a loan, even if its id repeats or it has 0 shares. So a file that's given twice is reported twice.
- `loan_id` and `borrower` can't be blank. Any Unicode space counts as blank, even one of zero width, but a direction mark or a soft hyphen doesn't. `shares` and `settlement_days` are whole numbers from 0 up.
- A count may be written as `5.0` or `1e+05`, but not as `5.000`, which could mean five thousand, or as Excel's `1.2E+07`, which may have been rounded.
- A date in any file may have midnight after it, as in `2027-01-18 00:00:00`, but no other time. Or it may have a zone, as in `2027-01-18Z` or `2027-01-18-05:00`, which is ignored.
- Column names ignore case. A column that's used can be there only once, and the others may repeat.
- In any file, a heading can't hold U+2028, U+2029 or a control character other than a tab, even in a column that isn't used. A cell below the header can, apart from LF and CR.
- Spaces and tabs around a cell's text are ignored, and so is a byte-order mark. But a space outside a cell's quotes is an error.
- A row whose cells are all blank is ignored, however many it has, and even above the header, unless a cell has a line break. Any other row has to have as many cells as the header.
- A file with only its header has no loans, meetings or dates. An empty file, or a header that lacks a column, is an error.
- Holidays may be in any order, repeat, or fall on a weekend. One on a weekend isn't moved to a weekday.
- `plan_recalls` reports only the first problem: a bad row in the calendar, then days that it doesn't cover, then each loan file's problem in order, then a missing notice period.
- On any problem, even a report that can't be written, the portfolio program prints a message and exits with 1. Its arguments have to be UTF-8. A standard output that's closed, as by `>&-`, counts as /dev/null, since Rust opens that in its place before the program starts.

### Planning the whole book
- A meeting is coming if its record date is today or later. A loan belongs to every coming meeting whose security matches its own exactly, including case. A meeting that has passed takes no loans.
- A loan's row is malformed if its security differs from a coming meeting's only in the case of A to Z or in blanks, even if it matches another meeting exactly. The message gives both spellings, and names one such meeting. Passed meetings don't count, and two meetings may be spelled alike if no loan is.
- A meeting's id, security and record date can't be blank, and nor can a loan's security. An id can't repeat, even among meetings that have passed. Ids are compared exactly, so `M1` and `m1` are two meetings.
- Every loan's borrower needs a notice period, even if the loan has no meeting or has been recalled.
- A loan whose `recalled_on` is blank or absent hasn't been recalled, and a date after today is malformed. `plan_recalls` ignores that column.
- A loan file's header is malformed if a heading isn't read as `recalled_on`, but has just those letters once case and everything but A to Z are ignored. That holds even if the right column is there too, and the message gives the right spelling. `plan_recalls` ignores such a heading.
- A recalled loan is overdue at each of its meetings if that recall should have settled before today. Until then, and on the day that it's due back, it's on its way or too late at each. Any other loan gets the answer that `plan_recalls` gives for that record date.
- A loan with no coming meeting is never called overdue.
- A meeting's line ends with its overdue shares, unless they're 0. The urgent list's title is "Due today or too late", though it has the overdue loans too.
- Coming meetings are in order of record date, and then in the file's order. A meeting's loans, the loans with no meeting and the passed meetings are in their files' order. The urgent list goes by meeting, and then by loan.
- A loan that has a recall day at any meeting is listed to send once, with its earliest deadline and the first meeting that gives it. That list is in order of deadline, and then in the files' order.
- Totals are exact. They're held in 128 bits, so none is ever too large.
- If any meeting is coming, the calendar has to cover up to the latest record date, from today or from the earliest `recalled_on` of a loan that has a meeting. Otherwise nothing needs covering.
- `plan_book` reports only the first problem: the calendar file's, the meetings file's, each loan file's in order, days that aren't covered, and then a missing notice period.

### The margin
- With a margin, each recall to send has a send day, which is that many business days before its deadline. If that's before today, it's the first business day from today on, and the entry says no more. Entries in the other lists have none.
- A margin has no upper limit, and never makes the calendar cover more days.
- `--margin` takes digits with an optional `+`, as `--notice` does, so `2.0` is refused. It may be given once, and only with `--meetings`.
