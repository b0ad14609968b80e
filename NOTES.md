# Notes

## Open questions
None.

## Rules that must always hold
1. If I recall on the day that I'm given, my shares are back by the record date.
2. If I waited one more day, they wouldn't be.
3. A weekend or a holiday never counts as a business day, and is never my recall day.
4. I'm never given a date in the past. A loan is too late exactly when no recall from today on would settle in time.
5. Every loan in every file gets an answer, and the urgent list has exactly those that are due today or too late.
6. Nothing is guessed or skipped. If a file or a row can't be read, or a borrower has no notice period, I get an error that says where, and no report.
7. I'm never told to recall, today or later, unless the calendar covers every day from today to the record date.
8. In any file that's accepted, each line below the header that isn't blank is exactly one loan or one calendar date.

## Other rules
- The weekend is Saturday and Sunday, and one calendar serves for both notice and settlement.
- A recall that's sent on a weekend or a holiday counts from the next business day. So if Friday just makes it, the loan is too late on Saturday.
- The settlement period is a column of the loan file, and can differ from loan to loan.
- The caller says what today is, and there's no cut-off time within the day.
- The call's record date applies to every loan in its files, whatever its security.
- Either period may be 0. The recall day itself isn't one of the days counted.
- If the record date isn't a business day, shares have to settle by the last one before it. If it has passed, every loan is too late.
- A borrower's name has to match its notice period's exactly, including case. Notice periods that no loan uses are ignored.
- Every row is a loan, even if its id repeats or it has 0 shares. So a file that's given twice is reported twice.
- `loan_id` and `borrower` can't be blank. Any Unicode space counts as blank, even one of zero width, but a direction mark or a soft hyphen doesn't. `shares` and `settlement_days` are whole numbers from 0 up.
- A count may be written as `5.0` or `1e+05`, but not as `5.000`, which could mean five thousand, or as Excel's `1.2E+07`, which may have been rounded.
- A holiday may have midnight after it, as in `2027-01-18 00:00:00`, but no other time. Or it may have a zone, as in `2027-01-18Z` or `2027-01-18-05:00`, which is ignored.
- Column names ignore case. A column that's used can be there only once, and the others may repeat.
- Spaces and tabs around a cell's text are ignored, and so is a byte-order mark. But a space outside a cell's quotes is an error.
- A row whose cells are all blank is ignored, however many it has, and even above the header, unless a cell has a line break. Any other row has to have as many cells as the header.
- A file with only its header has no loans or dates. An empty file, or a header that lacks a column, is an error.
- Holidays may be in any order, repeat, or fall on a weekend. One on a weekend isn't moved to a weekday.
- Only the first problem is reported: a bad row in the calendar, then days that it doesn't cover, then each loan file's problem in order, then a missing notice period.
- On any problem, even a report that can't be written, the portfolio program prints a message and exits with 1. Its arguments have to be UTF-8.
