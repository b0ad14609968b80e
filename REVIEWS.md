# Reviews

## 2027-01-07, at 80b4431

No bug found.

### What I tried
All of it was on a release build, through the portfolio program or a Rust caller of my own.

- 6,000 random books for both calls, against a separate model that counts forward from every day. They had ties, dense holidays, sent recalls, short calendars, margins from 0 to 10^30, and dates near leap days and in the years 1 and 9999. Every report matched line for line, and the right ones were refused.
- About 90 spellings of counts and dates, wrong encodings, stray quotes, control characters, two files joined into one, and bad values of `--margin`. Each was read rightly, or refused with a message.
- Files through a link or a slow pipe, a file replaced during the run, the report piped back in, and a full disk for the output.
- A million loans with 5,000 meetings, a million tied deadlines, 500,000 meetings for one security, 20,000 files and 200,000 columns. None took over 5 seconds or 1.5 GB, and the margin's size made no difference.
- Twelve threads calling at once, impossible dates, and 180,000 calls in a row, with no growth in memory or open files.

### For the owner to decide
These follow the rules as they're written, but each could hurt, and each exits with 0. Unless it says otherwise, today is 2027-01-14, the calendar and meetings are the samples, Ash has one day of notice, and the loan is `A,Ash,ACME,5,1`.

1. **A typo in a meeting's security can cost that vote.** With the meetings `M1,Acme,2027-01-20` and `M3,ACME,2027-02-10`, A is told `recall by 2027-02-08 for M3`, though M1 needs 01-15. A no-break space after `ACME` does the same, and can't be seen. A has a meeting, so it isn't listed as having none, and the only sign is that M1 has no loans. Should securities that differ only in case or spaces be refused or flagged?
2. **A holiday that's missing from the calendar can cost a vote.** With only 01-01 and 02-15 listed, A is told `recall by 2027-01-18 for M1`, which is the missing holiday. A calendar for 2026 with one date mistyped as 2062 does the same, since it then counts as covering 2027. Should a long stretch with no dates be refused?
3. **A file that's cut short after a row loses loans.** The first three lines of sample/book.csv give a report without C to F. A cut inside the last cell can pass too, as when `ACME` becomes `AC`. Should the caller be able to give the number of loans that it expects?
4. **A misspelled `recalled_on` heading makes every loan look unrecalled.** Under `Recalled On`, A's recall on 01-13 is ignored, and it's listed to send again. Should a near miss be refused?
5. **A file that's given twice doubles the totals and the recalls.** A is listed to send twice, and M1 has 10 shares still to recall. Should a repeated file or loan id be refused?
6. **A margin that's partly gone looks like a full one.** A says `send today` with a margin of 1 or of 2, though only one business day is left before its deadline. It isn't in the urgent list either. This is NOTES.md's open question.
