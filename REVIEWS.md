# Reviews

## 2027-01-07, at 80b4431

No bug found.

### What I tried
All of it was on a release build, through the portfolio program or a Rust caller of my own.

- 6,000 random books for both calls, against a separate model that counts forward from every day. They had ties, dense holidays, sent recalls, short calendars, margins from 0 to 10^30, and dates near leap days and in the years 1 and 9999. Every report matched line for line, and the right ones were refused.
- About 90 spellings of counts and dates, wrong encodings, stray quotes, control characters, two files joined into one, and bad values of `--margin`. Each was read rightly, or refused with a message.
- Files through a link or a slow pipe, a file replaced during the run, the report piped back in, and a full disk for the output.
- A million loans with 5,000 meetings, a million tied deadlines, 500,000 meetings for one security, 20,000 files and 200,000 columns. None took over 5 seconds or 1.5 GB, and the margin's size made no difference.
- Twelve threads calling at once, impossible dates, and 180,000 calls in a row, with no growth in memory or open files.

### For the owner to decide
These follow the rules as they're written, but each could hurt, and each exits with 0. Unless it says otherwise, today is 2027-01-14, the calendar and meetings are the samples, Ash has one day of notice, and the loan is `A,Ash,ACME,5,1`.

1. **A typo in a meeting's security can cost that vote.** With the meetings `M1,Acme,2027-01-20` and `M3,ACME,2027-02-10`, A is told `recall by 2027-02-08 for M3`, though M1 needs 01-15. A no-break space after `ACME` does the same, and can't be seen. A has a meeting, so it isn't listed as having none, and the only sign is that M1 has no loans. Should securities that differ only in case or spaces be refused or flagged?
2. **A holiday that's missing from the calendar can cost a vote.** With only 01-01 and 02-15 listed, A is told `recall by 2027-01-18 for M1`, which is the missing holiday. A calendar for 2026 with one date mistyped as 2062 does the same, since it then counts as covering 2027. Should a long stretch with no dates be refused?
3. **A file that's cut short after a row loses loans.** The first three lines of sample/book.csv give a report without C to F. A cut inside the last cell can pass too, as when `ACME` becomes `AC`. Should the caller be able to give the number of loans that it expects?
4. **A misspelled `recalled_on` heading makes every loan look unrecalled.** Under `Recalled On`, A's recall on 01-13 is ignored, and it's listed to send again. Should a near miss be refused?
5. **A file that's given twice doubles the totals and the recalls.** A is listed to send twice, and M1 has 10 shares still to recall. Should a repeated file or loan id be refused?
6. **A margin that's partly gone looks like a full one.** A says `send today` with a margin of 1 or of 2, though only one business day is left before its deadline. It isn't in the urgent list either. This is NOTES.md's open question.

## 2027-01-07, second review, at 1686f7c

One small bug, in the portfolio program. I found no wrong deadline, answer or total.

### The bug
**A report that can't be written exits with 0, if standard output is open only for reading.**

- Input: the command below, where `portfolio` is the built program. A Python wrapper that passes `stdout=open("report.txt")`, and forgets the `"w"`, does the same.

      echo old > report.txt
      portfolio 2027-01-14 --meetings sample/meetings.csv sample/holidays.csv \
        --notice Ash=1 --notice Elm=3 sample/book.csv 1< report.txt

- Right answer: a message and exit 1, as `cat` gives. NOTES.md says "On any problem, even a report that can't be written, the portfolio program prints a message and exits with 1."
- What it did: its one write failed with `EBADF`, and it printed no message and exited with 0. report.txt still says `old`, so a daily job would pass an earlier report off as today's.

### What I tried
All of it was on a release build, in places that the first review doesn't list.

- 40,000 small loan, meeting and holiday files, most of them damaged at random, against a separate reader. The same ones were accepted, with the same rows or range of dates, and each refusal named the right line.
- Every Unicode character but CR and LF in a loan's id. Each loan took one line, with control characters and direction marks escaped.
- A Rust host with tiny stacks, 1,500 threads at once, 20,000 short-lived threads, a fork, signals during a read, no file descriptors left, a change of folder, 1,500 memory limits and 100,000 failing calls. Each call gave the right report or an error. Each future finished on its first poll, so none could be dropped halfway.
- 27 odd paths, such as `..` after a link, and options in the wrong places. Each named the file that the system would, or was refused.
- A 4.4 GB file, cells of millions of quotes, escapes or digits, 2,000 loans with 1,000 meetings each, 300,000 passed meetings and 30,000 borrowers. None took over 4 seconds.

Too slight to count: midnight without seconds, as in `2027-01-01 00:00`, is refused with a message. And the private-use characters U+10FE80 to U+10FEFF are taken for raw bytes, so they print as `\x{80}` and so on, and a file with one in its name isn't found.

### For the owner to decide
These are in addition to the first review's six. They follow the rules as they're written, but each could hurt, and each exits with 0. The defaults are as in that list, and Elm has three days of notice.

7. **A return that's overdue still says "on its way".** A was recalled on 01-04, so it was due back on 01-06. If it's still in the loan file on 01-20, which is M1's record date, it's `on its way for M1` and nothing is urgent. The ticket says that borrowers do return shares late. Should a loan that's still listed after it was due back be flagged?
8. **The call for one record date ignores recalls and securities.** Given sample/book.csv and 01-20, it lists C as `too late` and urgent, though C's recall on 01-13 settles in time. Given BOLT's 02-01, it tells the ACME loan A to `recall by 2027-01-28`, though ACME's vote needs 01-15. Should it refuse a file that has recalls, or several securities?
9. **A holiday that's listed on its weekend date doesn't close the day on which it's observed.** With 01-01, Sunday 07-04 and 12-25 listed, today 06-28 and the record date 07-07, A is told `recall by 2027-07-05`. If the market is shut on that Monday, the deadline is 07-02. README.md gives weekend rows another use, so should it warn to list the observed day?
10. **Every row of a calendar closes the day for every loan.** Add a `market` column and another market's holiday on 01-19. On 01-15, A is then `too late` for 01-20, though a recall that day would make it. Does the fund lend in more than one market?
11. **A loan file with unusual line ends can be read as having no loans.** Replace each LF in sample/book.csv with U+0085, as converting a mainframe's file can. It's all taken for one header, and the report has no loans and nothing to send. Should a heading with such a character be refused, as one with a CR is?
12. **A count with a small `e` is accepted even if it was rounded.** C's `%g` writes 12000004 as `1.2e+07`, which is read as 12000000, though `1.2E+07` is refused for that very risk. No deadline changes, but the shares and totals do. Should both be refused?
