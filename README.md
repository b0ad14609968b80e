# Recall before record date

A fund that has lent its shares out can only vote them if it gets them back in time. This library, which a Rust program calls, reads the fund's loans, its shareholder meetings and a holiday calendar. It finds the last day to ask for each loan back, and says which loans need attention today.

- A **recall** is the fund's request that a borrower return the shares of a loan.
- A meeting's **record date** is the day on which shares have to be in the fund's account for it to vote them.
- **Notice** is the number of business days that a borrower has to act on a recall. You give it for each borrower.
- **Settlement** is the number of business days that the shares then take to arrive. The loan file gives it for each loan.
- A **business day** is any day but a Saturday, a Sunday or a holiday in your calendar.
- A loan's **deadline** is the last day on which a recall can be sent and still settle by the record date.

Notice and settlement are counted from the day after the recall, and either may be 0. A recall that's sent on a weekend or a holiday counts as sent on the next business day.

Read the [limits](#limits) before you rely on a report, since some mistakes in your files can't be noticed.

## Plan the whole book each day

The main job is to plan the *book*, which is all of the fund's loans, against every coming meeting. Run these two commands in this folder. The first builds the library as a Rust crate, and the second runs the small portfolio program in hosts/rust on the sample files.

    stet release recall.stet --lib rust -o dist/rust
    cargo run --quiet --manifest-path hosts/rust/Cargo.toml -- \
      2027-01-14 --meetings sample/meetings.csv sample/holidays.csv \
      --notice Ash=1 --notice Elm=3 sample/book.csv

The arguments are today's date, the meetings, the calendar, each borrower's notice, and one or more loan files. The program prints this:

    Coming meetings (4):
      M1, ACME with record date 2027-01-20: 800 on their way, 12000 still to recall, 5000 too late
        A, 12000 ACME with Ash: recall by 2027-01-15 for M1
        B, 5000 ACME with Elm, recalled on 2027-01-13: too late for M1
        C, 800 ACME with Elm, recalled on 2027-01-13: on its way for M1
      M4, DUNE with record date 2027-01-20: 0 on their way, 0 still to recall, 0 too late
      M2, BOLT with record date 2027-02-01: 0 on their way, 300 still to recall, 0 too late
        D, 300 BOLT with Ash: recall by 2027-01-28 for M2
      M3, ACME with record date 2027-02-10: 5800 on their way, 12000 still to recall, 0 too late
        A, 12000 ACME with Ash: recall by 2027-02-08 for M3
        B, 5000 ACME with Elm, recalled on 2027-01-13: on its way for M3
        C, 800 ACME with Elm, recalled on 2027-01-13: on its way for M3
    Due today or too late (1):
      B, 5000 ACME with Elm, recalled on 2027-01-13: too late for M1
    Recalls to send (2):
      A, 12000 ACME with Ash: recall by 2027-01-15 for M1
      D, 300 BOLT with Ash: recall by 2027-01-28 for M2
    Loans with no coming meeting (2):
      E, 50 CORE with Ash
      F, 70 AMCE with Ash
    Passed meetings (1):
      M0, CORE with record date 2027-01-12

Loan A needs a day of notice and a day to settle. Monday the 18th is a holiday, so a recall on Friday the 15th settles on Wednesday the 20th, which is M1's record date.

### Read the report

A meeting is coming if its record date is today or later. A loan belongs to every coming meeting whose security matches its own exactly, and it gets one of these answers at each.

| Answer | In Rust | What it means |
|-|-|-|
| `recall by` a date | `DueOn(date)` | The loan hasn't been recalled, and that date is its deadline. |
| `recall today` | `DueToday` | It hasn't been recalled, and today is its deadline. |
| `too late` | `TooLate` | Its deadline has passed with no recall, or the recall that was sent settles after the record date. |
| `on its way` | `OnItsWay` | The recall that was sent settles between today and the record date, both included. |
| `overdue` | `Overdue` | The recall that was sent should have settled before today, yet the loan is still in your files. Chase its borrower. |

The report has five lists.

| List | In Rust | What it holds |
|-|-|-|
| Coming meetings | `meetings` | These are in order of record date, with ties in the file's order. Each has its `loans` in the files' order, and the totals of their shares that are `on_their_way`, `still_to_recall`, `too_late` and `overdue`. The last total is printed unless it's 0. |
| Due today or too late | `urgent` | This urgent list has each answer that's due today, too late or overdue, in that same order. |
| Recalls to send | `to_send` | This has each loan that still has a deadline, once, with its earliest deadline and the first meeting that gives it. They're in order of deadline, and then in the files' order. |
| Loans with no coming meeting | `no_meeting` | These are in the files' order. They get no answer, so they're never called overdue. |
| Passed meetings | `passed` | These are in the file's order, and take no loans. |

### Make the same call from Rust

Add `stet_recall = { path = "dist/rust" }` to your dependencies.

```rust
use std::collections::BTreeMap;
use stet_recall::{plan_book, stet, TimeDate};

fn main() -> Result<(), Box<dyn std::error::Error>> {
    let loan_files = ["sample/book.csv".to_string()];
    let (holidays, meetings) = ("sample/holidays.csv", "sample/meetings.csv");
    let notice_days = BTreeMap::from([("Ash".to_string(), 1), ("Elm".to_string(), 3)]);
    let today = TimeDate { year: 2027, month: 1, day: 14 };
    let margin = None;

    let call = plan_book(&loan_files, holidays, meetings, &notice_days, &today, margin);
    let report = stet::block_on(call)?; // In async code, write `call.await?`.
    for recall in &report.to_send {
        println!("{recall}");
    }
    Ok(())
}
```

It prints the two recalls to send:

    A, 12000 ACME with Ash: recall by 2027-01-15 for M1
    D, 300 BOLT with Ash: recall by 2027-01-28 for M2

The items of `loans`, `urgent` and `to_send` each have a `loan`, a `meeting_id`, an `answer` and a `send_day`. An item or an error prints as one line, with any line break or control character escaped, as in `\u{1b}`. Its fields keep the file's own text.

### Recall early, with a margin

A borrower may return shares a day or two late. If you give a margin, each recall to send also gets a *send day*, which is that many business days before its deadline. Add `--margin 1` to the end of the command above, and only these lines change:

    Recalls to send (2):
      A, 12000 ACME with Ash: recall by 2027-01-15 for M1, send today
      D, 300 BOLT with Ash: recall by 2027-01-28 for M2, send on 2027-01-27

The margin is any whole number from 0 up, and with 0 the send day is the deadline. It can be given once, and only with `--meetings`. A send day is never in the past. If the margin reaches back before today, the send day is today, or the next business day if today isn't one.

From Rust, pass `Some(days)`, a `u64`, as the margin. Each item of `to_send` then has a `send_day` of `Some(SendDay::Today)` or `Some(SendDay::On(date))`. It's `None` with no margin, and in the other lists.

## Plan for one record date

If all the loans in your files are for one vote, you can give its record date in place of the meetings:

    cargo run --quiet --manifest-path hosts/rust/Cargo.toml -- \
      2027-01-13 2027-01-20 sample/holidays.csv --notice Ash=1 --notice Elm=3 \
      sample/loans-east.csv sample/loans-west.csv

The first date is today, and the second is the record date. The program prints this:

    All loans (3):
      E-101, 12000 ACME with Ash: recall by 2027-01-15
      E-102, 5000 ACME with Elm: too late
      W-7, 800 ACME with Elm: recall today
    Due today or too late (2):
      E-102, 5000 ACME with Elm: too late
      W-7, 800 ACME with Elm: recall today

From Rust, await `plan_recalls(&loan_files, holidays, &record_date, &notice_days, &today)`. Its report has every loan in `recalls`, in the files' order, and those that are due today or too late in `urgent`. Each has a `deadline` of `DueOn(date)`, `DueToday` or `TooLate`. If the record date has passed, every loan is too late.

## The files

Every file is UTF-8 CSV with a header. Columns are found by name, and other columns and blank rows are ignored. Dates are written as YYYY-MM-DD. NOTES.md has the finer rules, such as the other spellings that are accepted.

| File | Columns |
|-|-|
| Loans | It needs `loan_id`, `borrower`, `security`, `shares` and `settlement_days`. The first two can't be blank, and the last two are whole numbers from 0 up. |
| Loans, for `plan_book` | It needs the same, and `security` can't be blank. It may also have `recalled_on`, the date on which a recall was sent. That can't be after today, and if it's blank or absent, the loan hasn't been recalled. |
| Meetings | It needs `meeting_id`, `security` and `record_date`. None can be blank, and an id can't repeat. |
| Holidays | It needs `date`, and has to list every holiday on the days that it covers. |

A few things that could silently lose a loan or a vote are refused.

- No cell can hold a line break (LF or CR), since two stray quotes such as ditto marks would otherwise join rows. That goes for the header, ignored columns and blank rows too, and the error gives the line where the row starts. Quoted commas, doubled quotes and CRLF line ends are fine.
- No heading can hold U+2028, U+2029 or a control character other than a tab. A file whose lines end in one would otherwise be read as a header with no rows.
- `plan_book` refuses a loan whose security differs from a coming meeting's only in the case of A to Z or in blanks, as `ACME` does from `Acme` or `AC ME`. It does so even if the loan matches another meeting exactly.
- `plan_book` refuses a heading that has just the letters of `recalled_on` but isn't read as it, such as `Recalled On` or `recalled-on`.

### What a calendar covers

A calendar covers the days from the earliest date that it lists to the latest, both included, whatever the order of its rows. One with no dates covers nothing.

For `plan_book`, it has to cover every day up to the latest record date. That starts from today or, if it's earlier, from the earliest `recalled_on` of a loan that has a coming meeting. With no coming meeting, nothing needs covering.

For `plan_recalls`, it has to cover every day from today to the record date, even if there are no loans. If the record date is before today, nothing needs covering.

To vouch for days before your first holiday or after your last, list a Saturday or a Sunday. It counts for coverage, and changes no deadline. This row extends the sample calendar, which ends on February 15:

    2027-02-27,No holidays are missing up to here

## Errors

A call that meets a problem fails with the first one, and never gives a partial report. The portfolio program then prints a message and exits with 1.

| Error | What it means |
|-|-|
| `Unreadable` | A file is missing, can't be read or isn't UTF-8. |
| `Malformed` | A header or a row is wrong. The error has the file and the line. |
| `DatesNotCovered` | The calendar is too short. The error has the `file`, and the first and last dates that are `listed` in it, if any. Its `today` and `record_date` are the first and last days that need covering, so for `plan_book` its `today` may be an earlier recall's day. |
| `NoNoticePeriod` | A loan's borrower has no notice period. Every borrower needs one, even for a loan that has been recalled or has no meeting. |

## Limits

**The calendar is taken on trust.**

- A holiday that's missing between its first and last dates isn't noticed. It counts as a business day, and that can cost a vote.
- A mistyped year stretches what the calendar covers. A calendar for 2026 with one date typed as 2062 passes for covering 2027, with none of that year's holidays.
- A holiday on a weekend isn't moved, so list the day on which it's observed.
- One calendar serves every loan, whatever its market, and serves for both notice and settlement. Every row closes its day for all loans, even if a column names another market.
- You say what today is, and there's no cut-off time within the day.

**Some mistakes in the files pass.**

- A file that's cut short can pass, without its later rows. So can one that's cut inside its last cell, as when `ACME` becomes `AC`.
- A file that's given twice counts twice, in the totals and in the recalls to send. Every row is a loan, even if its id repeats.
- `1.2e+07` is read as written, as 12000000, even if the program that wrote it had rounded it. Excel's `1.2E+07` is refused for that risk.
- A typo in a security, such as loan F's `AMCE` above, isn't noticed unless it's only in case or in blanks. Look for typos in the report's last two lists, and at any coming meeting that has no loans.
- A column with another name for `recalled_on`, such as `recall_date`, is ignored, so the loans in that file count as not recalled.

**Some good files are refused.**

- A real note of several lines in one cell is refused, like any other line break.
- Two real securities need names that differ by more than case or blanks.

**A report doesn't say everything.**

- The call for one record date ignores securities, and recalls that were already sent. It gives that date to every loan in its files, and may call a loan too late though its shares are on their way.
- A recall whose margin reaches back before today has less than the full margin, and its entry doesn't say so. With `--margin 2` above, A still says `send today`, one business day before its deadline.
- What's urgent goes by the deadline, and not by the send day. So look for `send today` among the recalls to send.

**A large book takes time and memory.**

- A million loans and 5,000 meetings for different securities take up to about 7 seconds and 2 GB, printing included, with or without a margin. Both grow with the pairs of loan and meeting, so a loan that has two meetings counts twice. For one record date, a million loans take up to about 2 seconds and 800 MB.
- A call runs on any executor, but reading a file blocks the thread that polls it. So give a large job a thread of its own.
- A count or a notice period is at most 2^56. A total is an exact `i128`, which no book that fits in memory can overflow.

## What's proved

Stet's compiler proves the rules below for any files, dates and periods. A recall "settles" once its notice and settlement days have been counted on your calendar.

**Reading the files**

- Each row gives one loan, meeting or holiday, with that row's text and dates, and its counts where they're plain digits. Only the header and blank rows are left out, and nothing is added.
- `parse_date` reads exactly the real dates that are written as YYYY-MM-DD.

**Deadlines, from either call**

- A recall that's sent on its deadline settles by the record date, and one on any later day wouldn't.
- Weekends and holidays never count as business days, and are never a deadline.
- No deadline is in the past. A loan is too late exactly when no recall from today on would settle in time, unless `plan_book` reads that it has been recalled.
- If the calendar is right between its first and last dates, no holiday beyond them can make a deadline wrong.
- `plan_recalls` reports every loan, in the files' order. Its urgent list has exactly those that are due today or too late.

**The whole book**

- Each coming meeting is listed once, by record date and with ties in the file's order. The others are listed as passed.
- Every loan is under each of its meetings exactly once, in the files' order, or else listed as having none.
- No loan is left out of a coming meeting whose security differs from its own only in the case of A to Z or in blanks.
- A recalled loan is overdue at each of its meetings exactly when that recall should have settled before today. Otherwise it's on its way if the recall settles by the record date, and too late if it doesn't. No other loan is overdue or on its way.
- Each total is the sum of the shares that have its answer, and a meeting's four add up to its loans' shares. None overflows.
- The urgent list has a loan once for each meeting where it's due today, too late or overdue, in the meetings' order, and has nothing else.
- A loan is among the recalls to send, once, exactly when it hasn't been recalled and can still make a meeting. They're in order of deadline, and each names the first meeting that its loan can make.
- A recall that's sent on its listed deadline settles for every meeting that the loan could still make. A day later, it would miss the meeting that's named.

**The margin**

- With a margin, each recall to send has a send day, and nothing else does. With no margin, nothing does.
- A send day is a business day, and is never in the past. It's the margin's number of business days before the deadline or, if too few are left, the first business day from today on.
- A recall that's sent on its send day settles for every meeting that its deadline would make.
- A margin only adds the send days. It changes no deadline, answer, total or order.

**Refusals**

You get an error, and no report, in each of these cases:

- A file can't be read, isn't valid CSV, has a line break in a cell, or has a row of the wrong width.
- A heading has U+2028, U+2029 or a control character other than a tab.
- A column that's needed is missing, or one that's read is there twice.
- A date that's read from a file doesn't begin with a real YYYY-MM-DD date.
- A loan's id or borrower is blank, or its borrower has no notice period.
- The calendar doesn't cover every day from today to a record date.
- In `plan_book`, a meeting's id is blank or repeats, a security is blank, or a recall is dated after today. Or a loan that has a coming meeting was recalled on a day that the calendar doesn't cover.
- In `plan_book`, a loan's security differs from a coming meeting's, but only in the case of A to Z or in blanks. Or a loan file's heading has just the letters of `recalled_on`, but isn't read as it.

With none of those faults you do get a report, so long as counts are in plain digits (up to 2^56) and dates are just YYYY-MM-DD.

Neither call changes a file, and once the files have been read, parsing and planning never hang. No call panics, unless memory or stack runs out.

The proofs start from the text that each read of a file returned, and end at the report. They rely on the claims of Stet's own packages, such as how `csv` splits text into cells. Dates and notice periods from Rust are checked on every call.

## What's only tested

No proof covers the following.

- Tests check how a count is read if it isn't plain digits, or is 2^63 or more. For example, `5.0` is read as 5, and `T+1` is refused. Deadlines and totals are proved for the number that was read.
- Tests check what may follow a date, such as `00:00:00`.
- Tests check that the rows are the file's lines, one for one. The proofs just say that no cell holds a line break.
- Tests check that recalls to send with the same deadline are in the files' order.
- Tests check which error you get, and the file, line, dates and words in it.
- Tests check how a report prints and what's escaped in it, the Rust crate around the library, and the portfolio program.

The tests also compare whole reports with a plain count forward from every day. From Rust, they run a million loans, 5,000 meetings, a thousand files and a million holiday rows.

## Find your way around the code

To check a change, run `stet prove --thorough` and then `stet test --thorough --scripts`. NOTES.md has the rules that must always hold.

| Files | What they do |
|-|-|
| recall.stet | It has the calls that Rust makes. |
| input.stet, sheet.stet, spelling.stet | They read the files into the types of loan.stet and meeting.stet. |
| calendar.stet, coverage.stet | They know which days are business days, and which days a calendar covers. |
| deadline.stet | It finds every deadline. answer.stet builds a loan's answer on that, and margin.stet builds a send day on it. |
| book.stet, agenda.stet, planner.stet | They plan the whole book, into the types of report.stet. |
| schedule.stet | It plans for one record date. |
| contents.stet, terms.stet | They define what a file's text means, and what a right report is. |
| proved.stet, lemmas.stet | The first has the promises that follow from those definitions, and the second has the steps of their proofs. |
| model.tests | It's the slow model that the tests compare with. Like the definitions, it stays separate from the code that it checks. |
