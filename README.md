# Recall before record date

A library for Rust. It reads a fund's loan files and a holiday calendar, and finds the latest day to recall each loan so that the shares are back by a proxy vote's record date. It also lists the loans that are due today or already too late.

`plan_recalls` does that for one record date. `plan_book` does it for a list of meetings, and counts the recalls that you've already sent.

## Try it

    stet release recall.stet --lib rust -o dist/rust
    cargo run --quiet --manifest-path hosts/rust/Cargo.toml -- \
      2027-01-13 2027-01-20 sample/holidays.csv --notice Ash=1 --notice Elm=3 \
      sample/loans-east.csv sample/loans-west.csv

That builds the crate, and runs the small portfolio program in hosts/rust. The first date is today, and the second is the record date.

    All loans (3):
      E-101, 12000 ACME with Ash: recall by 2027-01-15
      E-102, 5000 ACME with Elm: too late
      W-7, 800 ACME with Elm: recall today
    Due today or too late (2):
      E-102, 5000 ACME with Elm: too late
      W-7, 800 ACME with Elm: recall today

E-101 needs a day of notice and a day to settle. Monday the 18th is a holiday, so a recall on Friday the 15th settles on Wednesday the 20th.

## Call it

Add `stet_recall = { path = "dist/rust" }` to your dependencies.

```rust
use std::collections::BTreeMap;
use stet_recall::{plan_recalls, stet, TimeDate};

fn main() -> Result<(), Box<dyn std::error::Error>> {
    stet::block_on(async {
        let loan_files = ["sample/loans-east.csv".to_string()];
        let holiday_file = "sample/holidays.csv";
        let record_date = TimeDate { year: 2027, month: 1, day: 20 };
        let notice_days = BTreeMap::from([("Ash".to_string(), 1), ("Elm".to_string(), 3)]);
        let today = TimeDate { year: 2027, month: 1, day: 13 };

        let report =
            plan_recalls(&loan_files, holiday_file, &record_date, &notice_days, &today).await?;
        for recall in &report.urgent {
            println!("{recall}"); // E-102, 5000 ACME with Elm: too late
        }
        Ok(())
    })
}
```

- `report.recalls` has every loan, in the files' order, and `report.urgent` has those that are due today or too late. A deadline is `TooLate`, `DueToday` or `DueOn(date)`.
- The call fails with `Unreadable`, `Malformed` (with the file and line), `DatesNotCovered` or `NoNoticePeriod`. There's never a partial report.
- A recall or an error prints as one line, with any line break or control character escaped, as in `\u{1b}`. Its fields keep the file's own text.
- The future runs on any executor, but reading a file blocks the thread that polls it. A million loans take up to about 2 seconds and 800 MB, so give a large job a thread of its own.

## Plan the whole book

Give `--meetings FILE` in place of the record date:

    cargo run --quiet --manifest-path hosts/rust/Cargo.toml -- \
      2027-01-14 --meetings sample/meetings.csv sample/holidays.csv \
      --notice Ash=1 --notice Elm=3 sample/book.csv

It prints this, with three of the meetings left out here:

    Coming meetings (4):
      M1, ACME with record date 2027-01-20: 800 on their way, 12000 still to recall, 5000 too late
        A, 12000 ACME with Ash: recall by 2027-01-15 for M1
        B, 5000 ACME with Elm, recalled on 2027-01-13: too late for M1
        C, 800 ACME with Elm, recalled on 2027-01-13: on its way for M1
    Due today or too late (1):
      B, 5000 ACME with Elm, recalled on 2027-01-13: too late for M1
    Recalls to send (2):
      A, 12000 ACME with Ash: recall by 2027-01-15 for M1
      D, 300 BOLT with Ash: recall by 2027-01-28 for M2
    Loans with no coming meeting (2):
      E, 50 CORE with Ash
      F, 70 AMCE with Ash
    Passed meetings (1):
      M0, CORE with record date 2027-01-12

A meeting is coming if its record date is today or later. A loan belongs to every coming meeting whose security matches its own exactly.

If a loan's security differs from a coming meeting's only in the case of A to Z or in blanks, as `ACME` does from `Acme` or `AC ME`, its row is `Malformed`, even if it matches another meeting exactly. So **two real securities need names that differ by more than that.** Other typos, such as F's `AMCE`, aren't noticed. Look for those in the last two lists, and **at any coming meeting that has no loans.**

A recalled loan that's still in your files is overdue if that recall should have settled before today, so chase its borrower. On the day that it's due back, it's still on its way. An overdue loan is urgent at each of its meetings, and its shares go in a fourth total, which is printed unless it's 0:

      M1, ACME with record date 2027-01-20: 0 on their way, 0 still to recall, 0 too late, 5 overdue
        A, 5 ACME with Ash, recalled on 2027-01-04: overdue for M1

A loan with no coming meeting is only listed as having none, however long ago it was recalled.

From Rust, await `plan_book(&loan_files, holiday_file, meetings_file, &notice_days, &today, None)`, where the last argument is the margin, below. Its report has:

| Field | What it holds |
|-|-|
| `meetings` | The coming meetings by record date, with ties in the file's order. Each has its `loans` in the files' order, and the shares that are `on_their_way`, `still_to_recall`, `too_late` and `overdue` |
| `urgent` | Each loan that's due today, too late or overdue, at each meeting where it is, in that same order |
| `to_send` | Each loan that has a recall day, once, with its earliest deadline and the first meeting that gives it. They're in order of deadline, and then in the files' order |
| `no_meeting`, `passed` | The loans with no coming meeting, and the meetings that have passed, in their files' order |

- The items of `loans`, `urgent` and `to_send` have a `loan`, a `meeting_id` and an `answer`. A recalled loan is `OnItsWay`, `TooLate` or `Overdue`. Any other is `TooLate`, `DueToday` or `DueOn(date)`, as `plan_recalls` would say.
- A total is an exact `i128`, so its limit is 2^127 - 1. A loan has at most 2^56 shares, and no book that fits in memory can reach that limit. So there's no error for it.
- The call fails in the same four ways as `plan_recalls`. You get only the first problem: the calendar file's, the meetings file's, each loan file's in order, coverage, and then a missing notice period. Every borrower needs one, even for a loan with no meeting.
- A million loans and 5,000 meetings for different securities take about 7 seconds, printing included, and up to about 2 GB, with or without a margin. Both grow with the pairs of loan and meeting, so a loan that has two meetings counts twice.

### Recall early, with a margin

A borrower may return shares a day or two late. Give `--margin DAYS`, anywhere that `--notice` can go, and each recall to send also gets a send day, which is that many business days before its deadline:

    cargo run --quiet --manifest-path hosts/rust/Cargo.toml -- \
      2027-01-14 --meetings sample/meetings.csv sample/holidays.csv \
      --notice Ash=1 --notice Elm=3 --margin 1 sample/book.csv

Only these lines change:

    Recalls to send (2):
      A, 12000 ACME with Ash: recall by 2027-01-15 for M1, send today
      D, 300 BOLT with Ash: recall by 2027-01-28 for M2, send on 2027-01-27

- The margin is a whole number from 0 up, and with 0 the send day is the deadline. It can be given once, and only with `--meetings`.
- A send day is never in the past. If the margin reaches back before today, it's today, or the next business day if today is a weekend or a holiday. **That recall then has less than the full margin.** With `--margin 2` above, A still says `send today`, one business day before its deadline.
- The list's order, and what's urgent, still go by the deadline. So look for `send today` among the recalls to send, since it may not be in the urgent list.
- From Rust, pass `Some(days)`, a `u64`, as `plan_book`'s last argument. Each entry of `to_send` then has a `send_day` of `Some(SendDay::Today)` or `Some(SendDay::On(date))`. It's `None` with no margin, and in the other lists.

## The files

All are UTF-8 CSV with a header. Columns are found by name, and any others are ignored. So are blank rows.

| File | Columns |
|-|-|
| Loans | `loan_id`, `borrower`, `security`, `shares`, and `settlement_days` in business days |
| Loans, for `plan_book` | The same, but `security` can't be blank. There may also be `recalled_on`, the date on which a recall was sent. It can't be after today, and blank means not recalled. `plan_recalls` ignores it |
| Meetings | `meeting_id`, `security` and `record_date`, as YYYY-MM-DD. None can be blank, and an id can't repeat |
| Holidays | `date`, as YYYY-MM-DD. It has to list every holiday on the days that it has to cover |

`plan_book` refuses a heading that has just the letters of `recalled_on` but isn't read as it, such as `Recalled On` or `recalled-on`. **Other names, such as `recall_date`, are still ignored,** so the loans in that file count as not recalled.

No heading can hold U+2028, U+2029 or a control character other than a tab. A file whose lines end in one, such as U+0085 or a form feed, would otherwise be read as a header with no rows.

A row is one line. A line break (LF or CR) inside any cell makes the file `Malformed`, at the line where that row starts, since two stray quotes such as ditto marks would otherwise join rows and lose a loan, a meeting or a holiday. That goes for the header, ignored columns and blank rows, so **a real note of several lines is refused too.** Quoted commas, doubled quotes and CRLF line ends are fine.

### What a calendar covers

A calendar covers the days from the earliest date that it lists to the latest, both included, whatever the order of its rows. One with no dates covers nothing.

Unless it covers every day from today to the record date, `plan_recalls` fails with `DatesNotCovered`, even if there are no loans. That error has the `file`, the first and last dates that are `listed` in it, if any, and your `today` and `record_date`. If the record date is before today, no day needs covering, and every loan is too late.

For `plan_book`, it has to cover every day up to the latest record date. That starts from today or, if it's earlier, from the earliest `recalled_on` of a loan that has a meeting. The error has those two dates in `today` and `record_date`, so **its `today` may be that recall's day.** With no coming meeting, nothing needs covering.

To vouch for days before your first holiday or after your last, list a Saturday or a Sunday. It counts for coverage, and changes no deadline. This row extends the sample calendar, which ends on February 15:

    2027-02-27,No holidays are missing up to here

**A holiday that's missing between the first and last dates can't be noticed.** It counts as a business day.

## What's proved

These hold for any files, dates and periods. A recall "settles" once its notice and settlement days have been counted on your calendar. If it's sent on a weekend or a holiday, the count starts from the next business day.

**Reading the files**

- Each row gives one loan, meeting or holiday, with that row's text and dates, and its counts where they're plain digits. Only the header and blank rows are left out, and nothing is added.
- `parse_date` reads exactly the real dates that are written as YYYY-MM-DD.

**Deadlines, from either call**

- A recall that's sent on its deadline settles by the record date, and one on any later day wouldn't.
- Weekends and holidays never count as business days, and are never a deadline.
- No deadline is in the past. A loan is too late exactly when no recall from today on would settle in time, unless `plan_book` reads that it has been recalled.
- If the calendar is right between its first and last dates, no holiday beyond them can make a deadline wrong.
- `plan_recalls` reports every loan, in the files' order. Its urgent list has exactly those that are due today or too late.

**The whole book**

- Each coming meeting is listed once, by record date and with ties in the file's order. The others are listed as passed.
- Every loan is under each of its meetings exactly once, in the files' order, or else listed as having none.
- No loan is left out of a coming meeting whose security differs from its own only in the case of A to Z or in blanks.
- A recalled loan is overdue at each of its meetings exactly when that recall should have settled before today. Otherwise it's on its way if the recall settles by the record date, and too late if it doesn't. No other loan is overdue or on its way.
- Each total is the sum of the shares that have its answer, and a meeting's four add up to its loans' shares. None overflows.
- The urgent list has a loan once for each meeting where it's due today, too late or overdue, in the meetings' order, and has nothing else.
- A loan is among the recalls to send, once, exactly when it hasn't been recalled and can still make a meeting. They're in order of deadline, and each names the first meeting that its loan can make.
- A recall that's sent on its listed deadline settles for every meeting that the loan could still make. A day later, it would miss the meeting that's named.

**The margin**

- With a margin, each recall to send has a send day, and nothing else does. With no margin, nothing does.
- A send day is a business day, and is never in the past. It's the margin's number of business days before the deadline or, if too few are left, the first business day from today on.
- A recall that's sent on its send day settles for every meeting that its deadline would make.
- A margin only adds the send days. It changes no deadline, answer, total or order.

**Errors**

You get an error, and no report, if:

- A file can't be read, isn't valid CSV, has a line break in a cell, or has a row of the wrong width.
- A heading has U+2028, U+2029 or a control character other than a tab.
- A column that's needed is missing, or one that's read is there twice.
- A date that's read from a file doesn't begin with a real YYYY-MM-DD date.
- A loan's id or borrower is blank, or its borrower has no notice period.
- The calendar doesn't cover every day from today to a record date.
- In `plan_book`, a meeting's id is blank or repeats, a security is blank, or a recall is dated after today. Or a loan that has a coming meeting was recalled on a day that the calendar doesn't cover.
- In `plan_book`, a loan's security differs from a coming meeting's, but only in the case of A to Z or in blanks. Or a loan file's heading has just the letters of `recalled_on`, but isn't read as it.

With none of those faults you do get a report, so long as counts are in plain digits (up to 2^56) and dates are just YYYY-MM-DD.

Neither call changes a file, and once the files have been read, parsing and planning never hang. No call panics, unless memory or stack runs out.

**Where the proofs stop**

The proofs start from the text that each read of a file returned, and end at the report. So they can't tell that a file was cut short after a row. They rely on the claims of Stet's own packages, such as how `csv` splits text into cells. contents.stet says what a file's text is taken to mean, and terms.stet says what a right report of the whole book is.

Only tested:

- How a count is read if it isn't plain digits, or is 2^63 or more: `5.0` is read as 5, and `T+1` is refused. Deadlines and totals are proved for the number that was read.
- What may follow a date, such as `00:00:00`.
- That the rows are the file's lines, one for one. The proofs only say that no cell holds a line break.
- That recalls to send with the same deadline are in the files' order.
- Which error you get, and the file, line, dates and words in it.
- The words that each part of a report prints as and what's escaped in them, the Rust crate around the library, and the portfolio program.

The tests also compare whole reports with a plain count forward from every day, and run a million loans, 5,000 meetings, a thousand files and a million holiday rows from Rust.

Dates and notice periods from Rust are checked on every call. Nothing checks that the calendar lists every holiday between its first and last dates.
