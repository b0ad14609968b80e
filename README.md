# Recall before record date

A library for Rust. It reads a fund's loan files and a holiday calendar, and finds the latest day to recall each loan so that the shares are back by a proxy vote's record date. It also lists the loans that are due today or already too late.

## Try it

    stet release recall.stet --lib rust -o dist/rust
    cargo run --quiet --manifest-path hosts/rust/Cargo.toml -- \
      2027-01-13 2027-01-20 sample/holidays.csv --notice Ash=1 --notice Elm=3 \
      sample/loans-east.csv sample/loans-west.csv

That builds the crate, and runs the small portfolio program in hosts/rust. The first date is today, and the second is the record date.

    All loans (3):
      E-101, 12000 ACME with Ash: recall by 2027-01-15
      E-102, 5000 ACME with Elm: too late
      W-7, 800 ACME with Elm: recall today
    Due today or too late (2):
      E-102, 5000 ACME with Elm: too late
      W-7, 800 ACME with Elm: recall today

E-101 needs a day of notice and a day to settle. Monday the 18th is a holiday, so a recall on Friday the 15th settles on Wednesday the 20th.

## Call it

Add `stet_recall = { path = "dist/rust" }` to your dependencies.

```rust
use std::collections::BTreeMap;
use stet_recall::{plan_recalls, stet, TimeDate};

fn main() -> Result<(), Box<dyn std::error::Error>> {
    stet::block_on(async {
        let loan_files = ["sample/loans-east.csv".to_string()];
        let holiday_file = "sample/holidays.csv";
        let record_date = TimeDate { year: 2027, month: 1, day: 20 };
        let notice_days = BTreeMap::from([("Ash".to_string(), 1), ("Elm".to_string(), 3)]);
        let today = TimeDate { year: 2027, month: 1, day: 13 };

        let report =
            plan_recalls(&loan_files, holiday_file, &record_date, &notice_days, &today).await?;
        for recall in &report.urgent {
            println!("{recall}"); // E-102, 5000 ACME with Elm: too late
        }
        Ok(())
    })
}
```

- `report.recalls` has every loan, in the files' order, and `report.urgent` has those that are due today or too late. A deadline is `TooLate`, `DueToday` or `DueOn(date)`.
- The call fails with `Unreadable`, `Malformed` (with the file and line), `DatesNotCovered` or `NoNoticePeriod`. There's never a partial report.
- A recall or an error prints as one line, with any line break or control character escaped, as in `\u{1b}`. Its fields keep the file's own text.
- The future runs on any executor, but reading a file blocks the thread that polls it. A million loans take up to about 2 seconds and 800 MB, so give a large job a thread of its own.

## The files

Both are UTF-8 CSV with a header. Columns are found by name, and any others are ignored. So are blank rows.

| File | Columns |
|-|-|
| Loans | `loan_id`, `borrower`, `security`, `shares`, and `settlement_days` in business days |
| Holidays | `date`, as YYYY-MM-DD. It has to list every holiday from today to the record date |

A row is one line. A line break (LF or CR) inside any cell makes the file `Malformed`, at the line where that row starts, since two stray quotes such as ditto marks would otherwise join rows and lose a loan or a holiday. That goes for the header, ignored columns and blank rows, so **a real note of several lines is refused too.** Quoted commas, doubled quotes and CRLF line ends are fine.

### What a calendar covers

A calendar covers the days from the earliest date that it lists to the latest, both included, whatever the order of its rows. One with no dates covers nothing.

Unless it covers every day from today to the record date, the call fails with `DatesNotCovered`, even if there are no loans. That error has the `file`, the first and last dates that are `listed` in it, if any, and your `today` and `record_date`. If the record date is before today, no day needs covering, and every loan is too late.

To vouch for days before your first holiday or after your last, list a Saturday or a Sunday. It counts for coverage, and changes no deadline. This row extends the sample calendar, which ends on February 15:

    2027-02-27,No holidays are missing up to here

**A holiday that's missing between the first and last dates can't be noticed.** It counts as a business day.

## What's proved

For any files, dates and periods:

- The report has one loan for each row of each loan file, in order, with that row's text, and its counts where they're plain digits. Only the header and blank rows are left out.
- The holidays are the dates on the calendar's rows, however many there are. None is lost or added.
- A recall on the day that's given settles by the record date, and one on any later day wouldn't. A recall that's sent on a weekend or a holiday counts from the next business day.
- Weekends and holidays never count as business days, and are never given as the recall day.
- No date in the past is given. A loan is too late exactly when no recall from today on would settle in time.
- The urgent list has exactly the loans that are due today or too late.
- There's no report unless the calendar covers every day from today to the record date. So if it's right between its first and last dates, no holiday beyond them can make a deadline wrong.
- There's no report if a file can't be read, isn't valid CSV, has a line break in any cell, lacks a column or has a needed one twice, or has a row of the wrong width. Nor is there if a holiday doesn't begin with a date, or a borrower has no notice period.
- If none of that is wrong, no id or borrower is blank, counts are in digits (up to 2^56) and dates are YYYY-MM-DD, there is a report, however large the files are.
- Parsing a file's text and working out the deadlines never hang.
- `parse_date` reads exactly the real dates that are written as YYYY-MM-DD.
- `plan_recalls` changes no file. Neither it nor `parse_date` panics, unless memory or stack runs out.

The proofs start from the text that each read of a file returned, and end at the report. They rely on the claims of Stet's own packages, such as how `csv` splits text into cells. contents.stet says what a file's text is taken to mean.

Only tested:

- Counts that aren't plain digits, or that are 2^63 or more: `5.0` is read as 5, and `T+1` is refused. Likewise what may follow a holiday's date, such as `00:00:00`.
- That the rows are the file's lines, one for one. The proofs only say that no cell holds a line break.
- Which error you get, and the file, line, dates and words in it.
- The words that a recall or a deadline prints as and what's escaped in them, the Rust crate around the library, and the portfolio program.

The tests also compare whole reports with a plain count forward from every day, and run a million loans, a thousand files and a million holiday rows from Rust.

Dates and notice periods from Rust are checked on every call. Nothing checks that the calendar lists every holiday between its first and last dates.
