//! A small portfolio program, which prints when each loan has to be recalled for a vote.

use std::collections::BTreeMap;
use std::error::Error;
use std::ffi::OsString;
use std::fmt::Display;
use std::fs::File;
use std::io::{self, BufWriter, Write};
use std::os::fd::AsFd;
use std::process::ExitCode;

use stet_recall::{parse_date, plan_book, plan_recalls, stet, BookReport, Report, TimeDate};

const USAGE: &str = "usage: portfolio TODAY (RECORD_DATE | --meetings MEETINGS_FILE) \
                     HOLIDAY_FILE [--notice BORROWER=DAYS]... [--margin DAYS] LOAN_FILE...";

/// What the loans are planned against.
enum Votes {
    RecordDate(TimeDate),
    MeetingsFile(String),
}

struct Options {
    today: TimeDate,
    votes: Votes,
    holiday_file: String,
    notice_days: BTreeMap<String, usize>,
    margin: Option<u64>,
    loan_files: Vec<String>,
}

fn read_arg(arg: OsString) -> Result<String, String> {
    arg.into_string()
        .map_err(|arg| format!("{arg:?} isn't UTF-8"))
}

fn read_date(text: &str) -> Result<TimeDate, Box<dyn Error>> {
    Ok(parse_date(text)?.ok_or(format!("{text} isn't a date, such as 2027-01-20"))?)
}

fn read_notice(text: &str) -> Option<(String, usize)> {
    let (borrower, days) = text.rsplit_once('=')?;
    Some((borrower.to_string(), days.parse().ok()?))
}

fn read_margin(text: &str) -> Option<u64> {
    let digits = text.strip_prefix('+').unwrap_or(text);
    let is_whole = !digits.is_empty() && digits.bytes().all(|byte| byte.is_ascii_digit());

    // u64::MAX reaches back past today from any date, so a larger margin gives the same send days.
    is_whole.then(|| digits.parse().unwrap_or(u64::MAX))
}

fn read_options(args: &[String]) -> Result<Options, Box<dyn Error>> {
    // A bad record date is held in `votes`, so that the other arguments' mistakes come first.
    let (today, votes, holiday_file, rest) = match args {
        [today, flag, file, holiday_file, rest @ ..] if flag == "--meetings" => {
            let votes = Ok(Votes::MeetingsFile(file.clone()));
            (today, votes, holiday_file, rest)
        }
        [today, date, holiday_file, rest @ ..] if date != "--meetings" => {
            let votes = read_date(date).map(Votes::RecordDate);
            (today, votes, holiday_file, rest)
        }
        _ => return Err(USAGE.into()),
    };

    let mut notice_days = BTreeMap::new();
    let mut margin = None;
    let mut loan_files = Vec::new();
    let mut rest = rest.iter();
    while let Some(arg) = rest.next() {
        if arg == "--margin" {
            let days = rest.next().and_then(|text| read_margin(text));
            let days = days.ok_or("--margin takes a whole number of days from 0 up, such as 2")?;
            if margin.replace(days).is_some() {
                return Err("--margin is given twice".into());
            }
            continue;
        }
        if arg != "--notice" {
            loan_files.push(arg.clone());
            continue;
        }
        let notice = rest.next().and_then(|text| read_notice(text));
        let (borrower, days) = notice.ok_or("--notice takes BORROWER=DAYS, such as Ash=2")?;
        if notice_days.insert(borrower.clone(), days).is_some() {
            return Err(format!("{borrower} has two notice periods").into());
        }
    }
    if margin.is_some() && !matches!(votes, Ok(Votes::MeetingsFile(_))) {
        return Err("--margin needs --meetings in place of the record date".into());
    }
    if loan_files.is_empty() {
        return Err(USAGE.into());
    }

    Ok(Options {
        today: read_date(today)?,
        votes: votes?,
        holiday_file: holiday_file.clone(),
        notice_days,
        margin,
        loan_files,
    })
}

/// Standard output as a plain file. If it isn't open for writing, `io::stdout` hides the error.
fn open_output() -> io::Result<BufWriter<File>> {
    let output = io::stdout().as_fd().try_clone_to_owned()?;
    Ok(BufWriter::new(File::from(output)))
}

fn write_list(out: &mut impl Write, title: &str, items: &[impl Display]) -> io::Result<()> {
    writeln!(out, "{title} ({}):", items.len())?;
    for item in items {
        writeln!(out, "  {item}")?;
    }
    Ok(())
}

fn print_report(report: &Report) -> io::Result<()> {
    let mut out = open_output()?;
    write_list(&mut out, "All loans", &report.recalls)?;
    write_list(&mut out, "Due today or too late", &report.urgent)?;
    out.flush()
}

fn print_book_report(report: &BookReport) -> io::Result<()> {
    let mut out = open_output()?;
    writeln!(out, "Coming meetings ({}):", report.meetings.len())?;
    for plan in &report.meetings {
        writeln!(out, "  {plan}")?;
        for standing in &plan.loans {
            writeln!(out, "    {standing}")?;
        }
    }
    write_list(&mut out, "Due today or too late", &report.urgent)?;
    write_list(&mut out, "Recalls to send", &report.to_send)?;
    write_list(&mut out, "Loans with no coming meeting", &report.no_meeting)?;
    write_list(&mut out, "Passed meetings", &report.passed)?;
    out.flush()
}

async fn run() -> Result<(), Box<dyn Error>> {
    let args: Result<Vec<_>, _> = std::env::args_os().skip(1).map(read_arg).collect();
    let Options {
        today,
        votes,
        holiday_file,
        notice_days,
        margin,
        loan_files,
    } = &read_options(&args?)?;

    let printed = match votes {
        Votes::RecordDate(date) => {
            print_report(&plan_recalls(loan_files, holiday_file, date, notice_days, today).await?)
        }
        Votes::MeetingsFile(file) => {
            let call = plan_book(loan_files, holiday_file, file, notice_days, today, *margin);
            print_book_report(&call.await?)
        }
    };

    printed.map_err(|error| format!("can't write the report: {error}"))?;
    Ok(())
}

fn main() -> ExitCode {
    match stet::block_on(run()) {
        Ok(()) => ExitCode::SUCCESS,
        Err(error) => {
            // If this can't be written either, the exit code still tells.
            let _ = writeln!(io::stderr(), "portfolio: {error}");
            ExitCode::FAILURE
        }
    }
}
