//! A small portfolio program, which prints when each loan has to be recalled for a vote.

use std::collections::BTreeMap;
use std::error::Error;
use std::ffi::OsString;
use std::io::{self, BufWriter, Write};
use std::process::ExitCode;

use stet_recall::{parse_date, plan_recalls, stet, Recall, Report, TimeDate};

const USAGE: &str =
    "usage: portfolio TODAY RECORD_DATE HOLIDAY_FILE [--notice BORROWER=DAYS]... LOAN_FILE...";

struct Options {
    today: TimeDate,
    record_date: TimeDate,
    holiday_file: String,
    notice_days: BTreeMap<String, usize>,
    loan_files: Vec<String>,
}

fn read_arg(arg: OsString) -> Result<String, String> {
    arg.into_string()
        .map_err(|arg| format!("{arg:?} isn't UTF-8"))
}

fn read_date(text: &str) -> Result<TimeDate, Box<dyn Error>> {
    Ok(parse_date(text)?.ok_or(format!("{text} isn't a date, such as 2027-01-20"))?)
}

fn read_notice(text: &str) -> Option<(String, usize)> {
    let (borrower, days) = text.rsplit_once('=')?;
    Some((borrower.to_string(), days.parse().ok()?))
}

fn read_options(args: &[String]) -> Result<Options, Box<dyn Error>> {
    let [today, record_date, holiday_file, rest @ ..] = args else {
        return Err(USAGE.into());
    };

    let mut notice_days = BTreeMap::new();
    let mut loan_files = Vec::new();
    let mut rest = rest.iter();
    while let Some(arg) = rest.next() {
        if arg != "--notice" {
            loan_files.push(arg.clone());
            continue;
        }
        let notice = rest.next().and_then(|text| read_notice(text));
        let (borrower, days) = notice.ok_or("--notice takes BORROWER=DAYS, such as Ash=2")?;
        if notice_days.insert(borrower.clone(), days).is_some() {
            return Err(format!("{borrower} has two notice periods").into());
        }
    }
    if loan_files.is_empty() {
        return Err(USAGE.into());
    }

    Ok(Options {
        today: read_date(today)?,
        record_date: read_date(record_date)?,
        holiday_file: holiday_file.clone(),
        notice_days,
        loan_files,
    })
}

fn write_recalls(out: &mut impl Write, title: &str, recalls: &[Recall]) -> io::Result<()> {
    writeln!(out, "{title} ({}):", recalls.len())?;
    for recall in recalls {
        writeln!(out, "  {recall}")?;
    }
    Ok(())
}

fn print_report(report: &Report) -> io::Result<()> {
    let mut out = BufWriter::new(io::stdout().lock());
    write_recalls(&mut out, "All loans", &report.recalls)?;
    write_recalls(&mut out, "Due today or too late", &report.urgent)?;
    out.flush()
}

async fn run() -> Result<(), Box<dyn Error>> {
    let args: Result<Vec<_>, _> = std::env::args_os().skip(1).map(read_arg).collect();
    let options = read_options(&args?)?;
    let report = plan_recalls(
        &options.loan_files,
        &options.holiday_file,
        &options.record_date,
        &options.notice_days,
        &options.today,
    )
    .await?;

    print_report(&report).map_err(|error| format!("can't write the report: {error}"))?;
    Ok(())
}

fn main() -> ExitCode {
    match stet::block_on(run()) {
        Ok(()) => ExitCode::SUCCESS,
        Err(error) => {
            // If this can't be written either, the exit code still tells.
            let _ = writeln!(io::stderr(), "portfolio: {error}");
            ExitCode::FAILURE
        }
    }
}
