//! Runs the portfolio program on the sample files.

use std::ffi::OsStr;
use std::fs::File;
use std::os::fd::OwnedFd;
use std::os::unix::ffi::OsStrExt;
use std::os::unix::net::UnixStream;
use std::process::{Command, Output};

const USAGE: &str = "usage: portfolio TODAY (RECORD_DATE | --meetings MEETINGS_FILE) \
                     HOLIDAY_FILE [--notice BORROWER=DAYS]... [--margin DAYS] LOAN_FILE...";

fn command(args: &str) -> Command {
    let mut command = Command::new(env!("CARGO_BIN_EXE_portfolio"));
    command
        .current_dir(concat!(env!("CARGO_MANIFEST_DIR"), "/../../sample"))
        .args(args.split_whitespace());
    command
}

fn portfolio(args: &str) -> Output {
    command(args).output().unwrap()
}

/// Runs the program on a loan file with these rows.
fn portfolio_with_loans(name: &str, rows: &str) -> Output {
    let path = format!("{}/{name}", env!("CARGO_TARGET_TMPDIR"));
    let header = "loan_id,borrower,security,shares,settlement_days";
    std::fs::write(&path, format!("{header}\n{rows}")).unwrap();
    let output = command("2027-01-13 2027-01-20 holidays.csv --notice Ash=1")
        .arg(&path)
        .output();
    std::fs::remove_file(path).unwrap();
    output.unwrap()
}

fn assert_fails(output: Output, message: &str) {
    let printed = String::from_utf8(output.stderr).unwrap();
    assert_eq!(printed, format!("portfolio: {message}\n"));
    assert_eq!(output.status.code(), Some(1));
    assert!(output.stdout.is_empty());
}

/// Every write to this fails, as it does to a pipe whose reader has gone.
fn closed_stream() -> OwnedFd {
    let (stream, _) = UnixStream::pair().unwrap();
    stream.shutdown(std::net::Shutdown::Write).unwrap();
    stream.into()
}

#[test]
fn prints_every_loan_and_then_the_urgent_ones() {
    let output = portfolio(
        "2027-01-13 2027-01-20 holidays.csv --notice Ash=1 --notice Elm=3 \
         loans-east.csv loans-west.csv",
    );
    assert!(output.status.success());
    assert_eq!(
        String::from_utf8(output.stdout).unwrap(),
        "\
All loans (3):
  E-101, 12000 ACME with Ash: recall by 2027-01-15
  E-102, 5000 ACME with Elm: too late
  W-7, 800 ACME with Elm: recall today
Due today or too late (2):
  E-102, 5000 ACME with Elm: too late
  W-7, 800 ACME with Elm: recall today
"
    );
}

#[test]
fn prints_the_whole_report_for_a_meetings_file() {
    let output = portfolio(
        "2027-01-14 --meetings meetings.csv holidays.csv --notice Ash=1 --notice Elm=3 book.csv",
    );
    assert!(output.status.success());
    assert_eq!(
        String::from_utf8(output.stdout).unwrap(),
        "\
Coming meetings (4):
  M1, ACME with record date 2027-01-20: 800 on their way, 12000 still to recall, 5000 too late
    A, 12000 ACME with Ash: recall by 2027-01-15 for M1
    B, 5000 ACME with Elm, recalled on 2027-01-13: too late for M1
    C, 800 ACME with Elm, recalled on 2027-01-13: on its way for M1
  M4, DUNE with record date 2027-01-20: 0 on their way, 0 still to recall, 0 too late
  M2, BOLT with record date 2027-02-01: 0 on their way, 300 still to recall, 0 too late
    D, 300 BOLT with Ash: recall by 2027-01-28 for M2
  M3, ACME with record date 2027-02-10: 5800 on their way, 12000 still to recall, 0 too late
    A, 12000 ACME with Ash: recall by 2027-02-08 for M3
    B, 5000 ACME with Elm, recalled on 2027-01-13: on its way for M3
    C, 800 ACME with Elm, recalled on 2027-01-13: on its way for M3
Due today or too late (1):
  B, 5000 ACME with Elm, recalled on 2027-01-13: too late for M1
Recalls to send (2):
  A, 12000 ACME with Ash: recall by 2027-01-15 for M1
  D, 300 BOLT with Ash: recall by 2027-01-28 for M2
Loans with no coming meeting (2):
  E, 50 CORE with Ash
  F, 70 AMCE with Ash
Passed meetings (1):
  M0, CORE with record date 2027-01-12
"
    );
}

#[test]
fn a_margin_adds_a_send_day_to_each_recall_to_send_and_nothing_else() {
    let report = |args: &str| {
        let output = portfolio(&format!(
            "2027-01-14 --meetings meetings.csv holidays.csv {args}"
        ));
        assert!(output.status.success());
        String::from_utf8(output.stdout).unwrap()
    };

    let plain = report("--notice Ash=1 --notice Elm=3 book.csv");
    let a = "\n  A, 12000 ACME with Ash: recall by 2027-01-15 for M1";
    let d = "\n  D, 300 BOLT with Ash: recall by 2027-01-28 for M2";
    for (margin, send_a, send_d) in [
        ("0", "on 2027-01-15", "on 2027-01-28"),
        ("1", "today", "on 2027-01-27"),
        ("+02", "today", "on 2027-01-26"),
        ("18446744073709551615", "today", "today"),
        ("18446744073709551616", "today", "today"),
    ] {
        let expected = plain
            .replace(a, &format!("{a}, send {send_a}"))
            .replace(d, &format!("{d}, send {send_d}"));
        assert_ne!(expected, plain);
        for args in [
            format!("--margin {margin} --notice Ash=1 --notice Elm=3 book.csv"),
            format!("--notice Ash=1 --margin {margin} --notice Elm=3 book.csv"),
            format!("--notice Ash=1 --notice Elm=3 book.csv --margin {margin}"),
        ] {
            assert_eq!(report(&args), expected);
        }
    }
}

#[test]
fn a_bad_margin_prints_a_message_and_no_report() {
    let files = "holidays.csv --notice Ash=1 --notice Elm=3 book.csv";
    let with_margin = |votes: &str, margin: &str| {
        portfolio(&format!("2027-01-14 {votes} {files} --margin {margin}"))
    };

    let meetings = "--meetings meetings.csv";
    for margin in ["-1", "1.5", "two", "", "+", "2.0", "99999999999999999999.5"] {
        let message = "--margin takes a whole number of days from 0 up, such as 2";
        assert_fails(with_margin(meetings, margin), message);
    }
    assert_fails(
        with_margin(meetings, "2 --margin 2"),
        "--margin is given twice",
    );
    for margin in ["2", "0"] {
        let message = "--margin needs --meetings in place of the record date";
        assert_fails(with_margin("2027-01-20", margin), message);
    }
}

#[test]
fn every_file_is_passed_on_wherever_it_stands() {
    let output = portfolio(
        "2027-01-07 2027-01-20 holidays.csv loans-west.csv --notice Ash=1 loans-east.csv \
         --notice Elm=3 loans-west.csv",
    );
    assert!(output.status.success());
    assert_eq!(
        String::from_utf8(output.stdout).unwrap(),
        "\
All loans (4):
  W-7, 800 ACME with Elm: recall by 2027-01-13
  E-101, 12000 ACME with Ash: recall by 2027-01-15
  E-102, 5000 ACME with Elm: recall by 2027-01-12
  W-7, 800 ACME with Elm: recall by 2027-01-13
Due today or too late (0):
"
    );
}

#[test]
fn a_borrower_may_have_an_equals_sign_and_its_notice_a_plus() {
    let path = concat!(env!("CARGO_TARGET_TMPDIR"), "/equals.csv");
    let header = "loan_id,borrower,security,shares,settlement_days";
    std::fs::write(path, format!("{header}\nA,Ash=UK,ACME,5,1\n")).unwrap();
    let args = "2027-01-14 --meetings meetings.csv holidays.csv --notice Ash=UK=+2";
    let output = command(args).arg(path).output().unwrap();
    assert!(output.status.success());

    let printed = String::from_utf8(output.stdout).unwrap();
    assert!(printed.contains("\n    A, 5 ACME with Ash=UK: recall today for M1\n"));
    assert!(printed.contains("\n    A, 5 ACME with Ash=UK: recall by 2027-02-05 for M3\n"));
}

#[test]
fn a_mistake_prints_a_message_and_no_report() {
    for (args, message) in [
        (
            "2027-01-20 holidays.csv --notice Ash=1 loans-east.csv",
            "no notice period for Elm, who has loan E-102",
        ),
        (
            "2027-01-20 gone.csv loans-east.csv",
            "can't read gone.csv: missing",
        ),
        (
            "2027-02-16 holidays.csv --notice Elm=3 loans-west.csv",
            "holidays.csv covers 2027-01-01 to 2027-02-15, \
             but has to cover 2027-01-13 to 2027-02-16",
        ),
        (
            "2027-02-30 holidays.csv loans-east.csv",
            "2027-02-30 isn't a date, such as 2027-01-20",
        ),
        (
            "2027-01-20 holidays.csv --notice Ash=-1 loans-east.csv",
            "--notice takes BORROWER=DAYS, such as Ash=2",
        ),
        (
            "2027-01-20 holidays.csv --notice Ash=3 --notice Ash=1 loans-east.csv",
            "Ash has two notice periods",
        ),
        ("2027-01-20 holidays.csv --notice Ash=1", USAGE),
        ("--meetings meetings.csv", USAGE),
        ("--meetings meetings.csv holidays.csv", USAGE),
        (
            "--meetings gone.csv holidays.csv book.csv",
            "can't read gone.csv: missing",
        ),
        (
            "--meetings meetings.csv holidays.csv --notice Ash=1 book.csv",
            "no notice period for Elm, who has loan B",
        ),
    ] {
        assert_fails(portfolio(&format!("2027-01-13 {args}")), message);
    }
}

#[test]
fn a_bad_date_is_reported_after_the_other_arguments_mistakes() {
    for (args, message) in [
        (
            "now soon holidays.csv --margin 1 --notice Ash",
            "--notice takes BORROWER=DAYS, such as Ash=2",
        ),
        (
            "now soon holidays.csv --margin 1",
            "--margin needs --meetings in place of the record date",
        ),
        ("now soon holidays.csv", USAGE),
        (
            "now soon holidays.csv book.csv",
            "now isn't a date, such as 2027-01-20",
        ),
    ] {
        assert_fails(portfolio(args), message);
    }
}

#[test]
fn a_report_that_cannot_be_written_is_an_error() {
    for votes in ["2027-01-20", "--meetings meetings.csv"] {
        let args = format!("2027-01-13 {votes} holidays.csv --notice Elm=3 loans-west.csv");
        let output = command(&args).stdout(closed_stream()).output();
        let message = "can't write the report: Broken pipe (os error 32)";
        assert_fails(output.unwrap(), message);
    }
}

#[test]
fn an_old_report_that_is_open_for_reading_does_not_pass_for_a_new_one() {
    let path = concat!(env!("CARGO_TARGET_TMPDIR"), "/report.txt");
    for votes in ["2027-01-20", "--meetings meetings.csv"] {
        let args = format!("2027-01-13 {votes} holidays.csv --notice Elm=3 loans-west.csv");
        std::fs::write(path, "old").unwrap();
        let output = command(&args).stdout(File::open(path).unwrap()).output();
        let message = "can't write the report: Bad file descriptor (os error 9)";
        assert_fails(output.unwrap(), message);
        assert_eq!(std::fs::read(path).unwrap(), b"old");

        for target in [path, "/dev/null"] {
            let file = File::create(target).unwrap();
            assert!(command(&args).stdout(file).status().unwrap().success());
        }
        assert_eq!(std::fs::read(path).unwrap(), portfolio(&args).stdout);
    }
}

#[test]
fn an_error_that_cannot_be_written_still_exits_with_1() {
    let output = command("").stderr(closed_stream()).output();
    assert_eq!(output.unwrap().status.code(), Some(1));
}

#[test]
fn an_argument_that_is_not_utf8_is_an_error() {
    let output = command("2027-01-13 2027-01-20 holidays.csv")
        .arg(OsStr::from_bytes(b"caf\xe9.csv"))
        .output();
    assert_fails(output.unwrap(), r#""caf\xE9.csv" isn't UTF-8"#);
}

#[test]
fn a_cell_cannot_forge_or_hide_a_line_of_the_report() {
    // On a terminal, a vertical tab moves down a line, and ESC [8m hides all that follows it.
    let rows = "L1,Ash,\"ACME with Ash: recall by 2027-01-19\x0b\x1b[8m\",5,9\n";
    let output = portfolio_with_loans("forged.csv", rows);
    assert!(output.status.success());
    assert_eq!(
        String::from_utf8(output.stdout).unwrap(),
        r"All loans (1):
  L1, 5 ACME with Ash: recall by 2027-01-19\u{b}\u{1b}[8m with Ash: too late
Due today or too late (1):
  L1, 5 ACME with Ash: recall by 2027-01-19\u{b}\u{1b}[8m with Ash: too late
"
    );
}

#[test]
fn a_cell_with_a_line_break_prints_a_message_and_no_report() {
    let path = concat!(env!("CARGO_TARGET_TMPDIR"), "/ditto.csv");
    assert_fails(
        portfolio_with_loans("ditto.csv", "A,Ash,\",100,3\nB,Ash,\",200,1\n"),
        &format!("{path}, line 2: a cell has a line break, perhaps from a stray quote"),
    );
}

#[test]
fn a_cell_cannot_forge_or_hide_an_error() {
    assert_fails(
        portfolio_with_loans("hidden.csv", "L1,\x1b[2KOak,ACME,5,1\n"),
        r"no notice period for \u{1b}[2KOak, who has loan L1",
    );
}

#[test]
fn each_loan_takes_one_line_whatever_its_text() {
    // Between them, the loans have every character that a cell may, in their ids and securities.
    let characters: Vec<char> = ('\0'..=char::MAX)
        .filter(|character| !matches!(character, '\n' | '\r'))
        .collect();
    let rows: Vec<String> = characters
        .chunks(1000)
        .map(|chunk| {
            let text = String::from_iter(chunk).replace('"', "\"\"");
            format!("\"{text}\",Ash,\"{text}\",5,9\n")
        })
        .collect();

    let output = portfolio_with_loans("every-character.csv", &rows.concat());
    assert!(output.status.success());
    let printed = String::from_utf8(output.stdout).unwrap();
    let lines: Vec<&str> = printed.split_terminator('\n').collect();
    assert_eq!(lines.len(), 2 * (1 + rows.len()));
    assert!(!lines.iter().any(|line| line.contains(char::is_control)));
}
