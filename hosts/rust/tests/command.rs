//! Runs the portfolio program on the sample files.

use std::process::{Command, Output};

fn portfolio(args: &str) -> Output {
    Command::new(env!("CARGO_BIN_EXE_portfolio"))
        .current_dir(concat!(env!("CARGO_MANIFEST_DIR"), "/../../sample"))
        .args(args.split_whitespace())
        .output()
        .unwrap()
}

#[test]
fn prints_every_loan_and_then_the_urgent_ones() {
    let output = portfolio(
        "2027-01-13 2027-01-20 holidays.csv --notice Ash=1 --notice Elm=3 \
         loans-east.csv loans-west.csv",
    );
    assert!(output.status.success());
    assert_eq!(
        String::from_utf8(output.stdout).unwrap(),
        "\
All loans (3):
  E-101, 12000 ACME with Ash: recall by 2027-01-15
  E-102, 5000 ACME with Elm: too late
  W-7, 800 ACME with Elm: recall today
Due today or too late (2):
  E-102, 5000 ACME with Elm: too late
  W-7, 800 ACME with Elm: recall today
"
    );
}

#[test]
fn every_file_is_passed_on_wherever_it_stands() {
    let output = portfolio(
        "2027-01-07 2027-01-20 holidays.csv loans-west.csv --notice Ash=1 loans-east.csv \
         --notice Elm=3 loans-west.csv",
    );
    assert!(output.status.success());
    assert_eq!(
        String::from_utf8(output.stdout).unwrap(),
        "\
All loans (4):
  W-7, 800 ACME with Elm: recall by 2027-01-13
  E-101, 12000 ACME with Ash: recall by 2027-01-15
  E-102, 5000 ACME with Elm: recall by 2027-01-12
  W-7, 800 ACME with Elm: recall by 2027-01-13
Due today or too late (0):
"
    );
}

#[test]
fn a_mistake_prints_a_message_and_no_report() {
    for (args, message) in [
        (
            "2027-01-20 holidays.csv --notice Ash=1 loans-east.csv",
            "no notice period for Elm, who has loan E-102",
        ),
        (
            "2027-01-20 gone.csv loans-east.csv",
            "can't read gone.csv: missing",
        ),
        (
            "2027-02-30 holidays.csv loans-east.csv",
            "2027-02-30 isn't a date, such as 2027-01-20",
        ),
        (
            "2027-01-20 holidays.csv --notice Ash=-1 loans-east.csv",
            "--notice takes BORROWER=DAYS, such as Ash=2",
        ),
        (
            "2027-01-20 holidays.csv --notice Ash=3 --notice Ash=1 loans-east.csv",
            "Ash has two notice periods",
        ),
        (
            "2027-01-20 holidays.csv --notice Ash=1",
            "usage: portfolio TODAY RECORD_DATE HOLIDAY_FILE \
             [--notice BORROWER=DAYS]... LOAN_FILE...",
        ),
    ] {
        let output = portfolio(&format!("2027-01-13 {args}"));
        assert_eq!(output.status.code(), Some(1));
        assert!(output.stdout.is_empty());
        let printed = String::from_utf8(output.stderr).unwrap();
        assert_eq!(printed, format!("portfolio: {message}\n"));
    }
}
