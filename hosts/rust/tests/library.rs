//! Calls the library as a Rust program does, on real files.

use std::collections::BTreeMap;
use std::fmt::Write;

use stet_recall::stet::{self, ErrorKind};
use stet_recall::{plan_book, Answer, SendDay};
use stet_recall::{plan_recalls, DateRange, Deadline, PlanRecallsFailure, Report, TimeDate};

type Outcome = Result<Report, stet::Error<PlanRecallsFailure>>;

const HEADER: &str = "loan_id,borrower,security,shares,settlement_days\n";
const SAMPLE: &str = concat!(env!("CARGO_MANIFEST_DIR"), "/../../sample");

fn date(year: i64, month: i64, day: i64) -> TimeDate {
    TimeDate { year, month, day }
}

fn january(day: i64) -> TimeDate {
    date(2027, 1, day)
}

fn write_file(name: &str, contents: &str) -> String {
    let path = format!("{}/{name}", env!("CARGO_TARGET_TMPDIR"));
    std::fs::write(&path, contents).unwrap();
    path
}

async fn plan(loan_file: String, notice: usize, today: TimeDate, record_date: TimeDate) -> Outcome {
    let notice_days = BTreeMap::from([("Elm".to_string(), notice)]);
    let holidays = format!("{SAMPLE}/holidays.csv");
    plan_recalls(&[loan_file], &holidays, &record_date, &notice_days, &today).await
}

fn plan_in_january(loan_file: String, notice: usize) -> Outcome {
    stet::block_on(plan(loan_file, notice, january(13), january(20)))
}

#[test]
fn calls_on_several_threads_each_get_their_own_answer() {
    let expected = [
        Deadline::DueOn(january(19)),
        Deadline::DueOn(january(15)),
        Deadline::DueOn(january(14)),
        Deadline::DueToday,
        Deadline::TooLate,
    ];
    std::thread::scope(|scope| {
        for (notice, deadline) in expected.iter().enumerate() {
            // The future is made here and awaited there, so it has to be Send.
            let loans = format!("{SAMPLE}/loans-west.csv");
            let call = plan(loans, notice, january(13), january(20));
            scope.spawn(move || {
                assert_eq!(stet::block_on(call).unwrap().recalls[0].deadline, *deadline);
            });
        }
    });
}

#[test]
fn each_failure_has_its_own_case() {
    let failure = |loan_file| match plan_in_january(loan_file, 1) {
        Err(stet::Error::Failed(failure)) => failure,
        other => panic!("expected a failure, and got {other:?}"),
    };

    assert!(matches!(
        failure(SAMPLE.to_string()),
        PlanRecallsFailure::Unreadable(e) if e.file == SAMPLE && e.reason == "is_folder"
    ));
    assert!(matches!(
        failure(write_file("short.csv", &format!("{HEADER}L1,Elm,ACME\n"))),
        PlanRecallsFailure::Malformed(e) if e.file.ends_with("short.csv") && e.line == 2
    ));
    assert!(matches!(
        failure(format!("{SAMPLE}/loans-east.csv")),
        PlanRecallsFailure::NoNoticePeriod(e) if e.borrower == "Ash" && e.loan_id == "E-101"
    ));
}

#[test]
fn a_calendar_that_has_run_out_has_its_own_case() {
    let loans = format!("{SAMPLE}/loans-west.csv");
    let error = match stet::block_on(plan(loans, 0, date(2027, 5, 20), date(2027, 6, 1))) {
        Err(stet::Error::Failed(PlanRecallsFailure::DatesNotCovered(error))) => error,
        other => panic!("expected DatesNotCovered, and got {other:?}"),
    };

    let (first, last) = (january(1), date(2027, 2, 15));
    assert_eq!(error.file, format!("{SAMPLE}/holidays.csv"));
    assert_eq!(error.listed, Some(DateRange { first, last }));
    assert_eq!(error.today, date(2027, 5, 20));
    assert_eq!(error.record_date, date(2027, 6, 1));
}

#[test]
fn an_impossible_argument_is_rejected() {
    for (notice, record_date) in [(1, date(2027, 2, 30)), (usize::MAX, january(20))] {
        let loans = format!("{SAMPLE}/loans-west.csv");
        assert!(matches!(
            stet::block_on(plan(loans, notice, january(13), record_date)),
            Err(stet::Error::Call(e)) if e.kind == ErrorKind::InvalidArgument
        ));
    }
}

#[test]
fn a_million_loans_over_the_whole_range_of_dates() {
    let mut text = HEADER.to_string();
    for i in 0..1_000_000 {
        writeln!(text, "L{i},Elm,ACME,100,{}", i * 5).unwrap();
    }
    let loans = [write_file("million.csv", &text)];
    let dates = "date\n0000-01-01\n2027-01-01\n2027-01-18\n2027-02-15\n9999-12-31\n";
    let holidays = write_file("all-years.csv", dates);

    let notice_days = BTreeMap::from([("Elm".to_string(), 0)]);
    let (record_date, today) = (date(9999, 12, 31), date(0, 1, 1));
    let call = plan_recalls(&loans, &holidays, &record_date, &notice_days, &today);
    let outcome = stet::block_on(call);
    for file in loans.iter().chain([&holidays]) {
        std::fs::remove_file(file).unwrap();
    }

    // Those years have 521,775 weeks, and each loan takes a week more than the one before it. The
    // four holidays on weekdays aren't enough to make another loan late.
    let report = outcome.unwrap();
    assert_eq!(report.recalls.len(), 1_000_000);
    assert_eq!(
        report.recalls[1].deadline,
        Deadline::DueOn(date(9999, 12, 23))
    );
    assert_eq!(report.urgent.len(), 1_000_000 - 521_775);
    assert_eq!(report.urgent[0].loan.id, "L521775");
}

#[test]
fn a_path_that_names_no_file_is_unreadable() {
    for path in ["", "-", "loans\0.csv"] {
        assert!(matches!(
            plan_in_january(path.to_string(), 1),
            Err(stet::Error::Failed(PlanRecallsFailure::Unreadable(e))) if e.file == path
        ));
    }
}

#[test]
fn a_thousand_files_and_a_calendar_of_a_million_rows() {
    // The two dates that matter come last.
    let rows = "2027-01-01\n".repeat(999_998);
    let dates = format!("date\n{rows}2027-02-15\n2027-01-18");
    let holidays = write_file("long-calendar.csv", &dates);
    let loan_files: Vec<String> = (0..1000)
        .map(|i| {
            let text = format!("{HEADER}L{i},Elm,S{i},{i},1\n");
            write_file(&format!("desk-{i}.csv"), &text)
        })
        .collect();

    let notice_days = BTreeMap::from([("Elm".to_string(), 3)]);
    let (record_date, today) = (january(20), january(13));
    let call = plan_recalls(&loan_files, &holidays, &record_date, &notice_days, &today);
    let outcome = stet::block_on(call);
    for file in loan_files.iter().chain([&holidays]) {
        std::fs::remove_file(file).unwrap();
    }

    let report = outcome.unwrap();
    assert_eq!(report.recalls.len(), 1000);
    for (i, recall) in report.recalls.iter().enumerate() {
        assert_eq!(recall.loan.id, format!("L{i}"));
        assert_eq!(recall.loan.security, format!("S{i}"));
        assert_eq!(recall.loan.shares, i);
        assert_eq!(recall.deadline, Deadline::DueToday);
    }
    assert_eq!(report.urgent, report.recalls);
}

#[test]
fn a_caller_reads_each_send_day_from_its_entry() {
    let loans = [format!("{SAMPLE}/book.csv")];
    let holidays = format!("{SAMPLE}/holidays.csv");
    let meetings = format!("{SAMPLE}/meetings.csv");
    let notice_days = BTreeMap::from([("Ash".to_string(), 1), ("Elm".to_string(), 3)]);
    let today = january(14);
    let send_days = |margin| -> Vec<_> {
        let call = plan_book(&loans, &holidays, &meetings, &notice_days, &today, margin);
        let recalls = stet::block_on(call).unwrap().to_send;
        recalls.into_iter().map(|entry| entry.send_day).collect()
    };

    assert_eq!(send_days(None), [None, None]);
    assert_eq!(
        send_days(Some(1)),
        [Some(SendDay::Today), Some(SendDay::On(january(27)))]
    );
    assert_eq!(
        send_days(Some(u64::MAX)),
        [Some(SendDay::Today), Some(SendDay::Today)]
    );
}

#[test]
fn a_million_loans_and_5000_meetings_over_the_whole_range_of_dates() {
    // The meetings are on the last days of the years from 9999 back to 5000. Each has 200 loans of
    // the most shares that a loan can have, of which 50 were recalled in the year 0, and 50 a day
    // ago.
    let mut text = "meeting_id,security,record_date\n".to_string();
    for i in 0..5000 {
        writeln!(text, "M{i},S{i},{}-12-31", 9999 - i).unwrap();
    }
    let meetings = write_file("book-meetings.csv", &text);

    let shares = 1_i128 << 56;
    let mut text = HEADER.replace('\n', ",recalled_on\n");
    for i in 0..1_000_000 {
        let sent = ["0000-01-01", "2027-01-12", "", ""][i / 250_000];
        writeln!(text, "L{i},Elm,S{},{shares},1,{sent}", i % 5000).unwrap();
    }
    let loans = [write_file("book-loans.csv", &text)];
    let holidays = write_file("book-holidays.csv", "date\n0000-01-01\n9999-12-31\n");

    let notice_days = BTreeMap::from([("Elm".to_string(), 1)]);
    // The margin is 100,000 weeks.
    let (today, margin) = (january(13), Some(500_000));
    let call = plan_book(&loans, &holidays, &meetings, &notice_days, &today, margin);
    let outcome = stet::block_on(call);
    for file in [&loans[0], &holidays, &meetings] {
        std::fs::remove_file(file).unwrap();
    }

    let report = outcome.unwrap();
    assert_eq!(report.meetings.len(), 5000);
    for (i, plan) in report.meetings.iter().enumerate() {
        assert_eq!(plan.meeting.id, format!("M{}", 4999 - i));
        assert_eq!(plan.loans.len(), 200);
        let totals = (plan.on_their_way, plan.still_to_recall, plan.too_late);
        assert_eq!(totals, (50 * shares, 100 * shares, 0));
        assert_eq!(plan.overdue, 50 * shares);
    }
    assert_eq!(report.urgent.len(), 250_000);
    for entry in &report.urgent {
        assert_eq!(entry.answer, Answer::Overdue);
    }
    assert!(report.no_meeting.is_empty());

    // The last record date is a Friday, and a holiday.
    assert_eq!(report.to_send.len(), 500_000);
    assert_eq!(report.to_send[0].loan.loan.id, "L504999");
    let last = report.to_send.last().unwrap();
    assert_eq!(last.loan.loan.id, "L995000");
    assert_eq!(last.answer, Answer::DueOn(date(9999, 12, 28)));
    assert_eq!(last.send_day, Some(SendDay::On(date(8083, 6, 15))));
}
