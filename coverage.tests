import system { FakeDisk }
import time { Date }
import ./book_helpers {
  LoanRow, Offset, Security, error_on, outline, report_on, write_book, write_loans, write_meetings,
}
import ./helpers {
  WinterDay, after, around_new_year, change, date, loan_header, recalled_header, sample_holidays,
  write, write_calendar,
}
import ./model { counted_deadline, is_covered }
import ./recall { plan_recalls }

fn disk_with_one_loan() -> FakeDisk {
  var disk = FakeDisk.new()
  disk.files["b.csv"] = copy "{loan_header}\nB1,Elm,ACME,300,1\n".bytes
  disk
}

with Fs, Disk, FileInfo, FileControl = disk_with_one_loan()

// The deadline of one loan that takes a day to settle, or else the error.
fn answer(holidays: [Text], today: Str, record_date: Str, notice: Size = 1) -> Text {
  write_calendar(holidays)
  notice_days = Map<Text, Size>.of_pairs([("Elm", notice)])
  report = plan_recalls(
    ["b.csv"],
    "holidays.csv",
    date(record_date),
    notice_days,
    date(today),
  ) catch e {
    return "{e}"
  }

  "{report.recalls[0].deadline}"
}

test "a calendar that has run out is refused, before any loan file is looked at" {
  match each(0..4) {
    0 => {}
    1 => Fs.files["b.csv"] = copy loan_header.bytes
    2 => Fs.files["b.csv"] = copy "no loans here".bytes
    else => _ = Fs.files.swap_remove("b.csv")
  }

  expect answer(["2026-11-26", "2026-12-25"], "2027-01-07", "2027-01-20")
    == "holidays.csv covers 2026-11-26 to 2026-12-25, but has to cover 2027-01-07 to 2027-01-20"
}

test "a calendar covers its first and last dates, and no day beyond them" {
  expect answer(sample_holidays, "2027-01-01", "2027-02-15") == "recall by 2027-02-10"
  (today, record_date) = each(("2026-12-31", "2027-02-15"), ("2027-01-01", "2027-02-16"))
  expect answer(sample_holidays, today, record_date)
    == "holidays.csv covers 2027-01-01 to 2027-02-15, but has to cover {today} to {record_date}"
}

test "a weekend on any row extends a calendar" {
  expect answer(["2027-02-27"] + sample_holidays, "2027-01-07", "2027-02-16")
    == "recall by 2027-02-11"
}

test "Memorial Day isn't given as a recall day" {
  expect answer(sample_holidays, "2027-05-20", "2027-06-01", notice: 0)
    == "holidays.csv covers 2027-01-01 to 2027-02-15, but has to cover 2027-05-20 to 2027-06-01"
  expect answer(
    sample_holidays + ["2027-05-31", "2027-07-05"],
    "2027-05-20",
    "2027-06-01",
    notice: 0,
  ) == "recall by 2027-05-28"
}

test "a calendar with no dates only serves once the record date has passed" {
  expect answer([], "2027-01-20", "2027-01-20")
    == "holidays.csv lists no dates, but has to cover 2027-01-20 to 2027-01-20"
  expect answer([], "2027-01-21", "2027-01-20") == "too late"
}

test "a calendar is refused exactly when a day lies outside its dates" (
  holiday_offsets: List<WinterDay>,
  today_offset: WinterDay,
  record_offset: WinterDay,
) {
  (today, record_date) = (around_new_year(today_offset), around_new_year(record_offset))
  holidays = holiday_offsets.map(offset => around_new_year(offset))
  write_calendar(holidays)

  notice_days = Map<Text, Size>.of_pairs([("Elm", 1)])
  if today.through(record_date).all(day => is_covered(day, holidays)) {
    report = plan_recalls(["b.csv"], "holidays.csv", record_date, notice_days, today)
    expect report.recalls[0].deadline == counted_deadline(today, record_date, holidays, 1, 1)
    return
  }

  _ = plan_recalls([], "holidays.csv", record_date, notice_days, today) catch DatesNotCovered(e) {
    sorted = holidays.sorted()
    listed = sorted.first().map(first => DateRange { first, last: sorted[sorted.size - 1] })
    expect e == DatesNotCovered { file: "holidays.csv", listed, today, record_date }
    return
  }

  panic("the calendar was accepted")
}

test "the calendar has to cover a sent recall only if its loan has a meeting" {
  write_book(["M,ACME,2027-01-04"], ["A,Ash,ACME,100,1,2026-12-30"], recalled_header)
  refusal = "holidays.csv covers 2027-01-01 to 2027-02-15, but has to cover"
  expect error_on("2027-01-04") == "{refusal} 2026-12-30 to 2027-01-04"

  write_calendar(sample_holidays + ["2026-12-26"])
  expect outline(report_on("2027-01-04")) == ["M: A on its way; 100 0 0 0"]

  write_calendar(sample_holidays)
  change("meetings.csv", "ACME", "BOLT")
  expect report_on("2027-01-04").no_meeting.map(entry => entry.loan.id) == ["A"]

  change("meetings.csv", "2027-01-04", "2027-02-16")
  expect error_on("2027-01-04") == "{refusal} 2027-01-04 to 2027-02-16"
}

test "with no coming meeting, nothing needs covering" {
  passed: List<Text> = ["M,ACME,2027-01-03"]
  write_book(passed[..each(0, 1)], ["A,Ash,ACME,100,1,2026-12-30"], recalled_header)
  write("holidays.csv", ["date"])
  report = report_on("2027-01-04")
  expect report.meetings.is_empty() and report.no_meeting.map(entry => entry.loan.id) == ["A"]
}

test "the book is refused exactly when a day that some answer rests on isn't covered" (
  loan_rows: List<LoanRow>,
  meeting_rows: List<(Security, Offset)>,
  holiday_offsets: List<Offset>,
) {
  today = date("2027-01-04")
  loans = write_loans("loans.csv", loan_rows, today)
  meetings = write_meetings(meeting_rows, today)
  holidays = holiday_offsets.map(offset => after(today, offset))
  write_calendar(holidays)

  var needed = Set<Date>()
  for meeting in meetings.filter(meeting => meeting.record_date >= today) {
    needed.extend(today.through(meeting.record_date))
    for entry in loans.filter(entry => entry.loan.security == meeting.security) {
      needed.extend((entry.recalled_on else today).through(today))
    }
  }

  days = needed.keys()
  if days.all(day => is_covered(day, holidays)) {
    expect error_on("{today}") == "accepted"
  } else {
    sorted = days.sorted()
    expect error_on("{today}").ends_with("has to cover {sorted[0]} to {sorted[days.size - 1]}")
  }
}
