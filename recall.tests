import system { FakeDisk }
import ./book_helpers { write_sample_book, write_six_loans }
import ./helpers {
  WinterDay, around_new_year, date, loan_header, notice_periods, outer_saturdays, sample_holidays,
  write, write_calendar,
}
import ./model { counted_deadline }
import ./schedule { Recall }

fn fund_disk() -> FakeDisk {
  var disk = FakeDisk.new()
  disk.files["holidays.csv"] = "date\n{sample_holidays.join("\n")}\n".into_bytes()
  disk.files["a.csv"] = copy "{loan_header}\nA1,Ash,ACME,100,1\nA2,Elm,ACME,200,2\n".bytes
  disk.files["b.csv"] = copy "{loan_header}\nB1,Elm,ACME,300,1\n".bytes
  disk
}

with Fs, Disk, FileInfo, FileControl = fund_disk()

fn plan(
  loan_files: [Text],
  holiday_file: Str = "holidays.csv",
  today: Str = "2027-01-13",
) -> Report {
  plan_recalls(loan_files, holiday_file, date("2027-01-20"), notice_periods(), date(today))
}

fn lines(recalls: [Recall]) -> List<Text> {
  recalls.map(recall => "{recall.loan.id}: {recall.deadline}")
}

const all_loans: List<Text> = ["A1: recall by 2027-01-15", "A2: too late", "B1: recall today"]

test "the loans of every file are reported in order" {
  report = plan(["a.csv", "b.csv"])
  expect lines(report.recalls) == all_loans
  expect lines(report.urgent) == ["A2: too late", "B1: recall today"]
}

test "no files give an empty report" { expect plan([]) == Report { recalls: [], urgent: [] } }

test "rows with the same id are each reported" {
  Fs.files["c.csv"] = copy "{loan_header}\nB1,Ash,ACME,5,1\n".bytes
  expect lines(plan(["b.csv", "c.csv"]).recalls) == ["B1: recall today", "B1: recall by 2027-01-15"]
}

test "a loan is reported whatever its shares and security" {
  Fs.files["c.csv"] = copy "{loan_header}\nC1,Ash,ACME,0,1\nC2,Elm,ZINC,5,1\nC3,Elm,,0,2\n".bytes
  report = plan(["c.csv"])
  expect lines(report.recalls) == ["C1: recall by 2027-01-15", "C2: recall today", "C3: too late"]
  expect lines(report.urgent) == ["C2: recall today", "C3: too late"]
}

test "a file that's given twice is reported twice" {
  expect lines(plan(["b.csv", "a.csv", "b.csv"]).recalls) == ["B1: recall today"] + all_loans
}

test "the call for one record date ignores recalled_on" {
  write_six_loans(["", "2027-01-13", each("2027-01-13", "soon"), "", "", ""])
  (record_date, today) = (date("2027-01-20"), date("2027-01-14"))
  report = plan_recalls(["loans.csv"], "holidays.csv", record_date, notice_periods(), today)
  expect "{report.recalls[2]}" == "C, 800 ACME with Elm: too late"
}

test "the call for one record date gives that date to every security, and to recalled loans" {
  write_sample_book()
  (record_date, today) = (date("2027-02-01"), date("2027-01-14"))
  report = plan_recalls(["loans.csv"], "holidays.csv", record_date, notice_periods(), today)
  expect lines(report.recalls) == [
    "A: recall by 2027-01-28",
    "B: recall by 2027-01-25",
    "C: recall by 2027-01-26",
    "D: recall by 2027-01-28",
    "E: recall by 2027-01-28",
    "F: recall by 2027-01-28",
  ]

  expect report.urgent.is_empty()
}

test "each of a hundred files is read, even after one with no loans" {
  files = List.filled_by(100, n => "{n}.csv")
  for n, file in files {
    row = if n % 2 == 0 { "" } else { "L{n},Elm,ACME,5,1\n" }
    Fs.files[file] = copy "{loan_header}\n{row}".bytes
  }

  expect lines(plan(files).urgent) == List.filled_by(50, n => "L{2 * n + 1}: recall today")
  expect plan(files + ["gone.csv"]) fails Unreadable { file: "gone.csv", .. }
}

test "one bad file fails the whole call" {
  expect plan(["a.csv", "gone.csv"]) fails Unreadable { file: "gone.csv", .. }
  expect plan(["a.csv"], "gone.csv") fails Unreadable { file: "gone.csv", .. }
  expect plan(["a.csv", "holidays.csv"]) fails Malformed { file: "holidays.csv", line: 1, .. }
  expect plan(["a.csv"], "b.csv") fails Malformed { file: "b.csv", line: 1, .. }
}

test "one unknown borrower fails the whole call" {
  Fs.files["c.csv"] = copy "{loan_header}\nC1,Oak,ACME,5,1\n".bytes
  expect plan(["a.csv", "c.csv"]) fails NoNoticePeriod { borrower: "Oak", loan_id: "C1" }
}

test "the first problem is the calendar's, then a loan file's, then a notice period" {
  Fs.files["oak.csv"] = copy "{loan_header}\nC1,Oak,ACME,5,1\nC2,Yew,ACME,5,1\n".bytes
  files: List<Text> = ["oak.csv", "first.csv", "second.csv"]
  expect plan(files, "gone.csv") fails Unreadable { file: "gone.csv", .. }
  expect plan(files) fails Unreadable { file: "first.csv", .. }
  expect plan(files[..1]) fails NoNoticePeriod { borrower: "Oak", loan_id: "C1" }
}

test "an error is one line that's safe to print, whatever text it quotes" (text: Text) {
  day = date("2027-01-13")
  message = each(
    "{Unreadable { file: text, reason: "missing" }}",
    "{Malformed { file: text, line: 1, reason: "a quote isn't closed" }}",
    "{Malformed { file: "loans.csv", line: 2, reason: text }}",
    "{DatesNotCovered { file: text, listed: none, today: day, record_date: day }}",
    "{NoNoticePeriod { borrower: text, loan_id: "L1" }}",
    "{NoNoticePeriod { borrower: "Oak", loan_id: text }}",
  )

  expect not message.chars.any(char => char.is_unsafe_to_print())
}

test "a failing disk gives the whole report or an error" {
  simulate(() => {
    report = plan(["a.csv", "b.csv"]) catch Unreadable(_) { return }
    expect lines(report.recalls) == all_loans
  })
}

test "a holiday on a weekend isn't moved to the day on which it's observed" {
  write("loans.csv", [loan_header, "A,Ash,ACME,5,1"])
  holidays: List<Text> = ["2027-01-01", "2027-07-04", "2027-12-25"]
  is_observed_day_listed = each(false, true)
  write_calendar(if is_observed_day_listed { holidays + ["2027-07-05"] } else { holidays })

  (record_date, today) = (date("2027-07-07"), date("2027-06-28"))
  report = plan_recalls(["loans.csv"], "holidays.csv", record_date, notice_periods(), today)
  expect report.recalls[0].deadline
    == :due_on(date(if is_observed_day_listed { "2027-07-02" } else { "2027-07-05" }))
}

test "every holiday of a long calendar counts" {
  // The market is closed for ten years, apart from two days. Any other that's lost is a business
  // day.
  open_days = [date("2027-01-13"), date("2027-01-14")]
  record_date = date("2036-12-31")
  var closed = date("2027-01-01").through(record_date).filter(day => not open_days.has(day))
  if each(false, true) { closed.reverse() }
  write_calendar(closed)

  Fs.files["c.csv"] =
    copy "{loan_header}\nC0,Ash,ACME,5,0\nC1,Ash,ACME,5,1\nC2,Ash,ACME,5,2\n".bytes
  notice_days = Map<Text, Size>.of_pairs([("Ash", 0)])
  report = plan_recalls(["c.csv"], "holidays.csv", record_date, notice_days, open_days[0])
  expect lines(report.recalls) == ["C0: recall by 2027-01-14", "C1: recall today", "C2: too late"]
}

test "a calendar's bad row comes before the days that it doesn't cover" {
  Fs.files["holidays.csv"] = copy "date\n2026-12-25\nsoon\n".bytes
  expect plan(["a.csv"]) fails Malformed { file: "holidays.csv", line: 3, .. }
}

fn plan_with_notes(note: Str, line_end: Str) -> Report {
  rows: List<Text> = [
    "loan_id,borrower,security,shares,note,settlement_days",
    "A,Ash,ACME,100,{note},3",
    "B,Ash,ACME,200,{note},1",
  ]

  Fs.files["c.csv"] = copy (rows.join(line_end) + line_end).bytes
  notice_days = Map<Text, Size>.of_pairs([("Ash", 1)])
  plan_recalls(["c.csv"], "holidays.csv", date("2027-01-20"), notice_days, date("2027-01-14"))
}

test "ditto marks don't make a loan vanish" {
  expect plan_with_notes(`"`, each("\n", "\r\n")) fails Malformed { file: "c.csv", line: 2, .. }
}

test "a note may have commas and doubled quotes" {
  report = plan_with_notes(`"see ""x"", y"`, "\r\n")
  expect lines(report.recalls) == ["A: too late", "B: recall by 2027-01-15"]
  expect lines(report.urgent) == ["A: too late"]
}

test "ditto marks don't make a holiday vanish" {
  Fs.files["holidays.csv"] = copy "date,name\n2027-01-01,\"\n2027-01-18,\"\n2027-02-15,x\n".bytes
  expect plan(["b.csv"], today: "2027-01-07") fails Malformed { file: "holidays.csv", line: 2, .. }
}

test "a note of several lines is refused at its row's first line" {
  Fs.files["c.csv"] =
    copy "{loan_header},note\nA,Ash,ACME,5,1,\n\nB,Ash,ACME,5,1,\"a\nb\nc\"\n".bytes
  expect plan(["c.csv"], today: "2027-01-07") fails Malformed { file: "c.csv", line: 4, .. }
}

type Period = Int where 0 <= it <= 5
type Borrower = ash | elm
type Security = acme | zinc
data Row { id: u8, borrower: Borrower, security: Security, shares: Size, settlement: Period }

test "the report agrees with counting forward for each row of each file" (
  files: List<List<Row>>,
  holiday_offsets: List<WinterDay>,
  today_offset: WinterDay,
  record_offset: WinterDay,
  notices: [Period; 2],
) {
  (today, record_date) = (around_new_year(today_offset), around_new_year(record_offset))
  holidays = holiday_offsets.map(offset => around_new_year(offset))

  // The model isn't told of the Saturdays, since they change no deadline.
  write_calendar(holidays + outer_saturdays())

  var names = List<Text>(), expected = Report { recalls: [], urgent: [] }
  for n, rows in files {
    var text = "{loan_header}\n"
    for row in rows {
      loan = Loan {
        id: "L{row.id}",
        borrower: row.borrower.name,
        security: row.security.name,
        shares: row.shares,
        settlement_days: row.settlement,
      }

      text.add("{loan.id},{loan.borrower},{loan.security},{loan.shares},{loan.settlement_days}\n")
      notice = notices[Int(row.borrower)]
      deadline = counted_deadline(today, record_date, holidays, notice, row.settlement)
      expected.recalls.push(Recall { loan, deadline })
      if deadline is :too_late | :due_today { expected.urgent.push(Recall { loan, deadline }) }
    }

    names.push("{n}.csv")
    Fs.files["{n}.csv"] = text.into_bytes()
  }

  notice_days = Map<Text, Size>.of_pairs([("ash", notices[0]), ("elm", notices[1])])
  expect plan_recalls(names, "holidays.csv", record_date, notice_days, today) == expected
}

expect parse_date("2028-02-29") == Date.of(2028, 2, 29)
expect parse_date("2027-02-29") is none
