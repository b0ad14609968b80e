import system { FakeDisk }
import ./book_helpers {
  DaysAgo, LoanRow, Offset, Security, answers_on, error_on, lines_to_send, listed, outline,
  report_on, sample_meetings, write_book, write_loans, write_meetings, write_sample_book,
  write_six_loans,
}
import ./helpers {
  after, change, date, loan_header, notice_periods, outer_saturdays, recalled_header,
  sample_holidays, write, write_calendar,
}
import ./input { Malformed, Unreadable }
import ./model { counted_book }

with Fs, Disk, FileInfo, FileControl = FakeDisk.new()

test "each loan is answered at each of its security's coming meetings" {
  write_six_loans()
  report = report_on("2027-01-13")
  expect outline(report) == [
    "M1: A recall by 2027-01-15, B too late, C recall today; 0 12800 5000 0",
    "M4: ; 0 0 0 0",
    "M2: D recall by 2027-01-28; 0 300 0 0",
    "M3: A recall by 2027-02-08, B recall by 2027-02-03, C recall by 2027-02-04; 0 17800 0 0",
  ]

  expect listed(report.urgent) == "B too late for M1, C recall today for M1"
  expect listed(report.to_send)
    == "C recall today for M1, A recall by 2027-01-15 for M1, "
      + "D recall by 2027-01-28 for M2, B recall by 2027-02-03 for M3"
  expect report.no_meeting.map(entry => entry.loan.id) == ["E", "F"]
  expect report.passed.map(meeting => meeting.id) == ["M0"]
}

test "a loan that was recalled in time isn't too late the next day" {
  write_sample_book()
  report = report_on("2027-01-14")
  expect outline(report) == [
    "M1: A recall by 2027-01-15, B too late, C on its way; 800 12000 5000 0",
    "M4: ; 0 0 0 0",
    "M2: D recall by 2027-01-28; 0 300 0 0",
    "M3: A recall by 2027-02-08, B on its way, C on its way; 5800 12000 0 0",
  ]

  expect listed(report.urgent) == "B too late for M1"
  expect listed(report.to_send) == "A recall by 2027-01-15 for M1, D recall by 2027-01-28 for M2"
}

test "a recall counts from the first business day on or after it was sent" {
  loans: List<Text> = [
    "A,Ash,ACME,100,1,2027-01-15",
    "B,Ash,ACME,200,1,2027-01-16",
    "C,Ash,ACME,400,0,2027-01-18",
    "D,Ash,ACME,800,0,2027-01-20",
  ]

  write_book(["M,ACME,2027-01-20"], loans, recalled_header)
  report = report_on("2027-01-20")
  expect outline(report) == ["M: A on its way, B too late, C on its way, D too late; 500 0 1000 0"]
  expect listed(report.urgent) == "B too late for M, D too late for M"
  expect report.to_send.is_empty()
}

fn write_recall(sent: Str) {
  write_book(sample_meetings, ["A,Ash,ACME,5,1,{sent}"], recalled_header)
}

test "a loan that should be back already is overdue, and urgent at each of its meetings" {
  write_recall("2027-01-04")
  report = report_on("2027-01-20")
  totals = "0 on their way, 0 still to recall, 0 too late"
  expect report.meetings.map(plan => "{plan}") == [
    "M1, ACME with record date 2027-01-20: {totals}, 5 overdue",
    "M4, DUNE with record date 2027-01-20: {totals}",
    "M2, BOLT with record date 2027-02-01: {totals}",
    "M3, ACME with record date 2027-02-10: {totals}, 5 overdue",
  ]

  expect report.urgent.map(entry => "{entry}") == [
    "A, 5 ACME with Ash, recalled on 2027-01-04: overdue for M1",
    "A, 5 ACME with Ash, recalled on 2027-01-04: overdue for M3",
  ]

  expect report.meetings.flat_map(plan => plan.loans) == report.urgent
  expect report.to_send.is_empty()
}

test "a loan is on its way on the day that it's due back, and overdue the day after" {
  (sent, due_back, day_after) = each(
    ("2027-01-13", "2027-01-15", "2027-01-16"),
    ("2027-01-14", "2027-01-19", "2027-01-20"),
    ("2027-01-09", "2027-01-13", "2027-01-14"),
  )

  write_recall(sent)
  expect answers_on(due_back) == "A on its way for M1, A on its way for M3"
  expect answers_on(day_after) == "A overdue for M1, A overdue for M3"
}

test "a recall that's too late for one meeting is overdue for the next once it's due back" {
  write_recall("2027-01-19")
  expect answers_on("2027-01-20") == "A too late for M1, A on its way for M3"
  expect answers_on("2027-01-21") == "A on its way for M3"
  expect answers_on("2027-01-22") == "A overdue for M3"
}

test "an overdue loan has its own total, its usual place among the urgent, and nothing to send" {
  write_sample_book()
  Fs.files["loans.csv"].extend("\nG,Ash,ACME,40,1,2027-01-04\nH,Ash,CORE,9,1,2027-01-04")
  report = report_on("2027-01-14", margin: 1)
  expect "{report.meetings[0]}".ends_with(
    ": 800 on their way, 12000 still to recall, 5000 too late, 40 overdue"
  )
  expect "{report.meetings[3]}".ends_with(
    ": 5800 on their way, 12000 still to recall, 0 too late, 40 overdue"
  )
  expect listed(report.urgent) == "B too late for M1, G overdue for M1, G overdue for M3"
  expect lines_to_send("2027-01-14", 1) == [
    "A, 12000 ACME with Ash: recall by 2027-01-15 for M1, send today",
    "D, 300 BOLT with Ash: recall by 2027-01-28 for M2, send on 2027-01-27",
  ]

  expect report.no_meeting.map(entry => entry.loan.id) == ["E", "F", "H"]
}

test "an overdue loan with no shares is urgent, though its meetings print no overdue total" {
  write_book(sample_meetings, ["A,Ash,ACME,0,1,2027-01-04"], recalled_header)
  report = report_on("2027-01-14")
  expect listed(report.urgent) == "A overdue for M1, A overdue for M3"
  totals = "0 on their way, 0 still to recall, 0 too late"
  expect "{report.meetings[0]}" == "M1, ACME with record date 2027-01-20: {totals}"
  expect "{report.meetings[3]}" == "M3, ACME with record date 2027-02-10: {totals}"
}

test "a meeting on a Saturday is still coming that day, and has nothing to send" {
  loans: List<Text> = ["A,Ash,ACME,1,1,", "B,Ash,ACME,2,1,2027-01-13", "C,Ash,ACME,4,1,2027-01-14"]
  write_book(["M,ACME,2027-01-16"], loans, recalled_header)
  report = report_on("2027-01-16", margin: 1)
  expect outline(report) == ["M: A too late, B overdue, C too late; 0 0 5 2"]
  expect listed(report.urgent) == "A too late for M, B overdue for M, C too late for M"
  expect report.to_send.is_empty()
}

test "a holiday closes its day for every loan, whatever market its row names" {
  write_book(sample_meetings, ["A,Ash,ACME,5,1"])
  rows = ["date,market"] + sample_holidays.map(day => "{day},NY")
  write("holidays.csv", rows)
  expect answers_on("2027-01-15") == "A recall today for M1, A recall by 2027-02-08 for M3"

  write("holidays.csv", rows + ["2027-01-19,Tokyo"])
  expect answers_on("2027-01-15") == "A too late for M1, A recall by 2027-02-08 for M3"
  expect listed(report_on("2027-01-15").to_send) == "A recall by 2027-02-08 for M3"
}

test "a file that's given twice counts twice" {
  write_book(sample_meetings, ["A,Ash,ACME,5,1"])
  report = report_on("2027-01-14", ["loans.csv", "loans.csv"], margin: 1)
  expect outline(report) == [
    "M1: A recall by 2027-01-15, A recall by 2027-01-15; 0 10 0 0",
    "M4: ; 0 0 0 0",
    "M2: ; 0 0 0 0",
    "M3: A recall by 2027-02-08, A recall by 2027-02-08; 0 10 0 0",
  ]

  line = "A, 5 ACME with Ash: recall by 2027-01-15 for M1, send today"
  expect report.to_send.map(entry => "{entry}") == [line, line]
}

test "a repeated row is two loans, at each of two meetings that give the same day" {
  write_book(["X,ACME,2027-01-18", "Y,ACME,2027-01-15"], ["A,Ash,ACME,100,1", "A,Ash,ACME,100,1"])
  report = report_on("2027-01-13")
  expect outline(report) == [
    "Y: A recall today, A recall today; 0 200 0 0",
    "X: A recall today, A recall today; 0 200 0 0",
  ]
  expect report.urgent.map(each => each.meeting_id) == ["Y", "Y", "X", "X"]
  expect listed(report.to_send) == "A recall today for Y, A recall today for Y"
}

test "recalls on one day are in the files' order, whatever their meetings' order" {
  meetings: List<Text> = ["Z,BOLT,2027-01-21", "X,ACME,2027-01-20", "Y,BOLT,2027-01-21"]
  write_book(meetings, ["B,Ash,BOLT,1,2", "A,Ash,ACME,1,1"])
  write("more.csv", [loan_header, "C,Ash,BOLT,1,2"])
  expect listed(report_on("2027-01-13", ["loans.csv", "more.csv"]).to_send)
    == "B recall by 2027-01-15 for Z, A recall by 2027-01-15 for X, C recall by 2027-01-15 for Z"
}

test "totals are exact beyond 32 and 64 bits" {
  (count, shares, total) =
    each((2, "4000000000", "8000000000"), (300, "72057594037927936", "21617278211378380800"))
  write_book(["M,ACME,2027-01-20"], List.filled_by(count, n => "L{n},Ash,ACME,{shares},1"))
  expect "{report_on("2027-01-13").meetings[0]}"
    == "M, ACME with record date 2027-01-20: 0 on their way, {total} still to recall, 0 too late"
}

test "a bad meeting or loan is refused, with its file and line" {
  write_six_loans(["", "", "", "", "", ""])
  (file, from, to, line) = each(
    ("meetings.csv", "M0", "M3", 5),
    ("meetings.csv", "BOLT", "", 3),
    ("meetings.csv", "2027-02-10", "2027-02-30", 2),
    ("loans.csv", "BOLT", "", 5),
    ("loans.csv", "CORE,50,1,", "CORE,50,1,2027-01-14", 6),
  )

  change(file, from, to)
  expect error_on("2027-01-13").starts_with("{file}, line {line}: ")
}

test "each problem comes before those that were there already" {
  write_six_loans()
  change("loans.csv", "F,Ash", "F,Oak")
  expect report_on("2027-01-13") fails NoNoticePeriod { borrower: "Oak", loan_id: "F" }
  change("meetings.csv", "2027-02-10", "2027-02-16")
  expect report_on("2027-01-13") fails DatesNotCovered { .. }

  files: List<Text> = ["loans.csv", "gone.csv"]
  expect report_on("2027-01-13", files) fails Unreadable { file: "gone.csv", .. }
  change("loans.csv", "BOLT", "")
  expect report_on("2027-01-13", files) fails Malformed { file: "loans.csv", line: 5, .. }
  change("meetings.csv", "BOLT", "")
  expect report_on("2027-01-13", files) fails Malformed { file: "meetings.csv", line: 3, .. }
  change("holidays.csv", "2027-02-15", "soon")
  expect report_on("2027-01-13", files) fails Malformed { file: "holidays.csv", line: 4, .. }
}

test "a recalled loan needs a notice period, even if no meeting is coming" {
  write_book([], ["A,Oak,ACME,100,1,2027-01-12", "B,Yew,ACME,100,1,"], recalled_header)
  expect report_on("2027-01-13") fails NoNoticePeriod { borrower: "Oak", loan_id: "A" }
}

// Today is any day of one week.
type Weekday = Int where 0 <= it <= 6

test "the book's report agrees with trying every loan, meeting and day" (
  files: [List<LoanRow>; 2],
  meeting_rows: List<(Security, Offset)>,
  holiday_offsets: List<Offset>,
  weekday: Weekday,
  days_early: DaysAgo,
) {
  today = after(date("2026-12-28"), weekday)
  loans = write_loans("a.csv", files[0], today) + write_loans("b.csv", files[1], today)
  meetings = write_meetings(meeting_rows, today)

  holidays = holiday_offsets.map(offset => after(today, offset))
  write_calendar(holidays + outer_saturdays())

  margin = each(none, some(Int(days_early)))
  expect report_on("{today}", ["a.csv", "b.csv"], margin.map(days => u64(days)))
    == counted_book(loans, meetings, holidays, notice_periods(), today, margin)
}
