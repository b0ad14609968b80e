import system { FakeDisk }
import ./book_helpers { lines_to_send, listed, report_on, write_book, write_sample_book }
import ./helpers { after, change, date, sample_timetable }
import ./model { counted_send_day }

with Fs, Disk, FileInfo, FileControl = FakeDisk.new()

fn write_margin_case() {
  loans: List<Text> = ["A,Ash,ACME,12000,1", "C,Elm,ACME,800,1", "D,Ash,BOLT,300,1"]
  write_book(["M1,ACME,2027-01-20", "M2,BOLT,2027-02-01"], loans)
}

test "each recall to send has a send day, the margin before its deadline" {
  write_margin_case()
  (today, margin, c, a, d) = each(
    ("2027-01-06", 2, "on 2027-01-11", "on 2027-01-13", "on 2027-01-26"),
    ("2027-01-06", 3, "on 2027-01-08", "on 2027-01-12", "on 2027-01-25"),
    ("2027-01-06", 0, "on 2027-01-13", "on 2027-01-15", "on 2027-01-28"),
    ("2027-01-11", 2, "today", "on 2027-01-13", "on 2027-01-26"),
    // C's day has passed, on a Tuesday and then on a Saturday.
    ("2027-01-12", 2, "today", "on 2027-01-13", "on 2027-01-26"),
    ("2027-01-09", 3, "on 2027-01-11", "on 2027-01-12", "on 2027-01-25"),
    // These would be before the calendar's first date, which is a holiday.
    ("2027-01-01", 100, "on 2027-01-04", "on 2027-01-04", "on 2027-01-04"),
  )

  expect lines_to_send(today, u64(margin)) == [
    "C, 800 ACME with Elm: recall by 2027-01-13 for M1, send {c}",
    "A, 12000 ACME with Ash: recall by 2027-01-15 for M1, send {a}",
    "D, 300 BOLT with Ash: recall by 2027-01-28 for M2, send {d}",
  ]

  var report = report_on(today, margin: u64(margin))
  expect report.urgent.is_empty()
  for edit entry in report.to_send { entry.send_day = none }
  expect report == report_on(today)
}

test "a holiday isn't part of a margin" {
  write_margin_case()
  change("meetings.csv", "2027-02-01", "2027-01-22")
  expect lines_to_send("2027-01-06", 2)[2]
    == "D, 300 BOLT with Ash: recall by 2027-01-20 for M2, send on 2027-01-15"
}

test "a recall that's due today is sent today, and only its entry to send says so" {
  write_margin_case()
  line = "C, 800 ACME with Elm: recall today for M1"
  expect lines_to_send("2027-01-13", each(0, 2))[0] == "{line}, send today"
  expect report_on("2027-01-13", margin: 2).urgent.map(entry => "{entry}") == [line]
}

test "a recalled loan gets no send day" {
  write_sample_book()
  expect lines_to_send("2027-01-14", 1) == [
    "A, 12000 ACME with Ash: recall by 2027-01-15 for M1, send today",
    "D, 300 BOLT with Ash: recall by 2027-01-28 for M2, send on 2027-01-27",
  ]
}

test "a loan that's too late for one meeting has a send day for the next" {
  write_book(["M1,ACME,2027-01-20", "M3,ACME,2027-02-10"], ["B,Elm,ACME,5000,2"])
  expect listed(report_on("2027-01-13", margin: 5).urgent) == "B too late for M1"
  expect lines_to_send("2027-01-13", 5)
    == ["B, 5000 ACME with Elm: recall by 2027-02-03 for M3, send on 2027-01-27"]
}

fn send_day_for(deadline: Str, margin: u64, today: Str) -> Text {
  "{checked_send_day(sample_timetable(), date(deadline), margin, date(today))}"
}

// A thorough run damages these tests' dates, and nothing tests a `proved require` as it runs.
fn checked_send_day(timetable: Timetable, deadline: Date, margin: u64, today: Date) -> SendDay {
  require timetable.first <= today <= deadline, deadline <= timetable.last
  require timetable.calendar.is_open(deadline.day_number())

  send_day(timetable, deadline, margin, today)
}

test "a margin is counted back in business days" {
  expect send_day_for("2027-01-20", 0, "2027-01-14") == "send on 2027-01-20"
  expect send_day_for("2027-01-20", 1, "2027-01-14") == "send on 2027-01-19"
  expect send_day_for("2027-01-20", 2, "2027-01-14") == "send on 2027-01-15"
  expect send_day_for("2027-01-20", 3, "2027-01-14") == "send today"
}

test "a send day is never in the past" {
  expect send_day_for("2027-01-20", each(4, 100, u64.max_value()), "2027-01-14") == "send today"
  expect send_day_for("2027-01-14", each(0, 1), "2027-01-14") == "send today"
}

test "a send day that has passed waits for a business day" {
  today = each("2027-01-16", "2027-01-17", "2027-01-18")
  expect send_day_for("2027-01-20", each(2, u64.max_value()), today) == "send on 2027-01-19"
}

type Days = Int where 0 <= it <= 12

test "a send day agrees with counting forward, however far the timetable reaches" (
  gaps: [Days; 3],
  holiday_offsets: List<Days>,
  margin: Days,
) {
  deadline = after(date("2027-01-11"), each(0..5))
  today = after(deadline, -gaps[0])
  holidays = holiday_offsets.map(offset => after(deadline, -1 - offset))

  timetable = Timetable(Calendar(holidays), after(today, -gaps[1]), after(deadline, gaps[2]))
  expect send_day(timetable, deadline, u64(margin), today)
    == counted_send_day(today, deadline, holidays, margin)
}
