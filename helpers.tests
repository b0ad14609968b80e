// The dates, files and calls that several test files share.

import system { FakeDisk }
import time { Date }
import ./calendar { Calendar }
import ./deadline { Timetable }

with Fs, Disk, FileInfo, FileControl = FakeDisk.new()

pub fn date(text: Str) -> Date { Date.read(text) else panic("a test has a bad date") }

pub fn after(day: Date, days: Int) -> Date {
  day.plus_days(days) else panic("the tests stay far from the years 0 and 9999")
}

pub type WinterDay = Int where 0 <= it <= 40

pub fn around_new_year(day: WinterDay) -> Date { after(date("2026-12-15"), day) }

// These Saturdays lie on either side of every day that a test draws. So they make a calendar cover
// those days, and change no answer.
pub fn outer_saturdays() -> List<Date> { [date("2026-12-12"), date("2027-01-30")] }

pub const loan_header = "loan_id,borrower,security,shares,settlement_days"
pub const recalled_header = "{loan_header},recalled_on"
pub const meeting_header = "meeting_id,security,record_date"

// As in sample/holidays.csv.
pub const sample_holidays: List<Text> = ["2027-01-01", "2027-01-18", "2027-02-15"]

// Monday, January 18 is a holiday.
pub fn sample_timetable() -> Timetable {
  Timetable(Calendar([date("2027-01-18")]), date("2027-01-01"), date("2027-02-15"))
}

pub fn notice_periods() -> Map<Text, Size> { Map<Text, Size>.of_pairs([("Ash", 1), ("Elm", 3)]) }

pub fn write(file: Str, rows: [Text]) { Fs.files[file] = rows.join("\n").into_bytes() }

pub fn write_calendar<Day: Shown>(holidays: [Day]) {
  write("holidays.csv", ["date"] + holidays.map(day => "{day}"))
}

// Changes one file of those that are written.
pub fn change(file: Str, from: Str, to: Str) {
  expect Fs.files[file].contains(from)
  Fs.files[file] = Fs.files[file].replace(from, to)
}

// The message that a call fails with, or else "accepted".
pub fn error_of<T, E: Shown>(call: fn() -> T fails E) -> Text {
  _ = call() catch e { return "{e}" }
  "accepted"
}
