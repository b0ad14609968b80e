import system { FakeDisk }
import ./helpers { date }

with Fs, Disk, FileInfo, FileControl = FakeDisk.new()

fn holidays_in(contents: [u8]) -> List<Date> {
  Fs.files["holidays.csv"] = contents
  read_holidays("holidays.csv")
}

fn holiday_error(contents: [u8]) -> Text {
  _ = holidays_in(contents) catch e { return "{e}" }
  "accepted"
}

test "a calendar is read by its date column" {
  expect holidays_in("name,date\nNew Year,2027-01-01\n\"King, Jr.\",2027-01-18\n")
    == [date("2027-01-01"), date("2027-01-18")]
}

test "a calendar may be written as a spreadsheet would" {
  expect holidays_in("\u{feff} Date \r\n\r\n 2027-01-18 \r\n") == [date("2027-01-18")]
}

test "a calendar with only a header has no holidays" { expect holidays_in("date\n").is_empty() }

test "a calendar without its header is refused" {
  expect holiday_error(each("", "\n", "2027-01-18\n", "day\n2027-01-18\n"))
    == "holidays.csv, line 1: the header has no column date"
}

test "a bad date is refused, with its line" {
  bad = each("2027-02-30", "01/18/2027", "")
  expect holiday_error("date,name\n2027-01-01,a\n\n{bad},b\n")
    == "holidays.csv, line 4: date: must be a date, such as 2026-01-02"
}

test "a broken row is refused, with its line" {
  expect holiday_error("date\n2027-01-01,2027-01-18\n")
    == "holidays.csv, line 2: a row has a different number of cells than the header"
  expect holiday_error("date\n2027-01-01\n\"2027-01-18\n")
    == "holidays.csv, line 3: a quote isn't closed"
}

test "a file that's missing or isn't text is unreadable" {
  expect read_holidays("gone.csv") fails Unreadable { file: "gone.csv", reason: "missing" }
  expect holidays_in([0xff]) fails Unreadable { file: "holidays.csv", reason: "not_utf8" }
}
