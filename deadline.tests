import ./helpers { date }

fn days_left(today: Str, record_date: Str, holidays: [Str] = []) -> List<Text> {
  calendar = Calendar(holidays.map(holiday => date(holiday)))
  timetable = Timetable(calendar, date(today), date(record_date))
  timetable.countdown.map(day => "{Date.from_day_number(day)}")
}

test "the countdown skips weekends and holidays" {
  // From a Thursday to a Tuesday, whose Monday is a holiday.
  expect days_left("2027-01-14", "2027-01-19", ["2027-01-18"])
    == ["2027-01-19", "2027-01-15", "2027-01-14"]
}

test "holidays may be unsorted, repeated or on a weekend" {
  holidays: List<Str> = ["2027-01-18", "2027-01-16", "2027-01-14", "2027-01-18"]
  expect days_left("2027-01-14", "2027-01-19", holidays) == ["2027-01-19", "2027-01-15"]
}

test "the record date is the last day left, if it's a business day" {
  expect days_left("2027-01-15", "2027-01-15") == ["2027-01-15"]
  expect days_left("2027-01-15", "2027-01-17") == ["2027-01-15"]
  expect days_left("2027-01-16", "2027-01-17").is_empty()
}

test "no day is left after the record date" {
  expect days_left(each("2027-01-15", "2030-01-01"), "2027-01-14").is_empty()
}

test "the countdown crosses a leap day and reaches the ends of the calendar" {
  expect days_left("2028-02-28", "2028-03-01") == ["2028-03-01", "2028-02-29", "2028-02-28"]
  expect days_left("0000-01-01", "0000-01-03") == ["0000-01-03"]
  expect days_left("9999-12-30", "9999-12-31") == ["9999-12-31", "9999-12-30"]
}
