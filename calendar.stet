// Knows which days a calendar covers, which are business days, and which of those are left before a
// record date.

must only panic explicitly

import time { Date, DayNumber }
import ./message { printable }

pub type Calendar { holidays: Set<Int> }

// The holidays may come in any order, repeat, or fall on weekends.
pub fn Calendar.new(holidays: [Date]) -> Calendar {
  claim terminates
  claim every day: Int {
    result.is_holiday(day) == any holiday in holidays { time.epoch_day(holiday) == day }
  }

  var days = Set<Int>()
  for holiday in holidays { days.add(holiday.day_number()) }
  Calendar { holidays: days }
}

// The spec functions take a day as its distance from 1970-01-01, which was a Thursday.
pub spec fn is_weekend(day: Int) -> Bool { day.floor_mod(7) is 2 | 3 }

pub spec fn Calendar.is_holiday(self, day: Int) -> Bool { @holidays.has(day) }

pub spec fn Calendar.is_business_day(self, day: Int) -> Bool {
  not is_weekend(day) and not @is_holiday(day)
}

// The code's own test for a business day.
pub fn Calendar.is_open(self, day: DayNumber) -> Bool {
  claim result == @is_business_day(day)

  Date.from_day_number(day).weekday() <= 5 and not @holidays.has(day)
}

// A calendar only speaks for the days from the earliest date that it lists to the latest.
pub spec fn covers_day(holidays: [Date], day: Int) -> Bool {
  holidays.any(holiday => time.epoch_day(holiday) <= day)
    and holidays.any(holiday => time.epoch_day(holiday) >= day)
}

pub spec fn covers(holidays: [Date], today: Date, record_date: Date) -> Bool {
  every day in time.epoch_day(today)..time.epoch_day(record_date) + 1 { covers_day(holidays, day) }
}

// The days from `first` to `last`, both included.
pub data DateRange { first: Date, last: Date }

// The calendar doesn't cover every day from today to the record date, so it may lack a holiday.
pub data DatesNotCovered {
  file: Text,
  // The earliest and latest dates in the file, or none if it lists no dates.
  listed: DateRange?,
  // The first and last days that it has to cover. For `plan_book`, the first may be the day of a
  // recall that was sent before today, and the last is the latest record date.
  today: Date,
  record_date: Date,
}

DatesNotCovered is Shown {
  fn text(self) -> Text {
    extent = if @listed is some(range) {
      "covers {range.first} to {range.last}"
    } else {
      "lists no dates"
    }

    "{printable(@file)} {extent}, but has to cover {@today} to {@record_date}"
  }
}

pub fn check_coverage(file: Str, holidays: [Date], today: Date, record_date: Date)
    fails DatesNotCovered {
  claim succeeds == covers(holidays, today, record_date)

  if record_date < today { return }
  listed = listed_range(holidays)
  if listed is some(range) and range.first <= today and record_date <= range.last { return }
  fail DatesNotCovered { file, listed, today, record_date }
}

fn listed_range(holidays: [Date]) -> DateRange? {
  DateRange { first: try holidays.min(), last: try holidays.max() }
}

// Whether a recall that's sent on `day`, and takes `lead` business days, lands on or before
// `record_day`. If `day` isn't a business day, the count starts from the next one that is.
pub spec fn Calendar.settles_in_time(self, day: Int, lead: Int, record_day: Int) -> Bool {
  decreases max(record_day + 1 - day, 0)

  if day > record_day { return false }
  if not @is_business_day(day) { return @settles_in_time(day + 1, lead, record_day) }
  lead == 0 or @settles_in_time(day + 1, lead - 1, record_day)
}
