// Checks that a calendar speaks for every day that an answer rests on.

must only panic explicitly

import time { Date }
import ./message { printable }

// A calendar only speaks for the days from the earliest date that it lists to the latest.
pub spec fn covers_day(holidays: [Date], day: Int) -> Bool {
  holidays.any(holiday => time.epoch_day(holiday) <= day)
    and holidays.any(holiday => time.epoch_day(holiday) >= day)
}

pub spec fn covers(holidays: [Date], first: Date, last: Date) -> Bool {
  every day in time.epoch_day(first)..time.epoch_day(last) + 1 { covers_day(holidays, day) }
}

// The days from `first` to `last`, both included.
pub data DateRange { first: Date, last: Date }

// The calendar doesn't cover every day that an answer rests on, so it may lack a holiday.
pub data DatesNotCovered {
  file: Text,
  // The earliest and latest dates in the file, or none if it lists no dates.
  listed: DateRange?,
  // The first day that it has to cover. That's today, or for `plan_book` it may be the earlier day
  // on which a recall was sent.
  today: Date,
  // The last day that it has to cover. That's the record date, or for `plan_book` the latest one.
  record_date: Date,
}

DatesNotCovered is Shown {
  fn text(self) -> Text {
    extent = if @listed is some(range) {
      "covers {range.first} to {range.last}"
    } else {
      "lists no dates"
    }

    "{printable(@file)} {extent}, but has to cover {@today} to {@record_date}"
  }
}

// No day needs covering if `last` is before `first`.
pub fn check(file: Str, holidays: [Date], first: Date, last: Date) fails DatesNotCovered {
  claim succeeds == covers(holidays, first, last)

  if last < first { return }
  listed = listed_range(holidays)
  if listed is some(range) and range.first <= first and last <= range.last { return }
  fail DatesNotCovered { file, listed, today: first, record_date: last }
}

fn listed_range(holidays: [Date]) -> DateRange? {
  DateRange { first: try holidays.min(), last: try holidays.max() }
}
