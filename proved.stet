// The harms that a right deadline rules out, worded without the rule that defines it.

import time { Date }
import ./calendar { Calendar }
import ./contents
import ./deadline { Deadline }

// A date that the fund is given is never in the past, on a weekend or on a holiday.
pub proof fn date_can_be_used(
  date: Date,
  holidays: [Date],
  lead: Size,
  today: Date,
  record_date: Date,
) {
  require Deadline.due_on(date)
    .is_right(Calendar(holidays), lead, time.epoch_day(today), time.epoch_day(record_date))

  claim today < date <= record_date
  claim date.weekday() <= 5 and not holidays.has(date)
}

// The borrower is never short of time. A recall counts as settling in time exactly when the days
// from it to the record date hold a business day to send it on, and `lead` more.
pub proof fn borrower_has_every_day(calendar: Calendar, day: Int, lead: Size, record_day: Int) {
  decreases max(record_day + 1 - day, 0)

  claim calendar.settles_in_time(day, lead, record_day)
    == (range_list(day, record_day + 1).count(each => calendar.is_business_day(each)) > lead)

  if day <= record_day {
    borrower_has_every_day(calendar, day + 1, lead, record_day)
    if lead > 0 {
      borrower_has_every_day(calendar, day + 1, lead - 1, record_day)
    }
  }
}

// A date that's in the calendar file, on whatever row, is never a business day.
pub proof fn listed_holiday_is_closed(text: Str, holidays: [Date], row: Size, date: Date) {
  require contents.has_holidays(text, holidays), row < contents.records(text).size
  require contents.cell(contents.header(text), contents.records(text)[row], "date")
    == time.date_text(date)

  claim if Calendar(holidays) returns calendar {
    not calendar.is_business_day(time.epoch_day(date))
  }

  // That row's holiday is written the same way as `date`, and no two dates are.
  prove time.date_text(holidays[row]) == time.date_text(date)
  prove holidays[row] == date by { time.date_texts_sort_by_date(holidays[row], date) }
}
