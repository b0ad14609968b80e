// The harms that a right deadline rules out, worded without the rule that defines it.

import time { Date }
import ./calendar { Calendar }
import ./contents
import ./deadline { Deadline }

// A date that the fund is given is never in the past, on a weekend or on a holiday.
pub proof fn date_can_be_used(
  date: Date,
  holidays: [Date],
  lead: Size,
  today: Date,
  record_date: Date,
) {
  require Deadline.due_on(date)
    .is_right(Calendar(holidays), lead, time.epoch_day(today), time.epoch_day(record_date))

  claim today < date <= record_date
  claim date.weekday() <= 5 and not holidays.has(date)
}

// A holiday before the calendar's first date or after its last can't cost a vote. So long as the
// calendar is right in between, a deadline is right for the `market` as it really is.
pub proof fn holidays_beyond_the_calendar_are_harmless(
  answer: Deadline,
  holidays: [Date],
  market: Calendar,
  lead: Size,
  today: Date,
  record_date: Date,
) {
  spec (from, to) = (time.epoch_day(today), time.epoch_day(record_date))

  require calendar.covers(holidays, today, record_date)
  require answer.is_right(Calendar(holidays), lead, from, to)
  require every day: Int {
    if calendar.covers_day(holidays, day) {
      market.is_holiday(day) == Calendar(holidays).is_holiday(day)
    }
  }

  claim answer.is_right(market, lead, from, to)

  prove every day: Int {
    if day >= from {
      market.settles_in_time(day, lead, to) == Calendar(holidays).settles_in_time(day, lead, to)
    }
  } by {
    if day >= from {
      other_days_are_ignored(market, Calendar(holidays), day, lead, to)
    }
  }
}

// Only the days from a recall to the record date decide whether it settles in time.
proof fn other_days_are_ignored(a: Calendar, b: Calendar, day: Int, lead: Int, record_day: Int) {
  require every each in day..record_day + 1 { a.is_holiday(each) == b.is_holiday(each) }
  decreases max(record_day + 1 - day, 0)

  claim a.settles_in_time(day, lead, record_day) == b.settles_in_time(day, lead, record_day)

  if day <= record_day {
    other_days_are_ignored(a, b, day + 1, lead, record_day)
    other_days_are_ignored(a, b, day + 1, lead - 1, record_day)
  }
}

// The borrower is never short of time. A recall counts as settling in time exactly when the days
// from it to the record date hold a business day to send it on, and `lead` more.
pub proof fn borrower_has_every_day(calendar: Calendar, day: Int, lead: Size, record_day: Int) {
  decreases max(record_day + 1 - day, 0)

  claim calendar.settles_in_time(day, lead, record_day)
    == (range_list(day, record_day + 1).count(each => calendar.is_business_day(each)) > lead)

  if day <= record_day {
    borrower_has_every_day(calendar, day + 1, lead, record_day)
    if lead > 0 {
      borrower_has_every_day(calendar, day + 1, lead - 1, record_day)
    }
  }
}

// A date that's in the calendar file, on whatever row, is never a business day.
pub proof fn listed_holiday_is_closed(text: Str, holidays: [Date], row: Size, date: Date) {
  require contents.has_holidays(text, holidays), row < contents.records(text).size
  require contents.cell(contents.header(text), contents.records(text)[row], "date")
    == time.date_text(date)

  claim if Calendar(holidays) returns calendar {
    not calendar.is_business_day(time.epoch_day(date))
  }

  // That row's holiday is written the same way as `date`, and no two dates are.
  prove time.date_text(holidays[row]) == time.date_text(date)
  prove holidays[row] == date by { time.date_texts_sort_by_date(holidays[row], date) }
}
