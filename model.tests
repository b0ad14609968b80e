// A plain model of a deadline. It counts forward on real dates, and tries every day as the recall
// day, so it shares nothing with the countdown that it checks.

import time { Date }
import ./answer { Answer }
import ./deadline { Deadline }

pub fn counted_deadline(
  today: Date,
  record_date: Date,
  holidays: [Date],
  notice: Int,
  settlement: Int,
) -> Deadline {
  var latest = Deadline.too_late
  for day in today.through(record_date) {
    notice_ends = business_days_after(day, notice, holidays)
    if business_days_after(notice_ends, settlement, holidays) <= record_date {
      latest = if day == today { :due_today } else { :due_on(day) }
    }
  }

  latest
}

pub fn counted_answer(
  today: Date,
  record_date: Date,
  holidays: [Date],
  notice: Int,
  settlement: Int,
  recalled_on: Date?,
) -> Answer {
  if recalled_on is some(sent) {
    settles = business_days_after(business_days_after(sent, notice, holidays), settlement, holidays)
    return if settles <= record_date { :on_its_way } else { :too_late }
  }

  match counted_deadline(today, record_date, holidays, notice, settlement) {
    :too_late => :too_late
    :due_today => :due_today
    :due_on(day) => :due_on(day)
  }
}

pub fn is_covered(day: Date, holidays: [Date]) -> Bool {
  holidays.any(holiday => holiday <= day) and holidays.any(holiday => holiday >= day)
}

fn business_days_after(from: Date, count: Int, holidays: [Date]) -> Date {
  var day = first_open_day(from, holidays)
  for _ in 0..count { day = first_open_day(next_day(day), holidays) }
  day
}

fn first_open_day(from: Date, holidays: [Date]) -> Date {
  var day = from
  while day.weekday() is 6 | 7 or holidays.has(day) { day = next_day(day) }
  day
}

fn next_day(day: Date) -> Date { day.plus_days(1) else panic("the tests stay far from 9999") }
