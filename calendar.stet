// Knows which days are business days, and says what it means for a recall to settle in time.

must only panic explicitly

import time { Date, DayNumber }

pub type Calendar { holidays: Set<Int> }

// The holidays may come in any order, repeat, or fall on weekends.
pub fn Calendar.new(holidays: [Date]) -> Calendar {
  claim terminates
  claim every day: Int {
    result.is_holiday(day) == any holiday in holidays { time.epoch_day(holiday) == day }
  }

  var days = Set<Int>()
  for holiday in holidays { days.add(holiday.day_number()) }
  Calendar { holidays: days }
}

// The spec functions take a day as its distance from 1970-01-01, which was a Thursday.
pub spec fn is_weekend(day: Int) -> Bool { day.floor_mod(7) is 2 | 3 }

pub spec fn Calendar.is_holiday(self, day: Int) -> Bool { @holidays.has(day) }

pub spec fn Calendar.is_business_day(self, day: Int) -> Bool {
  not is_weekend(day) and not @is_holiday(day)
}

// How many there are from `from` on that are before `to`.
pub spec fn Calendar.business_days(self, from: Int, to: Int) -> Int {
  range_list(from, to).count(day => @is_business_day(day))
}

// The code's own test for a business day. It's inline, since a timetable may ask it of millions.
pub inline fn Calendar.is_open(self, day: DayNumber) -> Bool {
  claim result == @is_business_day(day)

  Date.from_day_number(day).weekday() <= 5 and not @holidays.has(day)
}

// Whether a recall that's sent on `day`, and takes `lead` business days, lands on or before
// `record_day`. If `day` isn't a business day, the count starts from the next one that is.
pub spec fn Calendar.settles_in_time(self, day: Int, lead: Int, record_day: Int) -> Bool {
  decreases max(record_day + 1 - day, 0)

  if day > record_day { return false }
  if not @is_business_day(day) { return @settles_in_time(day + 1, lead, record_day) }
  lead == 0 or @settles_in_time(day + 1, lead - 1, record_day)
}
