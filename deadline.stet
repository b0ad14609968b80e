// Finds the last day to send a recall. Both calls find every deadline here, in a `Timetable`.

must only panic explicitly

import time { Date, DayNumber }
import ./calendar { Calendar }

// The latest day on which a recall can be sent and still settle by the record date.
pub type Deadline =
  // That day has passed, so there's no date to give.
  | too_late
  // That day is today.
  | due_today
  // That day is this one, which is after today.
  | due_on(Date)

Deadline is Shown {
  fn text(self) -> Text {
    match self {
      :too_late => "too late"
      :due_today => "recall today"
      :due_on(date) => "recall by {date}"
    }
  }
}

// Whether this is the right answer for a recall that takes `lead` business days.
pub spec fn Deadline.is_right(
  self,
  calendar: Calendar,
  lead: Int,
  today: Int,
  record_day: Int,
) -> Bool {
  match self {
    :too_late => every day: Int {
      if day >= today { not calendar.settles_in_time(day, lead, record_day) }
    }
    :due_today => is_last_day(calendar, today, lead, record_day)
    :due_on(date) =>
      time.epoch_day(date) > today and is_last_day(calendar, time.epoch_day(date), lead, record_day)
  }
}

// A recall on `day` settles in time, and one on any later day wouldn't.
spec fn is_last_day(calendar: Calendar, day: Int, lead: Int, record_day: Int) -> Bool {
  calendar.is_business_day(day)
    and calendar.settles_in_time(day, lead, record_day)
    and every later: Int {
      if later > day { not calendar.settles_in_time(later, lead, record_day) }
    }
}

// One countdown of business days, which serves every record date and every recall from `first` to
// `last`. A countdown for each meeting would be too slow when thousands of them are far ahead.
pub type Timetable {
  pub readonly calendar: Calendar,
  pub readonly first: Date,
  pub readonly last: Date,
  countdown: List<DayNumber>,
}
  claim is_countdown(@countdown, @calendar, time.epoch_day(@first), time.epoch_day(@last))

// The list has just the business days from `last` back to `first`, latest first.
spec fn is_countdown(days: [DayNumber], calendar: Calendar, first: Int, last: Int) -> Bool {
  (every day in days { first <= day <= last and calendar.is_business_day(day) })
    and (every i, day in days {
      every j in 0..i { days[j] > day }
    })
    and every day in first..last + 1 {
      if calendar.is_business_day(day) {
        any each in days { each == day }
      }
    }
}

pub fn Timetable.new(take calendar: Calendar, first: Date, last: Date) -> Timetable {
  claim identical(result.calendar, calendar) and result.first == first and result.last == last

  var countdown = List<DayNumber>()
  for day in reverse first.day_number()..last.day_number() + 1 {
    if calendar.is_open(day) { countdown.push(day) }
  }

  Timetable { calendar, first, last, countdown }
}

// The deadline of a recall that takes `lead` business days.
pub fn Timetable.deadline(self, lead: u64, record_day: DayNumber, today: DayNumber) -> Deadline {
  proved require time.epoch_day(@first) <= today and record_day <= time.epoch_day(@last)
  claim result.is_right(@calendar, lead, today, record_day)

  day = @last_day(lead, record_day) else return :too_late
  if day < today { return :too_late }
  if day == today { :due_today } else { :due_on(Date.from_day_number(day)) }
}

// Whether a recall that was sent on that date, and takes `lead` business days, settles by `day`.
pub fn Timetable.settles_by(self, sent: Date, lead: u64, day: Int) -> Bool {
  proved require @first <= sent and day <= time.epoch_day(@last)
  claim result == @calendar.settles_in_time(time.epoch_day(sent), lead, day)

  @last_day(lead, day) is some(last) and sent.day_number() <= last
}

// The first business day from `from` on, or none if that's after `last`.
pub fn Timetable.next_business_day(self, from: Date) -> Date? {
  proved require @first <= from
  spec end = if result is some(date) { time.epoch_day(date) } else { time.epoch_day(@last) + 1 }
  claim if result is some(date) { date >= from and @calendar.is_business_day(end) }
  claim every day in time.epoch_day(from)..end { not @calendar.is_business_day(day) }

  days_left = @countdown.partition_point(day => day >= from.day_number())
  Date.from_day_number(try @countdown[..days_left].last())
}

// The last day to send a recall that takes `lead` business days, or none if that's before `first`.
fn Timetable.last_day(self, lead: u64, record_day: Int) -> DayNumber? {
  proved require record_day <= time.epoch_day(@last)
  claim if result is some(day) {
    @calendar.is_business_day(day) and day >= time.epoch_day(@first)
  }

  claim every day: Int {
    if day >= time.epoch_day(@first) {
      @calendar.settles_in_time(day, lead, record_day) == (result is some(last) and day <= last)
    }
  }

  left = @countdown_from(record_day)
  spec first = time.epoch_day(@first)
  prove every day: Int {
    if day >= first {
      @calendar.settles_in_time(day, lead, record_day) == (lead < left.size and day <= left[lead])
    }
  } by {
    if day >= first { counts_down(left, @calendar, first, record_day, day, lead) }
  }

  left.get(try Int.of(lead))
}

// The business days from `record_day` back to `first`.
fn Timetable.countdown_from(self, record_day: Int) -> [DayNumber] {
  proved require record_day <= time.epoch_day(@last)
  claim is_countdown(result, @calendar, time.epoch_day(@first), record_day)

  // This spares the call for one record date a search for each loan.
  if @countdown.first() is some(latest) and latest <= record_day { return @countdown }
  @countdown[@countdown.partition_point(day => day > record_day)..]
}

// Item n of a countdown is the last day to send a recall that takes n business days.
proof fn counts_down(
  days: [DayNumber],
  calendar: Calendar,
  first: Int,
  last: Int,
  day: Int,
  lead: Int,
) {
  require is_countdown(days, calendar, first, last), day >= first, lead >= 0
  decreases max(last + 1 - day, 0)

  claim calendar.settles_in_time(day, lead, last) == (lead < days.size and day <= days[lead])

  if day <= last {
    counts_down(days, calendar, first, last, day + 1, lead)
    if lead > 0 { counts_down(days, calendar, first, last, day + 1, lead - 1) }
  }
}
