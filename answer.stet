// Decides where one loan stands at one of many meetings, and when to send its recall.

must only panic explicitly

import time { Date, DayNumber }
import ./calendar { Calendar }
import ./deadline { Deadline }

// Whether a loan's shares can be back by a meeting's record date.
pub type Answer =
  // A recall has been sent, and it settles between today and then.
  | on_its_way
  // The recall that was sent settles after that. Or none was sent, and the last day has passed.
  | too_late
  // The last day to send a recall is today.
  | due_today
  // The last day to send a recall is this one, which is after today.
  | due_on(Date)
  // The recall that was sent should have settled before today, yet the shares are still on loan.
  | overdue

Answer is Shown {
  fn text(self) -> Text {
    match self {
      :on_its_way => "on its way"
      :too_late => "{Deadline.too_late}"
      :due_today => "{Deadline.due_today}"
      :due_on(date) => "{Deadline.due_on(date)}"
      :overdue => "overdue"
    }
  }
}

// Whether this is the right answer for a loan whose recall takes `lead` business days. One that
// hasn't been recalled is judged as it would be for that record date alone.
pub spec fn Answer.is_right(
  self,
  calendar: Calendar,
  lead: Int,
  recalled_on: Date?,
  today: Int,
  record_day: Int,
) -> Bool {
  if recalled_on is some(sent) {
    if calendar.settles_in_time(time.epoch_day(sent), lead, today - 1) { return self is :overdue }
    is_in_time = calendar.settles_in_time(time.epoch_day(sent), lead, record_day)
    return if is_in_time { self is :on_its_way } else { self is :too_late }
  }

  match self {
    :on_its_way | :overdue => false
    :too_late => Deadline.too_late.is_right(calendar, lead, today, record_day)
    :due_today => Deadline.due_today.is_right(calendar, lead, today, record_day)
    :due_on(date) => Deadline.due_on(date).is_right(calendar, lead, today, record_day)
  }
}

// The day to send a recall, so as to leave a margin before its deadline.
pub type SendDay =
  | today
  // This day, which is after today.
  | on(Date)

SendDay is Shown {
  fn text(self) -> Text {
    match self {
      :today => "send today"
      :on(date) => "send on {date}"
    }
  }
}

pub spec fn SendDay.day(self, today: Int) -> Int {
  if self is :on(date) { time.epoch_day(date) } else { today }
}

// It's a business day from today to the deadline, and leaves `margin` more of them after it. It may
// only leave fewer if it's the first that's left.
pub spec fn SendDay.is_right(
  self,
  calendar: Calendar,
  margin: Int,
  today: Int,
  deadline: Int,
) -> Bool {
  day = @day(today)
  today <= day <= deadline
    and (self is :today) == (day == today)
    and calendar.is_business_day(day)
    and not calendar.settles_in_time(day + 1, margin, deadline)
    and (calendar.settles_in_time(day, margin, deadline)
      or every sooner in today..day { not calendar.is_business_day(sooner) })
}

// One countdown that serves every record date and every sent recall from `first` to `last`. A
// countdown for each meeting would be too slow when thousands of them are far ahead.
pub type Timetable {
  pub readonly calendar: Calendar,
  pub readonly first: Date,
  pub readonly last: Date,
  countdown: List<DayNumber>,
}
  claim is_countdown(@countdown, @calendar, time.epoch_day(@first), time.epoch_day(@last))

// The list has just the business days from `last` back to `first`, latest first.
spec fn is_countdown(days: [DayNumber], calendar: Calendar, first: Int, last: Int) -> Bool {
  (every day in days { first <= day <= last and calendar.is_business_day(day) })
    and (every i, day in days {
      every j in 0..i { days[j] > day }
    })
    and every day in first..last + 1 {
      if calendar.is_business_day(day) {
        any each in days { each == day }
      }
    }
}

pub fn Timetable.new(calendar: Calendar, first: Date, last: Date) -> Timetable {
  claim identical(result.calendar, calendar) and result.first == first and result.last == last

  countdown = calendar.countdown(first.day_number(), last.day_number())
  Timetable { calendar, first, last, countdown }
}

// The answer for a loan whose recall takes `lead` business days.
pub fn Timetable.answer(
  self,
  lead: Int,
  recalled_on: Date?,
  record_date: Date,
  today: Date,
) -> Answer {
  proved require lead >= 0 and @first <= today <= @last and record_date <= @last
  proved require if recalled_on is some(sent) { @first <= sent }
  claim result.is_right(
    @calendar,
    lead,
    recalled_on,
    time.epoch_day(today),
    time.epoch_day(record_date),
  )

  if recalled_on is some(sent) {
    if @settles_by(sent, lead, today.day_number() - 1) { return :overdue }
    return if @settles_by(sent, lead, record_date.day_number()) { :on_its_way } else { :too_late }
  }

  day = @last_day(lead, record_date.day_number()) else return :too_late
  if day < today.day_number() { return :too_late }
  if day == today.day_number() { :due_today } else { :due_on(Date.from_day_number(day)) }
}

// The business day that's `margin` of them before `deadline`, which is one itself. If that day has
// passed, it's the first business day that's left.
pub fn Timetable.send_day(self, deadline: Date, margin: u64, today: Date) -> SendDay {
  proved require @first <= today <= deadline and deadline <= @last
  proved require @calendar.is_business_day(time.epoch_day(deadline))
  claim result.is_right(@calendar, margin, time.epoch_day(today), time.epoch_day(deadline))

  // The business days from the deadline back to today.
  start = @countdown.partition_point(day => day > deadline.day_number())
  end = @countdown.partition_point(day => day >= today.day_number())
  left = @countdown[start..end]
  day = left[Int(min(margin, u64(left.size - 1)))]

  spec (from, to) = (time.epoch_day(today), time.epoch_day(deadline))

  // Those days are a countdown too, in which a margin is counted as a lead would be.
  prove is_countdown(left, @calendar, from, to)
  proof counts_down(left, @calendar, from, to, day, margin)
  proof counts_down(left, @calendar, from, to, day + 1, margin)

  if day == today.day_number() { :today } else { :on(Date.from_day_number(day)) }
}

fn Timetable.settles_by(self, sent: Date, lead: Int, day: Int) -> Bool {
  proved require lead >= 0 and @first <= sent and day <= time.epoch_day(@last)
  claim result == @calendar.settles_in_time(time.epoch_day(sent), lead, day)

  @last_day(lead, day) is some(last) and sent.day_number() <= last
}

// The last day to send a recall that takes `lead` business days, or none if that's before `first`.
fn Timetable.last_day(self, lead: Int, record_day: Int) -> DayNumber? {
  proved require lead >= 0 and record_day <= time.epoch_day(@last)
  claim if result is some(day) {
    @calendar.is_business_day(day) and day >= time.epoch_day(@first)
  }

  claim every day: Int {
    if day >= time.epoch_day(@first) {
      @calendar.settles_in_time(day, lead, record_day) == (result is some(last) and day <= last)
    }
  }

  days_after = @countdown.partition_point(day => day > record_day)
  spec first = time.epoch_day(@first)
  spec left = @countdown[days_after..]
  prove every day: Int {
    if day >= first {
      @calendar.settles_in_time(day, lead, record_day) == (lead < left.size and day <= left[lead])
    }
  } by {
    if day >= first { counts_down(left, @calendar, first, record_day, day, lead) }
  }

  @countdown[days_after..].get(lead)
}

// Item n of a countdown is the last day to send a recall that takes n business days.
proof fn counts_down(
  days: [DayNumber],
  calendar: Calendar,
  first: Int,
  last: Int,
  day: Int,
  lead: Int,
) {
  require is_countdown(days, calendar, first, last), day >= first, lead >= 0
  decreases max(last + 1 - day, 0)

  claim calendar.settles_in_time(day, lead, last) == (lead < days.size and day <= days[lead])

  if day <= last {
    counts_down(days, calendar, first, last, day + 1, lead)
    if lead > 0 { counts_down(days, calendar, first, last, day + 1, lead - 1) }
  }
}
