// Decides where one loan stands at one of many meetings.

must only panic explicitly

import time { Date }
import ./calendar { Calendar }
import ./deadline { Deadline, Timetable }

// Whether a loan's shares can be back by a meeting's record date.
pub type Answer =
  // A recall has been sent, and it settles between today and then.
  | on_its_way
  // The recall that was sent settles after that. Or none was sent, and the last day has passed.
  | too_late
  // The last day to send a recall is today.
  | due_today
  // The last day to send a recall is this one, which is after today.
  | due_on(Date)
  // The recall that was sent should have settled before today, yet the shares are still on loan.
  | overdue

Answer is Shown {
  fn text(self) -> Text {
    match self {
      :on_its_way => "on its way"
      :too_late => "{Deadline.too_late}"
      :due_today => "{Deadline.due_today}"
      :due_on(date) => "{Deadline.due_on(date)}"
      :overdue => "overdue"
    }
  }
}

// Whether this is the right answer for a loan whose recall takes `lead` business days. One that
// hasn't been recalled is judged as it would be for that record date alone.
pub spec fn Answer.is_right(
  self,
  calendar: Calendar,
  lead: Int,
  recalled_on: Date?,
  today: Int,
  record_day: Int,
) -> Bool {
  if recalled_on is some(sent) {
    if calendar.settles_in_time(time.epoch_day(sent), lead, today - 1) { return self is :overdue }
    is_in_time = calendar.settles_in_time(time.epoch_day(sent), lead, record_day)
    return if is_in_time { self is :on_its_way } else { self is :too_late }
  }

  match self {
    :on_its_way | :overdue => false
    :too_late => Deadline.too_late.is_right(calendar, lead, today, record_day)
    :due_today => Deadline.due_today.is_right(calendar, lead, today, record_day)
    :due_on(date) => Deadline.due_on(date).is_right(calendar, lead, today, record_day)
  }
}

// The answer for a loan whose recall takes `lead` business days.
pub fn find(
  timetable: Timetable,
  lead: u64,
  recalled_on: Date?,
  record_date: Date,
  today: Date,
) -> Answer {
  proved require timetable.first <= today <= timetable.last and record_date <= timetable.last
  proved require if recalled_on is some(sent) { timetable.first <= sent }
  claim result.is_right(
    timetable.calendar,
    lead,
    recalled_on,
    time.epoch_day(today),
    time.epoch_day(record_date),
  )

  if recalled_on is some(sent) {
    if timetable.settles_by(sent, lead, today.day_number() - 1) { return :overdue }
    is_in_time = timetable.settles_by(sent, lead, record_date.day_number())
    return if is_in_time { :on_its_way } else { :too_late }
  }

  match timetable.deadline(lead, record_date.day_number(), today.day_number()) {
    :too_late => :too_late
    :due_today => :due_today
    :due_on(date) => :due_on(date)
  }
}
