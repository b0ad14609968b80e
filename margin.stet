// Finds the day to send one recall, so as to leave a margin before its deadline.

must only panic explicitly

import time { Date }
import ./calendar { Calendar }
import ./deadline { Timetable }

// The day to send a recall, so as to leave a margin before its deadline.
pub type SendDay =
  | today
  // This day, which is after today.
  | on(Date)

SendDay is Shown {
  fn text(self) -> Text {
    match self {
      :today => "send today"
      :on(date) => "send on {date}"
    }
  }
}

pub spec fn SendDay.day(self, today: Int) -> Int {
  if self is :on(date) { time.epoch_day(date) } else { today }
}

// It's a business day from today to the deadline, and leaves `margin` more of them after it. It may
// only leave fewer if it's the first that's left.
pub spec fn SendDay.is_right(
  self,
  calendar: Calendar,
  margin: Int,
  today: Int,
  deadline: Int,
) -> Bool {
  day = @day(today)
  today <= day <= deadline
    and (self is :today) == (day == today)
    and calendar.is_business_day(day)
    and not calendar.settles_in_time(day + 1, margin, deadline)
    and (calendar.settles_in_time(day, margin, deadline)
      or every sooner in today..day { not calendar.is_business_day(sooner) })
}

// The business day that's `margin` of them before `deadline`, which is one itself. If that day has
// passed, it's the first business day that's left.
pub fn send_day(timetable: Timetable, deadline: Date, margin: u64, today: Date) -> SendDay {
  proved require timetable.first <= today <= deadline and deadline <= timetable.last
  proved require timetable.calendar.is_business_day(time.epoch_day(deadline))
  claim result.is_right(timetable.calendar, margin, time.epoch_day(today), time.epoch_day(deadline))

  // A margin is counted back from a deadline just as a lead is from a record date.
  day = match timetable.deadline(margin, deadline.day_number(), today.day_number()) {
    :due_on(date) => date
    :due_today => today
    :too_late => timetable.next_business_day(today) else never
  }

  if day == today { :today } else { :on(day) }
}
