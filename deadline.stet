// Decides the last day to send one recall.

must only panic explicitly

import time { Date, DayNumber }
import ./calendar { Calendar }

// The latest day on which a recall can be sent and still settle by the record date.
pub type Deadline =
  // That day has passed, so there's no date to give.
  | too_late
  // That day is today.
  | due_today
  // That day is this one, which is after today.
  | due_on(Date)

Deadline is Shown {
  fn text(self) -> Text {
    match self {
      :too_late => "too late"
      :due_today => "recall today"
      :due_on(date) => "recall by {date}"
    }
  }
}

// Whether `deadline` is the right answer for a recall that takes `lead` business days.
pub spec fn Deadline.is_right(
  self,
  calendar: Calendar,
  lead: Int,
  today: Int,
  record_day: Int,
) -> Bool {
  match self {
    :too_late => every day: Int {
      if day >= today { not calendar.settles_in_time(day, lead, record_day) }
    }
    :due_today => is_last_day(calendar, today, lead, record_day)
    :due_on(date) =>
      time.epoch_day(date) > today and is_last_day(calendar, time.epoch_day(date), lead, record_day)
  }
}

// A recall on `day` settles in time, and one on any later day wouldn't.
spec fn is_last_day(calendar: Calendar, day: Int, lead: Int, record_day: Int) -> Bool {
  calendar.is_business_day(day)
    and calendar.settles_in_time(day, lead, record_day)
    and every later: Int {
      if later > day { not calendar.settles_in_time(later, lead, record_day) }
    }
}

// `countdown` is what `Calendar.countdown` returned for `today`.
pub fn find(countdown: [DayNumber], lead: Int, today: DayNumber) -> Deadline {
  day = countdown.get(lead) else return :too_late
  if day == today { :due_today } else { :due_on(Date.from_day_number(day)) }
}
