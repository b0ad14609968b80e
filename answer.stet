// Decides where one loan stands at one of many meetings.

must only panic explicitly

import time { Date, DayNumber }
import ./calendar { Calendar }
import ./deadline { Deadline }

// Whether a loan's shares can be back by a meeting's record date.
pub type Answer =
  // A recall has been sent, and it settles by then.
  | on_its_way
  // The recall that was sent settles after that. Or none was sent, and the last day has passed.
  | too_late
  // The last day to send a recall is today.
  | due_today
  // The last day to send a recall is this one, which is after today.
  | due_on(Date)

Answer is Shown {
  fn text(self) -> Text {
    match self {
      :on_its_way => "on its way"
      :too_late => "{Deadline.too_late}"
      :due_today => "{Deadline.due_today}"
      :due_on(date) => "{Deadline.due_on(date)}"
    }
  }
}

// One countdown that serves every record date and every sent recall from `first` to `last`. A
// countdown for each meeting would be too slow when thousands of them are far ahead.
pub type Timetable { countdown: List<DayNumber> }

pub fn Timetable.new(calendar: Calendar, first: Date, last: Date) -> Timetable {
  Timetable { countdown: calendar.countdown(first.day_number(), last.day_number()) }
}

// The answer for a loan whose recall takes `lead` business days.
pub fn Timetable.answer(
  self,
  lead: Int,
  recalled_on: Date?,
  record_date: Date,
  today: Date,
) -> Answer {
  day = @last_day(lead, record_date.day_number()) else return :too_late
  if recalled_on is some(sent) {
    return if sent.day_number() <= day { :on_its_way } else { :too_late }
  }

  if day < today.day_number() { return :too_late }
  if day == today.day_number() { :due_today } else { :due_on(Date.from_day_number(day)) }
}

// The last day to send a recall that takes `lead` business days, or none if that's before `first`.
fn Timetable.last_day(self, lead: Int, record_day: DayNumber) -> DayNumber? {
  days_after = @countdown.partition_point(day => day > record_day)
  @countdown[days_after..].get(lead)
}
