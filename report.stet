// What `plan_book` returns, and how each part of it prints.

must only panic explicitly

import time { Date }
import ./answer { Answer }
import ./loan { BookLoan, Name }
import ./margin { SendDay }
import ./meeting { Meeting }
import ./message { printable }

// A loan's answer at one of its meetings.
pub data Standing {
  loan: BookLoan,
  meeting_id: Name,
  answer: Answer,
  // Only a recall to send has one, and only if there's a margin.
  send_day: SendDay? = none,
}

Standing is Shown {
  fn text(self) -> Text {
    send = if @send_day is some(day) { ", {day}" } else { "" }
    "{@loan}: {@answer} for {printable(@meeting_id)}{send}"
  }
}

// The deadline of a recall that's to be sent.
pub fn Standing.day(self, today: Date) -> Date {
  if @answer is :due_on(date) { date } else { today }
}

// A coming meeting, its loans in the files' order, and their shares by answer. No list is long
// enough for its shares to overflow an i128.
pub data MeetingPlan {
  meeting: Meeting,
  loans: List<Standing>,
  on_their_way: i128,
  // The shares that are due today or later.
  still_to_recall: i128,
  too_late: i128,
  overdue: i128,
}

MeetingPlan is Shown {
  fn text(self) -> Text {
    overdue = if @overdue == 0 { "" } else { ", {@overdue} overdue" }
    "{@meeting}: {@on_their_way} on their way, {@still_to_recall} still to recall, "
      + "{@too_late} too late{overdue}"
  }
}

// Where every loan stands at each of its meetings.
pub data BookReport {
  // The coming meetings by record date, with ties in the file's order.
  meetings: List<MeetingPlan>,
  // Those of their loans that are due today, too late or overdue, in the same order.
  urgent: List<Standing>,
  // Each loan that has a recall day, at the first meeting that gives its earliest one. They're in
  // order of that day, and then in the files' order.
  to_send: List<Standing>,
  // The loans that have no coming meeting, in the files' order.
  no_meeting: List<BookLoan>,
  // The meetings whose record dates are before today, in the file's order.
  passed: List<Meeting>,
}
