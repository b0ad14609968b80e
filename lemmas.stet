// Steps for the proofs in book.stet, planner.stet and proved.stet. None of them is a promise to the
// fund, and nothing here is built.

import time
import ./calendar { Calendar }
import ./loan { BookLoan }
import ./meeting { Meeting }
import ./report { BookReport, MeetingPlan, Standing }
import ./terms { Terms }

// Only the days from a recall to the record date decide whether it settles in time.
pub proof fn other_days_are_ignored(
  a: Calendar,
  b: Calendar,
  day: Int,
  lead: Int,
  record_day: Int,
) {
  require every each in day..record_day + 1 { a.is_holiday(each) == b.is_holiday(each) }
  decreases max(record_day + 1 - day, 0)

  claim a.settles_in_time(day, lead, record_day) == b.settles_in_time(day, lead, record_day)

  if day <= record_day {
    other_days_are_ignored(a, b, day + 1, lead, record_day)
    other_days_are_ignored(a, b, day + 1, lead - 1, record_day)
  }
}

// Sending a recall sooner, or having a later record date, never makes it late.
pub proof fn more_time_is_harmless(
  given: Terms,
  entry: BookLoan,
  day: Int,
  meeting: Meeting,
  sooner: Int,
  later: Meeting,
) {
  require given.is_in_time(entry, day, meeting)
  require sooner <= day, later.record_date >= meeting.record_date

  claim given.is_in_time(entry, sooner, later)

  if given.lead(entry) is some(lead) {
    spec (from, to) = (time.epoch_day(meeting.record_date), time.epoch_day(later.record_date))
    more_days_are_harmless(given.calendar, day, lead, from, sooner, to)
  }
}

// The same for any days, which the prover can show by induction.
proof fn more_days_are_harmless(
  calendar: Calendar,
  day: Int,
  lead: Int,
  record_day: Int,
  sooner: Int,
  later: Int,
) {
  require calendar.settles_in_time(day, lead, record_day)
  require sooner <= day, later >= record_day, lead >= 0

  claim calendar.settles_in_time(sooner, lead, later)
}

// A right report has a plan for each coming meeting, and for no other.
pub proof fn coming_meetings_are_planned(
  given: Terms,
  report: BookReport,
  loans: [BookLoan],
  meetings: [Meeting],
) {
  require given.is_right(report, loans, meetings)

  spec coming = report.meetings.map(plan => plan.meeting)

  claim every meeting in meetings {
    if meeting.record_date >= given.today { coming.has(meeting) }
  }

  claim every meeting in coming { meetings.has(meeting) and meeting.record_date >= given.today }
}

// A right report's recalls are each due on a business day, from today to some record date.
pub proof fn recalls_are_due_on_open_days(
  given: Terms,
  report: BookReport,
  loans: [BookLoan],
  meetings: [Meeting],
) {
  require given.is_right(report, loans, meetings)

  claim every recall in report.to_send {
    given.day_of(recall) >= time.epoch_day(given.today)
      and given.calendar.is_business_day(given.day_of(recall))
      and any meeting in meetings { given.day_of(recall) <= time.epoch_day(meeting.record_date) }
  } by {
    spec coming = report.meetings.map(plan => plan.meeting)
    due_day_is_the_last(given, recall, coming.filter(each => given.can_make(recall.loan, each))[0])
  }
}

// At a meeting that a loan can make, its answer gives the last day to recall it.
pub proof fn due_day_is_the_last(given: Terms, recall: Standing, meeting: Meeting) {
  require given.has_right_answer(recall, meeting), given.can_make(recall.loan, meeting)

  spec day = given.day_of(recall)

  claim recall.answer is :due_today | :due_on(_)
  claim day >= time.epoch_day(given.today) and given.calendar.is_business_day(day)
  claim given.is_in_time(recall.loan, day, meeting)
  claim not given.is_in_time(recall.loan, day + 1, meeting)
}

// The right send days turn a report that's right with no margin into one that's right with it.
pub proof fn send_days_keep_it_right(
  given: Terms,
  report: BookReport,
  plain: BookReport,
  loans: [BookLoan],
  meetings: [Meeting],
) {
  spec without = Terms { ..given, margin: none }

  require without.is_right(plain, loans, meetings), terms.differ_only_in_send_days(report, plain)
  require every recall in report.to_send { given.has_right_send_day(recall) }

  claim given.is_right(report, loans, meetings)

  spec coming = plain.meetings.map(plan => plan.meeting)
  prove report.to_send.map(recall => recall.loan) == plain.to_send.map(recall => recall.loan)
  prove every entry in loans {
    given.can_make_any(entry, coming) == without.can_make_any(entry, coming)
  }

  prove loans.filter(entry => given.can_make_any(entry, coming))
    == loans.filter(entry => without.can_make_any(entry, coming))
  prove every i, recall in report.to_send {
    given.is_right_recall(recall, coming)
      and given.day_of(recall) == without.day_of(plain.to_send[i])
  }

  prove given.are_right_recalls(report.to_send, loans, coming)
}

// If no loan is a near miss of a coming meeting, a right report has each under all that are like
// it.
pub proof fn alike_loans_are_planned(
  given: Terms,
  report: BookReport,
  loans: [BookLoan],
  meetings: [Meeting],
) {
  require given.is_right(report, loans, meetings)
  require not terms.has_near_miss(loans, meetings, given.today)

  claim terms.has_alike_loans(report, loans)

  coming_meetings_are_planned(given, report, loans, meetings)
}

pub proof fn overdue_is_urgent(plans: [MeetingPlan], plan: MeetingPlan) {
  require plans.has(plan)

  claim every standing in plan.loans {
    if standing.answer is :overdue {
      plans.flat_map(each => terms.urgent_loans(each)).has(standing)
    }
  }
}

// A loan can only make the meetings of its own security.
pub proof fn only_own_meetings_count(given: Terms, entry: BookLoan, meetings: [Meeting]) {
  decreases meetings.size
  claim meetings
      .filter(meeting => meeting.security == entry.loan.security)
      .filter(meeting => given.can_make(entry, meeting))
    == meetings.filter(meeting => given.can_make(entry, meeting))

  if meetings.size > 0 {
    only_own_meetings_count(given, entry, meetings[..meetings.size - 1])
  }
}
