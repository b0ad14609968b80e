// The promises to the fund: the harms that a right calendar, deadline, report or send day rules
// out, worded without the rules that define them. The calls in recall.stet claim that their answers
// are right. The steps that these proofs share are in lemmas.stet.

import time { Date }
import ./calendar { Calendar }
import ./contents
import ./coverage
import ./deadline { Deadline }
import ./lemmas
import ./loan { BookLoan }
import ./margin { SendDay }
import ./meeting { Meeting }
import ./report { BookReport, MeetingPlan, Standing }
import ./terms { Terms }

// A date that's in the calendar file, on whatever row, is never a business day.
pub proof fn listed_holiday_is_closed(text: Str, holidays: [Date], row: Size, date: Date) {
  require contents.has_holidays(text, holidays), row < contents.records(text).size
  require contents.cell(contents.header(text), contents.records(text)[row], "date")
    == time.date_text(date)

  claim if Calendar(holidays) returns calendar {
    not calendar.is_business_day(time.epoch_day(date))
  }

  // That row's holiday is written the same way as `date`, and no two dates are.
  prove time.date_text(holidays[row]) == time.date_text(date)
  prove holidays[row] == date by { time.date_texts_sort_by_date(holidays[row], date) }
}

// A date that the fund is given is never in the past, on a weekend or on a holiday.
pub proof fn date_can_be_used(
  date: Date,
  holidays: [Date],
  lead: Size,
  today: Date,
  record_date: Date,
) {
  require Deadline.due_on(date)
    .is_right(Calendar(holidays), lead, time.epoch_day(today), time.epoch_day(record_date))

  claim today < date <= record_date
  claim date.weekday() <= 5 and not holidays.has(date)
}

// The borrower is never short of time. A recall counts as settling in time exactly when the days
// from it to the record date hold a business day to send it on, and `lead` more.
pub proof fn borrower_has_every_day(calendar: Calendar, day: Int, lead: u64, record_day: Int) {
  decreases max(record_day + 1 - day, 0)

  claim calendar.settles_in_time(day, lead, record_day)
    == (range_list(day, record_day + 1).count(each => calendar.is_business_day(each)) > lead)

  if day <= record_day {
    borrower_has_every_day(calendar, day + 1, lead, record_day)
    if lead > 0 {
      borrower_has_every_day(calendar, day + 1, lead - 1, record_day)
    }
  }
}

// A holiday before the calendar's first date or after its last can't cost a vote. So long as the
// calendar is right in between, a deadline is right for the `market` as it really is.
pub proof fn holidays_beyond_the_calendar_are_harmless(
  answer: Deadline,
  holidays: [Date],
  market: Calendar,
  lead: Size,
  today: Date,
  record_date: Date,
) {
  spec (from, to) = (time.epoch_day(today), time.epoch_day(record_date))

  require coverage.covers(holidays, today, record_date)
  require answer.is_right(Calendar(holidays), lead, from, to)
  require every day: Int {
    if coverage.covers_day(holidays, day) {
      market.is_holiday(day) == Calendar(holidays).is_holiday(day)
    }
  }

  claim answer.is_right(market, lead, from, to)

  prove every day: Int {
    if day >= from {
      market.settles_in_time(day, lead, to) == Calendar(holidays).settles_in_time(day, lead, to)
    }
  } by {
    if day >= from {
      lemmas.other_days_are_ignored(market, Calendar(holidays), day, lead, to)
    }
  }
}

// A loan is listed as having no meeting exactly when it isn't under one.
pub proof fn no_loan_is_left_out(
  given: Terms,
  report: BookReport,
  loans: [BookLoan],
  meetings: [Meeting],
  entry: BookLoan,
) {
  require given.is_right(report, loans, meetings), loans.has(entry)

  claim report.no_meeting.has(entry)
    != any plan in report.meetings { plan.loans.map(standing => standing.loan).has(entry) }

  lemmas.coming_meetings_are_planned(given, report, loans, meetings)
  prove every plan in report.meetings {
    plan.loans.map(standing => standing.loan).has(entry)
      == terms.belongs(entry, plan.meeting, given.today)
  }

  prove report.no_meeting.has(entry) != terms.has_meeting(entry, meetings, given.today)
}

// No share is lost or counted twice.
pub proof fn totals_add_up(
  given: Terms,
  report: BookReport,
  loans: [BookLoan],
  meetings: [Meeting],
  plan: MeetingPlan,
) {
  require given.is_right(report, loans, meetings), report.meetings.has(plan)

  claim plan.on_their_way + plan.still_to_recall + plan.too_late + plan.overdue
    == loans
      .filter(entry => entry.loan.security == plan.meeting.security)
      .sum(entry => entry.loan.shares)

  prove given.is_right_plan(plan, loans)
  prove plan.loans.sum(standing => standing.loan.loan.shares)
    == plan.loans.map(standing => standing.loan).sum(entry => entry.loan.shares)
}

// A loan is only on its way if a recall was sent that settles between today and the record date.
pub proof fn loan_on_its_way_arrives(given: Terms, standing: Standing, meeting: Meeting) {
  require given.has_right_answer(standing, meeting)

  spec (entry, yesterday) = (standing.loan, time.epoch_day(given.today) - 1)

  claim (standing.answer is :on_its_way)
    == (entry.recalled_on is some(sent)
      and given.is_in_time(entry, time.epoch_day(sent), meeting)
      and not given.settles_by(entry, time.epoch_day(sent), yesterday))
}

// A loan whose recall has had all of its business days before today never passes for on its way,
// and is urgent at each of its meetings.
pub proof fn late_return_is_chased(
  given: Terms,
  report: BookReport,
  loans: [BookLoan],
  meetings: [Meeting],
  entry: BookLoan,
  sent: Date,
  lead: Int,
) {
  spec (sent_day, today) = (time.epoch_day(sent), time.epoch_day(given.today))

  require given.is_right(report, loans, meetings), loans.has(entry)
  require entry.recalled_on == sent, given.lead(entry) == lead
  require given.calendar.business_days(sent_day, today) > lead

  claim every plan in report.meetings {
    every each in plan.loans {
      if each.loan == entry { each.answer is not :on_its_way }
    }
  }

  claim every meeting in meetings {
    if terms.belongs(entry, meeting, given.today) {
      any each in report.urgent { each.loan == entry and each.meeting_id == meeting.id }
    }
  }

  borrower_has_every_day(given.calendar, sent_day, u64(lead), today - 1)
  prove every plan in report.meetings {
    if entry.loan.security == plan.meeting.security {
      any each in report.urgent { each.loan == entry and each.meeting_id == plan.meeting.id }
    }
  } by {
    if entry.loan.security == plan.meeting.security {
      prove given.is_right_plan(plan, loans)
      prove plan.loans.map(each => each.loan).has(entry)
      prove any each in plan.loans {
        each.loan == entry and each.answer is :overdue and each.meeting_id == plan.meeting.id
      }

      lemmas.overdue_is_urgent(report.meetings, plan)
    }
  }
}

// A listed recall that's sent on its deadline has the shares back for every meeting that they could
// still make. A day later, they'd miss one. No loan that has been recalled is listed.
pub proof fn listed_recall_loses_no_vote(
  given: Terms,
  report: BookReport,
  loans: [BookLoan],
  meetings: [Meeting],
  recall: Standing,
) {
  require given.is_right(report, loans, meetings), report.to_send.has(recall)

  spec (entry, day, today) = (recall.loan, given.day_of(recall), time.epoch_day(given.today))

  claim entry.recalled_on is none and recall.answer is :due_today | :due_on(_)
  claim day >= today and given.calendar.is_business_day(day)
  claim every meeting in meetings {
    every other: Int {
      if terms.belongs(entry, meeting, given.today)
          and other >= today
          and given.is_in_time(entry, other, meeting) {
        given.is_in_time(entry, day, meeting)
      }
    }
  }

  claim any meeting in meetings {
    terms.belongs(entry, meeting, given.today)
      and meeting.id == recall.meeting_id
      and given.is_in_time(entry, day, meeting)
      and not given.is_in_time(entry, day + 1, meeting)
  }

  // The listed day is the last one for `first`, and no meeting that the loan can make is earlier.
  spec coming = report.meetings.map(plan => plan.meeting)
  spec open = coming.filter(each => given.can_make(entry, each))
  spec first = open[0]
  lemmas.due_day_is_the_last(given, recall, first)
  lemmas.coming_meetings_are_planned(given, report, loans, meetings)
  prove every meeting in open { first.record_date <= meeting.record_date }
  prove every meeting in meetings {
    every other: Int {
      if terms.belongs(entry, meeting, given.today)
          and other >= today
          and given.is_in_time(entry, other, meeting) {
        given.is_in_time(entry, day, meeting)
      }
    }
  } by {
    lemmas.more_time_is_harmless(given, entry, other, meeting, today, meeting)
    prove given.can_make(entry, meeting)
    lemmas.more_time_is_harmless(given, entry, day, first, day, meeting)
  }
}

// A recall that's sent on its send day has the shares back for every meeting that its deadline
// would make. That day is never in the past, on a weekend or on a holiday.
pub proof fn send_day_loses_no_vote(
  given: Terms,
  recall: Standing,
  send_day: SendDay,
  meeting: Meeting,
) {
  require given.has_right_send_day(recall), recall.send_day == send_day

  spec today = time.epoch_day(given.today)
  spec (day, deadline) = (send_day.day(today), given.day_of(recall))

  claim day >= today and given.calendar.is_business_day(day)
  claim if given.is_in_time(recall.loan, deadline, meeting) {
    given.is_in_time(recall.loan, day, meeting)
  }

  if given.is_in_time(recall.loan, deadline, meeting) {
    lemmas.more_time_is_harmless(given, recall.loan, deadline, meeting, day, meeting)
  }
}

// The fund gets all of its margin, or else every business day that's left before the deadline.
pub proof fn send_day_leaves_the_margin(
  send_day: SendDay,
  calendar: Calendar,
  margin: u64,
  today: Int,
  deadline: Int,
) {
  require send_day.is_right(calendar, margin, today, deadline), calendar.is_business_day(deadline)

  spec day = send_day.day(today)

  claim calendar.business_days(day, deadline)
    == min(margin, calendar.business_days(today, deadline))

  borrower_has_every_day(calendar, day, margin, deadline)
  borrower_has_every_day(calendar, day + 1, margin, deadline)
}
