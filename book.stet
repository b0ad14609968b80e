// Plans the whole loan book against a list of meetings.

must only panic explicitly

import time { Date }
import ./calendar { Calendar }
import ./coverage { DateRange, DatesNotCovered }
import ./deadline { Timetable }
import ./loan { BookLoan, NoNoticePeriod }
import ./margin { send_day }
import ./meeting { Meeting }
import ./planner { Planner }
import ./report { BookReport, MeetingPlan, Standing }
import ./terms { Terms }

pub fn check_coverage(
  file: Str,
  holidays: [Date],
  loans: [BookLoan],
  meetings: [Meeting],
  today: Date,
) fails DatesNotCovered {
  claim succeeds == terms.is_covered(holidays, loans, meetings, today)

  days = days_needed(loans, meetings, today) else return
  coverage.check(file, holidays, days.first, days.last)
}

// The days that the calendar has to cover, or none if no meeting is coming.
fn days_needed(loans: [BookLoan], meetings: [Meeting], today: Date) -> DateRange? {
  claim terminates
  claim if result is some(days) {
    terms.are_needed(days, loans, meetings, today)
  } else {
    every meeting in meetings { meeting.record_date < today }
  }

  coming = meetings.filter(meeting => meeting.is_coming(today))
  last = try coming.map(meeting => meeting.record_date).max()

  securities = coming_securities(meetings, today)
  var first = today
  for at, entry in loans {
    invariant first <= today
    invariant every each in loans[..at] {
      if terms.has_meeting(each, meetings, today) and each.recalled_on is some(sent) {
        first <= sent
      }
    }

    invariant first == today or any each in loans {
      terms.has_meeting(each, meetings, today) and each.recalled_on == first
    }

    if entry.recalled_on is some(sent) and sent < first and securities.has(entry.loan.security) {
      first = sent
    }
  }

  DateRange { first, last }
}

pub fn plan(
  loans: [BookLoan],
  meetings: [Meeting],
  calendar: Calendar,
  notice_days: Map<Text, Size>,
  today: Date,
) -> BookReport fails NoNoticePeriod {
  claim terminates
  claim fails == loans.any(entry => not notice_days.has(entry.loan.borrower))
  claim if succeeds {
    Terms { calendar, notice_days, today }.is_right(result, loans, meetings)
  }

  claim if succeeds { terms.has_no_send_days(result) }

  if loans.first_where(entry => not notice_days.has(entry.loan.borrower)) is some(entry) {
    fail NoNoticePeriod { borrower: entry.loan.borrower, loan_id: entry.loan.id }
  }

  passed = meetings.filter(meeting => not meeting.is_coming(today))
  days = days_needed(loans, meetings, today)
    else return BookReport { meetings: [], urgent: [], to_send: [], no_meeting: loans, passed }

  planner = Planner { timetable: Timetable(calendar, days.first, days.last), notice_days, today }

  coming = coming_in_order(meetings, today)
  plans = planner.plan_meetings(coming, loans)
  securities = coming_securities(meetings, today)

  BookReport {
    urgent: urgent_of(plans),
    meetings: plans,
    to_send: planner.recalls_to_send(coming, loans),
    no_meeting: loans.filter(entry => not securities.has(entry.loan.security)),
    passed,
  }
}

// Gives a send day to each of a report's recalls to send, which are in order of deadline.
pub fn add_send_days(edit recalls: List<Standing>, margin: u64, calendar: Calendar, today: Date) {
  proved require every recall in recalls {
    recall.day(today) >= today and calendar.is_business_day(time.epoch_day(recall.day(today)))
  }

  proved require recalls.sorted((a, b) => a.day(today) < b.day(today))
  claim terminates
  claim recalls.size == (old recalls).size
  claim every i, recall in recalls {
    recall == Standing { ..(old recalls)[i], send_day: recall.send_day }
      and recall.send_day is some(day)
      and day.is_right(calendar, margin, time.epoch_day(today), time.epoch_day(recall.day(today)))
  }

  last = recalls.last() else return
  timetable = Timetable(calendar, today, last.day(today))
  for edit recall in recalls {
    recall.send_day = send_day(timetable, recall.day(today), margin, today)
  }
}

fn coming_securities(meetings: [Meeting], today: Date) -> Set<Text> {
  claim every entry: BookLoan {
    result.has(entry.loan.security) == terms.has_meeting(entry, meetings, today)
  }

  Set.of(meetings.filter(meeting => meeting.is_coming(today)).map(meeting => meeting.security))
}

fn coming_in_order(meetings: [Meeting], today: Date) -> List<Meeting> {
  claim terms.is_in_order(result, meetings.filter(meeting => meeting.record_date >= today))
  claim every meeting in result { meeting.record_date >= today and meetings.has(meeting) }
  claim every meeting in meetings {
    if meeting.record_date >= today { result.has(meeting) }
  }

  meetings.filter(meeting => meeting.is_coming(today)).sorted_by(meeting => meeting.record_date)
}

fn urgent_of(plans: [MeetingPlan]) -> List<Standing> {
  claim result == plans.flat_map(each => terms.urgent_loans(each))
  claim every standing in result {
    any each in plans { each.loans.has(standing) }
  }

  plans.flat_map(
    each => each.loans.filter(standing => standing.answer is :too_late | :due_today | :overdue)
  )
}
