// Plans the whole loan book against a list of meetings.

must only panic explicitly

import time { Date }
import ./agenda { Agenda }
import ./calendar { Calendar }
import ./coverage { DateRange, DatesNotCovered }
import ./deadline { Timetable }
import ./lemmas
import ./loan { BookLoan, NoNoticePeriod }
import ./margin { send_day }
import ./meeting { Meeting }
import ./planner { Planner }
import ./report { BookReport, Standing }
import ./terms { Terms }

// Plans the book from what its files held. `holiday_file` is only for naming in an error.
pub fn plan(
  loans: [BookLoan],
  meetings: [Meeting],
  holidays: [Date],
  holiday_file: Str,
  notice_days: Map<Text, Size>,
  today: Date,
  margin: u64?,
) -> BookReport fails DatesNotCovered | NoNoticePeriod {
  spec given = Terms { calendar: Calendar(holidays), notice_days, today, margin }
  claim terminates
  claim fails
    == (not terms.is_covered(holidays, loans, meetings, today)
      or loans.any(entry => not notice_days.has(entry.loan.borrower)))
  claim if succeeds { given.is_right(result, loans, meetings) }

  // No loan misses a meeting for the case of a letter, or for a blank.
  claim if succeeds and not terms.has_near_miss(loans, meetings, today) {
    terms.has_alike_loans(result, loans)
  } by {
    lemmas.alike_loans_are_planned(given, result, loans, meetings)
  }

  // A margin only adds send days to the report that was planned without it.
  claim if succeeds {
    any Planner.report returned plain { terms.differ_only_in_send_days(result, plain) }
  }

  agenda = Agenda(meetings, today)
  days = covered_days(agenda, loans, holidays, holiday_file)
  if loans.first_where(entry => not notice_days.has(entry.loan.borrower)) is some(entry) {
    fail NoNoticePeriod { borrower: entry.loan.borrower, loan_id: entry.loan.id }
  }

  timetable = Timetable(Calendar(holidays), days.first, days.last)
  planner = Planner { timetable, notice_days, today }
  var report = planner.report(agenda, loans)
  if margin is some(count) {
    spec plain = report
    proof lemmas.recalls_are_due_on_open_days(planner.terms(), plain, loans, meetings)
    add_send_days(edit report.to_send, count, planner.timetable, today)
    proof lemmas.send_days_keep_it_right(given, report, plain, loans, meetings)
  }

  report
}

// The days that the timetable has to have. With no coming meeting that's just today, which the
// calendar needn't cover, since no answer rests on it.
fn covered_days(agenda: Agenda, loans: [BookLoan], holidays: [Date], holiday_file: Str) -> DateRange
    fails DatesNotCovered {
  claim succeeds == terms.is_covered(holidays, loans, agenda.meetings, agenda.today)
  claim if succeeds { agenda.coming.is_empty() or agenda.needs(result, loans) }

  days = agenda.days_needed(loans) else return DateRange { first: agenda.today, last: agenda.today }
  coverage.check(holiday_file, holidays, days.first, days.last)
  days
}

fn add_send_days(edit recalls: List<Standing>, margin: u64, timetable: Timetable, today: Date) {
  proved require every recall in recalls {
    timetable.first <= today <= recall.day(today)
      and recall.day(today) <= timetable.last
      and timetable.calendar.is_business_day(time.epoch_day(recall.day(today)))
  }

  claim terminates
  claim recalls.size == (old recalls).size
  claim every i, recall in recalls {
    recall == Standing { ..(old recalls)[i], send_day: recall.send_day }
      and recall.send_day is some(day)
      and day.is_right(
        timetable.calendar,
        margin,
        time.epoch_day(today),
        time.epoch_day(recall.day(today)),
      )
  }

  for edit recall in recalls {
    recall.send_day = send_day(timetable, recall.day(today), margin, today)
  }
}
