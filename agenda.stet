// Picks out the coming meetings, and finds the days that their answers rest on.

must only panic explicitly

import time { Date }
import ./coverage { DateRange }
import ./loan { BookLoan }
import ./meeting { Meeting }
import ./terms

// The meetings as they stand today.
pub type Agenda {
  // All of them, in the file's order.
  pub readonly meetings: [Meeting],
  pub readonly today: Date,
  // Those that are coming, by record date.
  pub readonly coming: List<Meeting>,
  securities: Set<Text>,
}
  claim terms.is_in_order(@coming, @meetings.filter(meeting => meeting.record_date >= @today))
  claim every meeting in @coming { meeting.record_date >= @today and @meetings.has(meeting) }
  claim every meeting in @meetings {
    if meeting.record_date >= @today { @coming.has(meeting) }
  }

  claim every entry: BookLoan {
    @securities.has(entry.loan.security) == terms.has_meeting(entry, @meetings, @today)
  }

pub fn Agenda.new(meetings: [Meeting], today: Date) -> Agenda {
  claim result.meetings == meetings and result.today == today

  var coming = meetings.filter(meeting => meeting.is_coming(today))
  securities: Set<Text> = Set.of(coming.map(meeting => meeting.security))
  coming.sort_by(meeting => meeting.record_date)
  Agenda { meetings, today, coming, securities }
}

pub fn Agenda.passed(self) -> List<Meeting> {
  @meetings.filter(meeting => not meeting.is_coming(@today))
}

pub fn Agenda.has_meeting(self, entry: BookLoan) -> Bool {
  claim result == terms.has_meeting(entry, @meetings, @today)

  @securities.has(entry.loan.security)
}

// The days from today, or from the earliest recall for a coming meeting, to the latest record date.
// There are none if no meeting is coming.
pub fn Agenda.days_needed(self, loans: [BookLoan]) -> DateRange? {
  claim terminates
  claim if result is some(days) { @needs(days, loans) } else { @coming.is_empty() }

  latest = try @coming.last()
  var first = @today
  for at, entry in loans {
    invariant first <= @today

    // No recall that counts so far was sent before `first`, which is today or one of their days.
    invariant every each in loans[..at] {
      if terms.has_meeting(each, @meetings, @today) and each.recalled_on is some(sent) {
        first <= sent
      }
    }

    invariant first == @today or any each in loans {
      terms.has_meeting(each, @meetings, @today) and each.recalled_on == first
    }

    if entry.recalled_on is some(sent) and sent < first and @has_meeting(entry) { first = sent }
  }

  DateRange { first, last: latest.record_date }
}

pub spec fn Agenda.needs(self, days: DateRange, loans: [BookLoan]) -> Bool {
  days.first <= @today <= days.last
    and (every meeting in @meetings { meeting.record_date <= days.last })
    and (any meeting in @meetings { meeting.record_date == days.last })
    and (every entry in loans {
      if terms.has_meeting(entry, @meetings, @today) and entry.recalled_on is some(sent) {
        days.first <= sent
      }
    })
    and (days.first == @today or any entry in loans {
      terms.has_meeting(entry, @meetings, @today) and entry.recalled_on == days.first
    })
}
