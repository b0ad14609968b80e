// Says what the whole book's report has to hold, for the claims of the code that makes it. Nothing
// here is built.

import time { Date }
import ./calendar { Calendar }
import ./coverage
import ./loan { BookLoan }
import ./meeting { Meeting }
import ./report { BookReport, MeetingPlan, Standing }

// What a report is judged by, besides its loans and meetings.
pub spec data Terms { calendar: Calendar, notice_days: Map<Text, Size>, today: Date, margin: u64? }

pub spec fn Terms.is_right(
  self,
  report: BookReport,
  loans: [BookLoan],
  meetings: [Meeting],
) -> Bool {
  coming = report.meetings.map(plan => plan.meeting)
  is_in_order(coming, meetings.filter(meeting => meeting.record_date >= @today))
    and (every plan in report.meetings { @is_right_plan(plan, loans) })
    and report.urgent == report.meetings.flat_map(plan => urgent_loans(plan))
    and @are_right_recalls(report.to_send, loans, coming)
    and report.no_meeting == loans.filter(entry => not has_meeting(entry, meetings, @today))
    and report.passed == meetings.filter(meeting => meeting.record_date < @today)
}

// `sorted` has the same meetings by record date, with ties in the order that they were given.
pub spec fn is_in_order(sorted: [Meeting], given: [Meeting]) -> Bool {
  sorted.sorted((a, b) => a.record_date < b.record_date)
    and keeps_ties(sorted, given, (a, b) => a.record_date < b.record_date)
}

pub spec fn belongs(entry: BookLoan, meeting: Meeting, today: Date) -> Bool {
  meeting.record_date >= today and entry.loan.security == meeting.security
}

pub spec fn has_meeting(entry: BookLoan, meetings: [Meeting], today: Date) -> Bool {
  any meeting in meetings { belongs(entry, meeting, today) }
}

// Two securities are alike if they differ at most in the case of A to Z and in blanks.
pub spec fn are_alike(a: [u8], b: [u8]) -> Bool { folded(a) == folded(b) }

pub spec fn is_near_miss(a: [u8], b: [u8]) -> Bool { are_alike(a, b) and a != b }

// Its characters without the blanks, and with A to Z in lower case.
pub spec fn folded(security: [u8]) -> List<Int> {
  utf8_chars(security)
    .filter(n => not is_blank_char(n))
    .map(n => if 'A' <= n <= 'Z' { n + 32 } else { n })
}

// Some loan's security is nearly that of a coming meeting.
pub spec fn has_near_miss(loans: [BookLoan], meetings: [Meeting], today: Date) -> Bool {
  any entry in loans {
    any meeting in meetings {
      meeting.record_date >= today and is_near_miss(entry.loan.security, meeting.security)
    }
  }
}

// Each loan is under every meeting of the report whose security is like its own.
pub spec fn has_alike_loans(report: BookReport, loans: [BookLoan]) -> Bool {
  every plan in report.meetings {
    every entry in loans {
      if are_alike(entry.loan.security, plan.meeting.security) {
        plan.loans.map(standing => standing.loan).has(entry)
      }
    }
  }
}

// The plan has each loan of its meeting's security once, in order.
pub spec fn Terms.is_right_plan(self, plan: MeetingPlan, loans: [BookLoan]) -> Bool {
  plan.loans.map(standing => standing.loan)
      == loans.filter(entry => entry.loan.security == plan.meeting.security)
    and (every standing in plan.loans { @is_right_standing(standing, plan.meeting) })
    and has_right_totals(plan)
}

pub spec fn has_right_totals(plan: MeetingPlan) -> Bool {
  plan.on_their_way == plan.loans.sum(each => shares_if(each, each.answer is :on_its_way))
    and plan.still_to_recall
      == plan.loans.sum(each => shares_if(each, each.answer is :due_today | :due_on(_)))
    and plan.too_late == plan.loans.sum(each => shares_if(each, each.answer is :too_late))
    and plan.overdue == plan.loans.sum(each => shares_if(each, each.answer is :overdue))
}

pub spec fn shares_if(standing: Standing, is_counted: Bool) -> Int {
  if is_counted { standing.loan.loan.shares } else { 0 }
}

pub spec fn urgent_loans(plan: MeetingPlan) -> List<Standing> {
  plan.loans.filter(standing => standing.answer is :due_today | :too_late | :overdue)
}

// The business days that a recall of this loan takes, or none if its borrower has no notice period.
pub spec fn Terms.lead(self, entry: BookLoan) -> Int? {
  notice = try @notice_days.get(entry.loan.borrower)
  notice + entry.loan.settlement_days
}

// A loan's entry under a meeting, which never has a send day.
pub spec fn Terms.is_right_standing(self, standing: Standing, meeting: Meeting) -> Bool {
  @has_right_answer(standing, meeting) and standing.send_day is none
}

pub spec fn Terms.has_right_answer(self, standing: Standing, meeting: Meeting) -> Bool {
  lead = @lead(standing.loan) else return false
  (today, record_day) = (time.epoch_day(@today), time.epoch_day(meeting.record_date))
  standing.meeting_id == meeting.id
    and standing.answer.is_right(@calendar, lead, standing.loan.recalled_on, today, record_day)
}

// Whether a recall of this loan that's sent on `day` settles by `last_day`.
pub spec fn Terms.settles_by(self, entry: BookLoan, day: Int, last_day: Int) -> Bool {
  @lead(entry) is some(lead) and @calendar.settles_in_time(day, lead, last_day)
}

pub spec fn Terms.is_in_time(self, entry: BookLoan, day: Int, meeting: Meeting) -> Bool {
  @settles_by(entry, day, time.epoch_day(meeting.record_date))
}

// The loan hasn't been recalled, and there's still time to for this meeting of its own.
pub spec fn Terms.can_make(self, entry: BookLoan, meeting: Meeting) -> Bool {
  entry.recalled_on is none
    and entry.loan.security == meeting.security
    and @is_in_time(entry, time.epoch_day(@today), meeting)
}

pub spec fn Terms.can_make_any(self, entry: BookLoan, meetings: [Meeting]) -> Bool {
  any meeting in meetings { @can_make(entry, meeting) }
}

// Each loan that can still make a meeting is there once, and they're in order of day.
pub spec fn Terms.are_right_recalls(
  self,
  recalls: [Standing],
  loans: [BookLoan],
  coming: [Meeting],
) -> Bool {
  is_permutation(
    recalls.map(recall => recall.loan),
    loans.filter(entry => @can_make_any(entry, coming)),
  )
    and (every recall in recalls { @is_right_recall(recall, coming) })
    and recalls.sorted((a, b) => @day_of(a) < @day_of(b))
}

// It's the loan's answer at the first meeting that it can still make, and the day to send it.
pub spec fn Terms.is_right_recall(self, recall: Standing, coming: [Meeting]) -> Bool {
  meeting = coming.filter(each => @can_make(recall.loan, each)).first() else return false
  @has_right_answer(recall, meeting) and @has_right_send_day(recall)
}

pub spec fn Terms.day_of(self, recall: Standing) -> Int {
  time.epoch_day(if recall.answer is :due_on(date) { date } else { @today })
}

// A recall to send has a send day exactly if there's a margin.
pub spec fn Terms.has_right_send_day(self, recall: Standing) -> Bool {
  margin = @margin else return recall.send_day is none
  send_day = recall.send_day else return false
  send_day.is_right(@calendar, margin, time.epoch_day(@today), @day_of(recall))
}

// The reports are the same, apart from the send days of their recalls to send.
pub spec fn differ_only_in_send_days(report: BookReport, plain: BookReport) -> Bool {
  report == BookReport { ..plain, to_send: report.to_send }
    and report.to_send.size == plain.to_send.size
    and every i, recall in report.to_send {
      recall == Standing { ..plain.to_send[i], send_day: recall.send_day }
    }
}

// The calendar covers every day that an answer rests on: those up to each coming record date, from
// today and from each recall that was sent for that meeting.
pub spec fn is_covered(
  holidays: [Date],
  loans: [BookLoan],
  meetings: [Meeting],
  today: Date,
) -> Bool {
  every meeting in meetings {
    coverage.covers(holidays, today, meeting.record_date) and every entry in loans {
      if belongs(entry, meeting, today) and entry.recalled_on is some(sent) {
        coverage.covers(holidays, sent, meeting.record_date)
      }
    }
  }
}
