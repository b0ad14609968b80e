// A plain model of a deadline, and of the whole book's report. It counts forward on real dates, and
// tries every day as the recall day, so it shares nothing with the countdown that it checks.

import time { Date }
import ./answer { Answer }
import ./deadline { Deadline }
import ./loan { BookLoan }
import ./margin { SendDay }
import ./meeting { Meeting }
import ./report { BookReport, MeetingPlan, Standing }

pub fn counted_deadline(
  today: Date,
  record_date: Date,
  holidays: [Date],
  notice: Int,
  settlement: Int,
) -> Deadline {
  var latest = Deadline.too_late
  for day in today.through(record_date) {
    notice_ends = business_days_after(day, notice, holidays)
    if business_days_after(notice_ends, settlement, holidays) <= record_date {
      latest = if day == today { :due_today } else { :due_on(day) }
    }
  }

  latest
}

pub fn counted_answer(
  today: Date,
  record_date: Date,
  holidays: [Date],
  notice: Int,
  settlement: Int,
  recalled_on: Date?,
) -> Answer {
  if recalled_on is some(sent) {
    settles = business_days_after(business_days_after(sent, notice, holidays), settlement, holidays)
    if settles < today { return :overdue }
    return if settles <= record_date { :on_its_way } else { :too_late }
  }

  match counted_deadline(today, record_date, holidays, notice, settlement) {
    :too_late => :too_late
    :due_today => :due_today
    :due_on(day) => :due_on(day)
  }
}

// The first business day from today on that's no more than `margin` of them before the deadline.
pub fn counted_send_day(today: Date, deadline: Date, holidays: [Date], margin: Int) -> SendDay {
  var day = first_open_day(today, holidays)
  while business_days_after(day, margin, holidays) < deadline {
    day = business_days_after(day, 1, holidays)
  }

  if day == today { :today } else { :on(day) }
}

// Goes through the days to put things in order, and tries every loan against every meeting.
pub fn counted_book(
  loans: [BookLoan],
  meetings: [Meeting],
  holidays: [Date],
  notice_days: Map<Text, Size>,
  today: Date,
  margin: Int?,
) -> BookReport {
  var report = BookReport { meetings: [], urgent: [], to_send: [], no_meeting: [], passed: [] }

  report.passed = meetings.filter(meeting => meeting.record_date < today)

  days = today.through(meetings.map(meeting => meeting.record_date).max() else today)
  var by_loan = List.filled(loans.size, List<Standing>())
  for meeting in days.flat_map(day => meetings.filter(each => each.record_date == day)) {
    var plan = MeetingPlan {
      meeting,
      loans: [],
      on_their_way: 0,
      still_to_recall: 0,
      too_late: 0,
      overdue: 0,
    }

    for n, entry in loans {
      if entry.loan.security != meeting.security { continue }
      (notice, settlement) = (notice_days[entry.loan.borrower], entry.loan.settlement_days)
      answer =
        counted_answer(today, meeting.record_date, holidays, notice, settlement, entry.recalled_on)
      standing = Standing { loan: entry, meeting_id: meeting.id, answer }

      plan.loans.push(standing)
      by_loan[n].push(standing)
      if answer is :on_its_way { plan.on_their_way += entry.loan.shares }
      if answer is :due_today | :due_on(_) { plan.still_to_recall += entry.loan.shares }
      if answer is :too_late { plan.too_late += entry.loan.shares }
      if answer is :overdue { plan.overdue += entry.loan.shares }
      if answer is :due_today | :too_late | :overdue { report.urgent.push(standing) }
    }

    report.meetings.push(plan)
  }

  var is_sent = List.filled(loans.size, false)
  for day in days {
    due: Answer = if day == today { :due_today } else { :due_on(day) }
    for n, standings in by_loan {
      if not is_sent[n] and standings.first_where(each => each.answer == due) is some(standing) {
        send_day = margin.map(count => counted_send_day(today, day, holidays, count))
        report.to_send.push(Standing { ..standing, send_day })
        is_sent[n] = true
      }
    }
  }

  for n, entry in loans {
    if by_loan[n].is_empty() { report.no_meeting.push(entry) }
  }

  report
}

pub fn is_covered(day: Date, holidays: [Date]) -> Bool {
  holidays.any(holiday => holiday <= day) and holidays.any(holiday => holiday >= day)
}

fn business_days_after(from: Date, count: Int, holidays: [Date]) -> Date {
  var day = first_open_day(from, holidays)
  for _ in 0..count { day = first_open_day(next_day(day), holidays) }
  day
}

fn first_open_day(from: Date, holidays: [Date]) -> Date {
  var day = from
  while day.weekday() is 6 | 7 or holidays.has(day) { day = next_day(day) }
  day
}

fn next_day(day: Date) -> Date { day.plus_days(1) else panic("the tests stay far from 9999") }
