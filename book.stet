// Plans the whole loan book against a list of meetings.

must only panic explicitly

import time { Date }
import ./answer { Answer, Timetable }
import ./calendar { Calendar, DateRange }
import ./message { printable }
import ./schedule { Loan, Name, NoNoticePeriod }

// A shareholder meeting, as one row of a meetings file gives it.
pub data Meeting { id: Name, security: Name, record_date: Date }

Meeting is Shown {
  fn text(self) -> Text {
    printable("{@id}, {@security} with record date {@record_date}")
  }
}

// A loan, and the day on which its recall was sent, if it has been.
pub data BookLoan { loan: Loan, recalled_on: Date? }

BookLoan is Shown {
  fn text(self) -> Text {
    sent = if @recalled_on is some(date) { ", recalled on {date}" } else { "" }
    printable("{@loan.id}, {@loan.shares} {@loan.security} with {@loan.borrower}{sent}")
  }
}

pub spec fn were_sent_by(loans: [BookLoan], today: Date) -> Bool {
  every entry in loans {
    if entry.recalled_on is some(sent) { sent <= today }
  }
}

// A loan's answer at one of its meetings.
pub data Standing { loan: BookLoan, meeting_id: Name, answer: Answer }

Standing is Shown {
  fn text(self) -> Text { "{@loan}: {@answer} for {printable(@meeting_id)}" }
}

// The day of a recall that's to be sent.
fn Standing.day(self, today: Date) -> Date {
  if @answer is :due_on(date) { date } else { today }
}

// A coming meeting, its loans in the files' order, and their shares by answer. No list is long
// enough for its shares to overflow an i128.
pub data MeetingPlan {
  meeting: Meeting,
  loans: List<Standing>,
  on_their_way: i128,
  // The shares that are due today or later.
  still_to_recall: i128,
  too_late: i128,
}

MeetingPlan is Shown {
  fn text(self) -> Text {
    "{@meeting}: {@on_their_way} on their way, {@still_to_recall} still to recall, "
      + "{@too_late} too late"
  }
}

// Where every loan stands at each of its meetings.
pub data BookReport {
  // The coming meetings by record date, with ties in the file's order.
  meetings: List<MeetingPlan>,
  // Those of their loans that are due today or too late, in the same order.
  urgent: List<Standing>,
  // Each loan that has a recall day, at the first meeting that gives its earliest one. They're in
  // order of that day, and then in the files' order.
  to_send: List<Standing>,
  // The loans that have no coming meeting, in the files' order.
  no_meeting: List<BookLoan>,
  // The meetings whose record dates are before today, in the file's order.
  passed: List<Meeting>,
}

fn Meeting.is_coming(self, today: Date) -> Bool { @record_date >= today }

// The days that the calendar has to cover, or none if no meeting is coming.
pub fn days_needed(loans: [BookLoan], meetings: [Meeting], today: Date) -> DateRange? {
  coming = meetings.filter(meeting => meeting.is_coming(today))
  last = try coming.map(meeting => meeting.record_date).max()

  securities = Set.of(coming.map(meeting => meeting.security))
  var first = today
  for entry in loans {
    if entry.recalled_on is some(sent) and sent < first and securities.has(entry.loan.security) {
      first = sent
    }
  }

  DateRange { first, last }
}

pub fn plan(
  loans: [BookLoan],
  meetings: [Meeting],
  calendar: Calendar,
  notice_days: Map<Text, Size>,
  today: Date,
) -> BookReport fails NoNoticePeriod {
  if loans.first_where(entry => not notice_days.has(entry.loan.borrower)) is some(entry) {
    fail NoNoticePeriod { borrower: entry.loan.borrower, loan_id: entry.loan.id }
  }

  passed = meetings.filter(meeting => not meeting.is_coming(today))
  days = days_needed(loans, meetings, today)
    else return BookReport { meetings: [], urgent: [], to_send: [], no_meeting: loans, passed }
  planner = Planner { timetable: Timetable(calendar, days.first, days.last), notice_days, today }

  var coming = meetings.filter(meeting => meeting.is_coming(today))
  coming.sort_by_int(meeting => meeting.record_date.day_number())
  meetings_of = coming.group_by(meeting => meeting.security)
  plans = planner.plan_meetings(coming, loans)

  var to_send = loans.filter_map(entry => {
    planner.first_recall(entry, meetings_of.get(entry.loan.security) else [])
  })

  to_send.sort_by_int(standing => standing.day(today).day_number())

  BookReport {
    urgent: plans.flat_map(each => urgent_of(each.loans)),
    meetings: plans,
    to_send,
    no_meeting: loans.filter(entry => not meetings_of.has(entry.loan.security)),
    passed,
  }
}

fn urgent_of(standings: [Standing]) -> List<Standing> {
  standings.filter(standing => standing.answer is :too_late | :due_today)
}

// What every answer depends on, besides its loan and its meeting.
type Planner { timetable: Timetable, notice_days: Map<Text, Size>, today: Date }

fn Planner.plan_meetings(self, coming: [Meeting], loans: [BookLoan]) -> List<MeetingPlan> {
  loans_of = loans.group_by(entry => entry.loan.security)
  coming.map(meeting => @plan_meeting(meeting, loans_of.get(meeting.security) else []))
}

fn Planner.plan_meeting(self, meeting: Meeting, loans: [BookLoan]) -> MeetingPlan {
  var standings = List<Standing>()
  var on_their_way: i128 = 0, still_to_recall: i128 = 0, too_late: i128 = 0
  for entry in loans {
    standing = @standing(entry, meeting)
    match standing.answer {
      :on_its_way => on_their_way += entry.loan.shares
      :due_today | :due_on(_) => still_to_recall += entry.loan.shares
      :too_late => too_late += entry.loan.shares
    }

    standings.push(standing)
  }

  MeetingPlan { meeting, loans: standings, on_their_way, still_to_recall, too_late }
}

// The meetings are in order of record date, and a later one never gives an earlier day.
fn Planner.first_recall(self, entry: BookLoan, meetings: [Meeting]) -> Standing? {
  for meeting in meetings {
    standing = @standing(entry, meeting)
    if standing.answer is :due_today | :due_on(_) { return standing }
  }

  none
}

fn Planner.standing(self, entry: BookLoan, meeting: Meeting) -> Standing {
  lead = @notice_days[entry.loan.borrower] + entry.loan.settlement_days
  answer = @timetable.answer(lead, entry.recalled_on, meeting.record_date, @today)
  Standing { loan: entry, meeting_id: meeting.id, answer }
}
