// Answers each loan at each of its meetings, and picks the recalls to send.

must only panic explicitly

import time { Date }
import ./agenda { Agenda }
import ./answer
import ./deadline { Timetable }
import ./lemmas
import ./loan { BookLoan }
import ./meeting { Meeting }
import ./report { BookReport, MeetingPlan, Standing }
import ./terms { Terms }

// What every answer depends on, besides its loan and its meeting.
pub data Planner { timetable: Timetable, notice_days: Map<Text, Size>, today: Date }

// A planner is never given the margin, so that can't change any answer.
pub spec fn Planner.terms(self) -> Terms {
  Terms { calendar: @timetable.calendar, notice_days: @notice_days, today: @today, margin: none }
}

// The loan's borrower has a notice period, and the timetable has every day that its answer needs.
spec fn Planner.can_answer(self, entry: BookLoan, meeting: Meeting) -> Bool {
  @notice_days.has(entry.loan.borrower)
    and @timetable.first <= (entry.recalled_on else @today)
    and @timetable.first <= @today <= @timetable.last
    and meeting.record_date <= @timetable.last
}

pub spec fn Planner.can_answer_all(self, coming: [Meeting], loans: [BookLoan]) -> Bool {
  every meeting in coming {
    every entry in loans {
      if entry.loan.security == meeting.security { @can_answer(entry, meeting) }
    }
  }
}

// The whole report, without send days.
pub fn Planner.report(self, agenda: Agenda, loans: [BookLoan]) -> BookReport {
  proved require agenda.today == @today and @can_answer_all(agenda.coming, loans)
  claim @terms().is_right(result, loans, agenda.meetings)

  passed = agenda.passed()
  if agenda.coming.is_empty() {
    return BookReport { meetings: [], urgent: [], to_send: [], no_meeting: loans, passed }
  }

  plans = @plan_meetings(agenda.coming, loans)
  BookReport {
    urgent: urgent_of(plans),
    meetings: plans,
    to_send: @recalls_to_send(agenda.coming, loans),
    no_meeting: loans.filter(entry => not agenda.has_meeting(entry)),
    passed,
  }
}

fn urgent_of(plans: [MeetingPlan]) -> List<Standing> {
  claim result == plans.flat_map(each => terms.urgent_loans(each))

  plans.flat_map(
    each => each.loans.filter(standing => standing.answer is :too_late | :due_today | :overdue)
  )
}

fn Planner.plan_meetings(self, coming: [Meeting], loans: [BookLoan]) -> List<MeetingPlan> {
  proved require @can_answer_all(coming, loans)
  claim result.map(each => each.meeting) == coming
  claim every each in result { @terms().is_right_plan(each, loans) }

  loans_of = loans.group_by(entry => entry.loan.security)
  prove every meeting in coming {
    (loans_of.get(meeting.security) else [])
      == loans.filter(entry => entry.loan.security == meeting.security)
  }

  coming.map(meeting => @plan_meeting(meeting, loans_of.get(meeting.security) else []))
}

fn Planner.plan_meeting(self, meeting: Meeting, loans: [BookLoan]) -> MeetingPlan {
  proved require every entry in loans { @can_answer(entry, meeting) }
  claim result.meeting == meeting and result.loans.map(standing => standing.loan) == loans
  claim every standing in result.loans { @terms().is_right_standing(standing, meeting) }
  claim terms.has_right_totals(result)

  var standings = List<Standing>()
  var on_their_way: i128 = 0, still_to_recall: i128 = 0, too_late: i128 = 0, overdue: i128 = 0
  for entry in loans {
    standing = @standing(entry, meeting)
    match standing.answer {
      :on_its_way => on_their_way += entry.loan.shares
      :due_today | :due_on(_) => still_to_recall += entry.loan.shares
      :too_late => too_late += entry.loan.shares
      :overdue => overdue += entry.loan.shares
    }

    standings.push(standing)
  }

  MeetingPlan { meeting, loans: standings, on_their_way, still_to_recall, too_late, overdue }
}

fn Planner.recalls_to_send(self, coming: [Meeting], loans: [BookLoan]) -> List<Standing> {
  proved require @can_answer_all(coming, loans)
  claim @terms().are_right_recalls(result, loans, coming)

  meetings_of = coming.group_by(meeting => meeting.security)
  var recalls = List<Standing>()
  for at, entry in loans {
    invariant recalls.map(recall => recall.loan)
      == loans[..at].filter(each => @terms().can_make_any(each, coming))
    invariant every recall in recalls { @terms().is_right_recall(recall, coming) }

    meetings = meetings_of.get(entry.loan.security) else []
    prove meetings == coming.filter(meeting => meeting.security == entry.loan.security)
    proof lemmas.only_own_meetings_count(@terms(), entry, coming)
    if @first_recall(entry, meetings) is some(recall) { recalls.push(recall) }
  }

  recalls.sort_by_int(recall => recall.day(@today).day_number())
  recalls
}

// The meetings are in order of record date, and a later one never gives an earlier day.
fn Planner.first_recall(self, entry: BookLoan, meetings: [Meeting]) -> Standing? {
  proved require every meeting in meetings {
    @can_answer(entry, meeting) and meeting.security == entry.loan.security
  }

  claim (result is not none) == @terms().can_make_any(entry, meetings)
  claim if result is some(recall) {
    recall.loan == entry and @terms().is_right_recall(recall, meetings)
  }

  for at, meeting in meetings {
    invariant every each in meetings[..at] { not @terms().can_make(entry, each) }

    standing = @standing(entry, meeting)
    if standing.answer is :due_today | :due_on(_) { return standing }
  }

  none
}

fn Planner.standing(self, entry: BookLoan, meeting: Meeting) -> Standing {
  proved require @can_answer(entry, meeting)
  claim result.loan == entry and @terms().is_right_standing(result, meeting)
  claim (result.answer is :due_today | :due_on(_))
    == (entry.recalled_on is none and @terms().is_in_time(entry, time.epoch_day(@today), meeting))

  lead = u64(@notice_days[entry.loan.borrower] + entry.loan.settlement_days)
  Standing {
    loan: entry,
    meeting_id: meeting.id,
    answer: answer.find(@timetable, lead, entry.recalled_on, meeting.record_date, @today),
  }
}
