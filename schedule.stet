// Gives each loan its deadline, and picks out the urgent ones.

must only panic explicitly

import time { Date }
import ./calendar { Calendar }
import ./deadline { Deadline, Timetable }
import ./loan { Loan, NoNoticePeriod }
import ./message { printable }

// A loan, and when it has to be recalled.
pub data Recall { loan: Loan, deadline: Deadline }

Recall is Shown {
  fn text(self) -> Text {
    printable("{@loan.id}, {@loan.shares} {@loan.security} with {@loan.borrower}: {@deadline}")
  }
}

// When each loan has to be recalled for one record date.
pub data Report {
  // One for each loan, in the order that the loans were given.
  recalls: List<Recall>,
  // Those of `recalls` that are due today or too late, in the same order.
  urgent: List<Recall>,
}

pub fn plan(
  loans: [Loan],
  take calendar: Calendar,
  record_date: Date,
  notice_days: Map<Text, Size>,
  today: Date,
) -> Report fails NoNoticePeriod {
  claim terminates
  claim fails == loans.any(loan => not notice_days.has(loan.borrower))
  claim if succeeds {
    result.recalls.size == loans.size and every i, recall in result.recalls {
      recall.loan == loans[i] and is_right(recall, calendar, record_date, notice_days, today)
    }
  }

  claim if succeeds {
    result.urgent == result.recalls.filter(recall => recall.deadline is :too_late | :due_today)
  }

  timetable = Timetable(calendar, today, record_date)
  (record_day, today_number) = (record_date.day_number(), today.day_number())
  var recalls = List<Recall>()
  for loan in loans {
    notice = notice_days.get(loan.borrower)
      else fail NoNoticePeriod { borrower: loan.borrower, loan_id: loan.id }
    lead = u64(notice + loan.settlement_days)
    recalls.push(Recall { loan, deadline: timetable.deadline(lead, record_day, today_number) })
  }

  urgent = recalls.filter(recall => recall.deadline is not :due_on(_))
  Report { recalls, urgent }
}

// Whether a loan has the right deadline for its own settlement period and its borrower's notice.
pub spec fn is_right(
  recall: Recall,
  calendar: Calendar,
  record_date: Date,
  notice_days: Map<Text, Size>,
  today: Date,
) -> Bool {
  notice = notice_days.get(recall.loan.borrower) else return false
  lead = notice + recall.loan.settlement_days
  recall.deadline.is_right(calendar, lead, time.epoch_day(today), time.epoch_day(record_date))
}
