import ./helpers { date }
import ./loan { Loan }

test "each part of the report is one line that's safe to print, whatever its text" (text: Name) {
  day = date("2027-01-13")
  meeting = Meeting { id: text, security: text, record_date: day }
  loan = BookLoan {
    loan: Loan { id: text, borrower: text, security: text, shares: 1, settlement_days: 1 },
    recalled_on: day,
  }

  plan = MeetingPlan {
    meeting,
    loans: [],
    on_their_way: 0,
    still_to_recall: 0,
    too_late: 0,
    overdue: 0,
  }

  line = each(
    "{meeting}",
    "{loan}",
    "{Standing { loan, meeting_id: text, answer: :on_its_way }}",
    "{plan}",
  )

  expect not line.chars.any(char => char.is_unsafe_to_print())
}
