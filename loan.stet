// A loan as each call sees it, and the error for one whose borrower has no notice period.

must only panic explicitly

import time { Date }
import ./message { printable }

pub type Name = Text where not it.is_blank(), "can't be blank"

// Shares that are out on loan, as one row of a loan file gives them.
pub data Loan {
  id: Name,
  borrower: Name,
  security: Text,
  shares: Size,
  // The business days that a return takes to settle, once the borrower's notice has run out.
  settlement_days: Size,
}

// A loan, and the day on which its recall was sent, if it has been.
pub data BookLoan { loan: Loan, recalled_on: Date? }

BookLoan is Shown {
  fn text(self) -> Text {
    sent = if @recalled_on is some(date) { ", recalled on {date}" } else { "" }
    printable("{@loan.id}, {@loan.shares} {@loan.security} with {@loan.borrower}{sent}")
  }
}

// A loan's borrower isn't among the notice periods.
pub data NoNoticePeriod { borrower: Text, loan_id: Text }

NoNoticePeriod is Shown {
  fn text(self) -> Text {
    printable("no notice period for {@borrower}, who has loan {@loan_id}")
  }
}
