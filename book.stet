// Plans the whole loan book against a list of meetings.

must only panic explicitly

import time { Date }
import ./schedule { Loan, Name }

// A shareholder meeting, as one row of a meetings file gives it.
pub data Meeting { id: Name, security: Name, record_date: Date }

// A loan, and the day on which its recall was sent, if it has been.
pub data BookLoan { loan: Loan, recalled_on: Date? }
