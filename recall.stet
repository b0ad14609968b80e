// The calls that Rust makes. They read the fund's files, and find the latest day to recall lent
// shares so that they're back in time to vote: `plan_book` for each meeting in a list, and
// `plan_recalls` for one record date.

must only panic explicitly

import time { Date }
import ./book
import ./calendar { Calendar }
import ./coverage { DatesNotCovered }
import ./input { Malformed, Unreadable }
import ./loan { BookLoan, Loan, NoNoticePeriod }
import ./planner { Planner }
import ./report { BookReport }
import ./schedule { Report }
import ./spelling { Spellings }
import ./terms { Terms }

// Reads the loan files and the holiday calendar, and finds the latest day to recall each loan so
// that its shares settle by `record_date`.
//
// `notice_days` has each borrower's notice period in business days, and `today` is the date in the
// market where the shares settle. The calendar has to cover every day from then to `record_date`,
// and it covers those from the earliest date that it lists to the latest. The first problem that's
// found fails the whole call, since a report that left a loan out would look complete.
export fn plan_recalls(
  loan_files: [Text],
  holiday_file: Str,
  record_date: Date,
  notice_days: Map<Text, Size>,
  today: Date,
) waits -> Report fails Unreadable | Malformed | DatesNotCovered | NoNoticePeriod {
  claim never panics
  claim never uses files except [files.read]
  claim if succeeds {
    any input.read_holidays(file) returned holidays {
      file == holiday_file
        and coverage.covers(holidays, today, record_date)
        and every recall in result.recalls {
          schedule.is_right(recall, Calendar(holidays), record_date, notice_days, today)
        }
    }
  }

  claim if succeeds {
    result.urgent == result.recalls.filter(recall => recall.deadline is :too_late | :due_today)
  }

  // Every loan file is read, in order, and the report has all of their loans and no others.
  claim before input.read_loans(file) { loan_files.get(input.read_loans.calls.size) == file }
  claim if succeeds {
    input.read_loans.calls.size == loan_files.size
      and result.recalls.map(recall => recall.loan)
        == input.read_loans.calls.flat_map(call => call.result else [])
  }

  // No problem is passed over, and nothing else is refused.
  claim before input.read_holidays(file) { file == holiday_file }
  claim fails
    == (input.read_holidays failed _
      or lacks_coverage(today, record_date)
      or input.read_loans failed _
      or lacks_notice(notice_days))

  holidays = input.read_holidays(holiday_file)
  coverage.check(holiday_file, holidays, today, record_date)

  var loans = List<Loan>()
  for file in loan_files {
    invariant loans == input.read_loans.calls.flat_map(call => call.result else [])
    invariant loans.any(loan => not notice_days.has(loan.borrower)) == lacks_notice(notice_days)

    loans.append(input.read_loans(file))
  }

  schedule.plan(loans, Calendar(holidays), record_date, notice_days, today)
}

// Whether the calendar that has been read leaves a day uncovered.
spec fn lacks_coverage(today: Date, record_date: Date) -> Bool {
  any input.read_holidays returned holidays { not coverage.covers(holidays, today, record_date) }
}

// Whether a loan that has been read has a borrower with no notice period.
spec fn lacks_notice(notice_days: Map<Text, Size>) -> Bool {
  any input.read_loans returned loans { loans.any(loan => not notice_days.has(loan.borrower)) }
}

// Plans every loan against each coming meeting for its security, and counts the recalls that the
// loan files say were sent. It takes a meetings file where `plan_recalls` takes a record date.
//
// A loan is malformed if its security differs from a coming meeting's only in case or in blanks.
//
// If any meeting is coming, the calendar has to cover every day up to the latest record date. That
// starts from today, or from the earliest recall that was sent for a loan that has a meeting.
//
// With a `margin`, each recall to send also has a send day, which is that many business days before
// its deadline. If that day has passed, it's the first business day from today on.
export fn plan_book(
  loan_files: [Text],
  holiday_file: Str,
  meetings_file: Str,
  notice_days: Map<Text, Size>,
  today: Date,
  margin: u64? = none,
) waits -> BookReport fails Unreadable | Malformed | DatesNotCovered | NoNoticePeriod {
  claim never panics
  claim never uses files except [files.read]
  claim if succeeds {
    any input.read_holidays returned holidays {
      any input.read_meetings returned meetings {
        terms.is_covered(holidays, loans_read(), meetings, today)
          and Terms { calendar: Calendar(holidays), notice_days, today, margin }.is_right(
            result,
            loans_read(),
            meetings,
          )
      }
    }
  }

  // No loan misses a meeting for the case of a letter, or for a blank.
  claim if succeeds { terms.has_alike_loans(result, loans_read()) }

  // A margin adds the send days to a report that was planned without it, and changes nothing else.
  claim if succeeds {
    any Planner.report returned plain { terms.differ_only_in_send_days(result, plain) }
  }

  // The files that are read are those that were given, and every loan file is, in order.
  claim before input.read_holidays(file) { file == holiday_file }
  claim before input.read_meetings(file) { file == meetings_file }
  claim before input.read_book_loans(file, day, _) {
    loan_files.get(input.read_book_loans.calls.size) == file and day == today
  }

  claim before input.read_book_loans(_, _, spellings) {
    any input.read_meetings returned meetings { spellings.are_of(meetings, today) }
  }

  claim if succeeds { input.read_book_loans.calls.size == loan_files.size }

  // No problem is passed over, and nothing else is refused.
  claim fails
    == (input.read_holidays failed _
      or input.read_meetings failed _
      or input.read_book_loans failed _
      or book_lacks_coverage(today)
      or loans_read().any(entry => not notice_days.has(entry.loan.borrower)))

  holidays = input.read_holidays(holiday_file)
  meetings = input.read_meetings(meetings_file)
  spellings = Spellings(meetings, today)

  var loans = List<BookLoan>()
  for file in loan_files {
    invariant loans == loans_read()

    loans.append(input.read_book_loans(file, today, spellings))
  }

  book.plan(loans, meetings, holidays, holiday_file, notice_days, today, margin)
}

// The loans of every file that `plan_book` has read, in order.
spec fn loans_read() -> List<BookLoan> {
  input.read_book_loans.calls.flat_map(call => call.result else [])
}

spec fn book_lacks_coverage(today: Date) -> Bool {
  any input.read_holidays returned holidays {
    any input.read_meetings returned meetings {
      not terms.is_covered(holidays, loans_read(), meetings, today)
    }
  }
}

// Reads a date written as YYYY-MM-DD, as in the holiday calendar. Returns none for anything else.
export fn parse_date(text: Str) -> Date? {
  claim never panics
  claim result == time.parsed_date(text)

  Date.read(text)
}
