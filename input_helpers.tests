// Reads each kind of file from its bytes, for the tests of input.stet and sheet.stet.

import system { FakeDisk }
import time { Date }
import ./helpers { date, error_of }
import ./input { read_book_loans, read_holidays, read_loans, read_meetings }
import ./loan { BookLoan, Loan }
import ./meeting { Meeting }
import ./spelling { Spellings }

with Fs, Disk, FileInfo, FileControl = FakeDisk.new()

pub const line_break = "a cell has a line break, perhaps from a stray quote"

pub fn holidays_in(contents: [u8]) -> List<Date> {
  Fs.files["holidays.csv"] = contents
  read_holidays("holidays.csv")
}

pub fn loans_in(contents: [u8]) -> List<Loan> {
  Fs.files["loans.csv"] = contents
  read_loans("loans.csv")
}

pub fn meetings_in(contents: [u8]) -> List<Meeting> {
  Fs.files["meetings.csv"] = contents
  read_meetings("meetings.csv")
}

pub fn book_in(contents: [u8]) -> List<BookLoan> {
  Fs.files["loans.csv"] = contents
  today = date("2027-01-13")
  read_book_loans("loans.csv", today, Spellings([], today))
}

pub fn holiday_error(contents: [u8]) -> Text { error_of(() => holidays_in(contents)) }
pub fn loan_error(contents: [u8]) -> Text { error_of(() => loans_in(contents)) }
pub fn meeting_error(contents: [u8]) -> Text { error_of(() => meetings_in(contents)) }
pub fn book_error(contents: [u8]) -> Text { error_of(() => book_in(contents)) }
