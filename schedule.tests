import ./helpers { WinterDay, around_new_year, date }
import ./model { counted_deadline }

fn loan(id: Str, borrower: Str, settlement_days: Size) -> Loan {
  Loan { id, borrower, security: "ACME", shares: 100, settlement_days }
}

// Monday, January 18 is a holiday.
fn deadline_for(notice: Size, settlement: Size, today: Str, record_date: Str) -> Deadline {
  calendar = Calendar([date("2027-01-18")])
  notice_days = Map<Text, Size>.of_pairs([("Ash", notice)])
  loans = [loan("L1", "Ash", settlement)]
  plan(loans, calendar, date(record_date), notice_days, date(today)).recalls[0].deadline
}

test "notice and settlement are counted back over a weekend and a holiday" {
  expect deadline_for(2, 1, "2027-01-07", "2027-01-20") == :due_on(date("2027-01-14"))
}

test "a deadline is ahead, then today, then too late" {
  expect deadline_for(2, 1, "2027-01-13", "2027-01-20") == :due_on(date("2027-01-14"))
  expect deadline_for(2, 1, "2027-01-14", "2027-01-20") == :due_today
  expect deadline_for(2, 1, each("2027-01-15", "2027-01-21"), "2027-01-20") == :too_late
}

test "a deadline before a weekend is the Friday" {
  expect deadline_for(0, 1, "2027-01-07", "2027-01-19") == :due_on(date("2027-01-15"))
  expect deadline_for(0, 1, each("2027-01-16", "2027-01-18"), "2027-01-19") == :too_late
}

test "shares have to settle before a record date that isn't a business day" {
  record_date = each("2027-01-16", "2027-01-17", "2027-01-18")
  expect deadline_for(0, 0, "2027-01-07", record_date) == :due_on(date("2027-01-15"))
  expect deadline_for(1, 1, "2027-01-07", record_date) == :due_on(date("2027-01-13"))
}

test "the longest periods are just too late" {
  expect deadline_for(1 << 56, 1 << 56, "2027-01-07", "2027-01-20") == :too_late
}

test "each loan uses its own borrower's notice, and the urgent ones are listed in order" {
  loans = [loan("L1", "Elm", 1), loan("L2", "Ash", 1), loan("L3", "Ash", 2), loan("L4", "Elm", 2)]
  notice_days = Map<Text, Size>.of_pairs([("Ash", 0), ("Elm", 2), ("Oak", 9)])
  report = plan(loans, Calendar([]), date("2027-01-12"), notice_days, date("2027-01-07"))

  expect report.recalls.map(recall => "{recall.loan.id}: {recall.deadline}")
    == ["L1: recall today", "L2: recall by 2027-01-11", "L3: recall by 2027-01-08", "L4: too late"]
  expect report.urgent.map(recall => recall.loan.id) == ["L1", "L4"]
}

test "a borrower with no notice period is refused" {
  notice_days = Map<Text, Size>.of_pairs([("Ash", 1)])
  loans = [loan("L1", "Ash", 1), loan("L2", "ash", 1)]
  expect plan(
    loans,
    Calendar([]),
    date("2027-01-20"),
    notice_days,
    date("2027-01-07"),
  ) fails NoNoticePeriod { borrower: "ash", loan_id: "L2" }
}

test "a recall prints as one line, with only what's unsafe escaped" {
  recall = Recall { loan: loan("L\t1", "Frêne \"\u{202e}\"", 1), deadline: :too_late }
  expect "{recall}" == `L\u{9}1, 100 ACME with Frêne "\u{202e}": too late`
}

type Period = Int where 0 <= it <= 8

test "a deadline agrees with counting forward from every day" (
  today_offset: WinterDay,
  record_offset: WinterDay,
  holiday_offsets: List<WinterDay>,
  notice: Period,
  settlement: Period,
) {
  (today, record_date) = (around_new_year(today_offset), around_new_year(record_offset))
  holidays = holiday_offsets.map(offset => around_new_year(offset))
  expected = counted_deadline(today, record_date, holidays, notice, settlement)

  notice_days = Map<Text, Size>.of_pairs([("Ash", notice)])
  report =
    plan([loan("L1", "Ash", settlement)], Calendar(holidays), record_date, notice_days, today)
  expect report.recalls[0].deadline == expected
  expect report.urgent.is_empty() == (expected is :due_on(_))
}
