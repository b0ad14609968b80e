import ./helpers { after, date }
import ./model { counted_answer, counted_send_day }

// Monday, January 18 is a holiday.
fn sample_timetable() -> Timetable {
  Timetable(Calendar([date("2027-01-18")]), date("2027-01-01"), date("2027-02-15"))
}

fn answer_for(lead: u64, recalled_on: Str?, record_date: Str, today: Str) -> Text {
  timetable = sample_timetable()
  "{find(timetable, lead, recalled_on.map(day => date(day)), date(record_date), date(today))}"
}

test "a loan that isn't recalled is ahead, then due today, then too late" {
  expect answer_for(2, none, "2027-01-20", "2027-01-14") == "recall by 2027-01-15"
  expect answer_for(2, none, "2027-01-20", "2027-01-15") == "recall today"
  expect answer_for(2, none, "2027-01-20", each("2027-01-16", "2027-01-20")) == "too late"
}

test "a loan that was recalled in time stays on its way" {
  today = each("2027-01-15", "2027-01-16", "2027-01-20")
  expect answer_for(2, "2027-01-15", "2027-01-20", today) == "on its way"
}

test "a recall that takes no days is overdue the day after it's sent" {
  expect answer_for(0, "2027-01-15", "2027-01-20", "2027-01-15") == "on its way"
  expect answer_for(0, "2027-01-15", "2027-01-20", "2027-01-16") == "overdue"
}

test "nothing is overdue on the earliest date that there is" {
  (today, record_date) = (date("0000-01-01"), date("0000-01-03"))
  timetable = Timetable(Calendar([]), today, record_date)
  expect find(timetable, 0, today, record_date, today) is :on_its_way
}

test "a recall that was sent on a closed day counts from the next business day" {
  sent = each("2027-01-16", "2027-01-18")
  expect answer_for(2, sent, "2027-01-20", "2027-01-19") == "too late"
  expect answer_for(1, sent, "2027-01-20", "2027-01-19") == "on its way"
  expect answer_for(0, sent, "2027-01-18", "2027-01-18") == "too late"
}

test "the longest periods are too late, whether or not a recall was sent" {
  expect answer_for(1 << 57, none, "2027-01-20", "2027-01-07") == "too late"
  expect answer_for(1 << 57, "2027-01-01", "2027-01-20", "2027-01-07") == "too late"
}

fn send_day_for(deadline: Str, margin: u64, today: Str) -> Text {
  "{checked_send_day(sample_timetable(), date(deadline), margin, date(today))}"
}

// A thorough run damages these tests' dates, and nothing tests a `proved require` as it runs.
fn checked_send_day(timetable: Timetable, deadline: Date, margin: u64, today: Date) -> SendDay {
  require timetable.first <= today <= deadline, deadline <= timetable.last
  require timetable.calendar.is_open(deadline.day_number())

  send_day(timetable, deadline, margin, today)
}

test "a margin is counted back in business days" {
  expect send_day_for("2027-01-20", 0, "2027-01-14") == "send on 2027-01-20"
  expect send_day_for("2027-01-20", 1, "2027-01-14") == "send on 2027-01-19"
  expect send_day_for("2027-01-20", 2, "2027-01-14") == "send on 2027-01-15"
  expect send_day_for("2027-01-20", 3, "2027-01-14") == "send today"
}

test "a send day is never in the past" {
  expect send_day_for("2027-01-20", each(4, 100, u64.max_value()), "2027-01-14") == "send today"
  expect send_day_for("2027-01-14", each(0, 1), "2027-01-14") == "send today"
}

test "a send day that has passed waits for a business day" {
  today = each("2027-01-16", "2027-01-17", "2027-01-18")
  expect send_day_for("2027-01-20", each(2, u64.max_value()), today) == "send on 2027-01-19"
}

type Offset = Int where 0 <= it <= 12
type Period = Int where 0 <= it <= 5

test "an answer agrees with counting forward, however far the timetable reaches" (
  gaps: [Offset; 5],
  holiday_offsets: List<Offset>,
  notice: Period,
  settlement: Period,
) {
  first = after(date("2026-12-15"), gaps[0])
  sent = after(first, gaps[1])
  today = after(sent, gaps[2])
  record_date = after(today, gaps[3])
  holidays = holiday_offsets.map(offset => after(sent, 2 * offset))
  recalled_on = each(none, some(sent))

  timetable = Timetable(Calendar(holidays), first, after(record_date, gaps[4]))
  expect find(timetable, u64(notice + settlement), recalled_on, record_date, today)
    == counted_answer(today, record_date, holidays, notice, settlement, recalled_on)
}

test "a send day agrees with counting forward, however far the timetable reaches" (
  gaps: [Offset; 3],
  holiday_offsets: List<Offset>,
  margin: Offset,
) {
  deadline = after(date("2027-01-11"), each(0..5))
  today = after(deadline, -gaps[0])
  holidays = holiday_offsets.map(offset => after(deadline, -1 - offset))

  timetable = Timetable(Calendar(holidays), after(today, -gaps[1]), after(deadline, gaps[2]))
  expect send_day(timetable, deadline, u64(margin), today)
    == counted_send_day(today, deadline, holidays, margin)
}
