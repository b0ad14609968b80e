import ./helpers { after, date, sample_timetable }
import ./model { counted_answer }

fn answer_for(lead: u64, recalled_on: Str?, record_date: Str, today: Str) -> Text {
  timetable = sample_timetable()
  "{find(timetable, lead, recalled_on.map(day => date(day)), date(record_date), date(today))}"
}

test "a loan that isn't recalled is ahead, then due today, then too late" {
  expect answer_for(2, none, "2027-01-20", "2027-01-14") == "recall by 2027-01-15"
  expect answer_for(2, none, "2027-01-20", "2027-01-15") == "recall today"
  expect answer_for(2, none, "2027-01-20", each("2027-01-16", "2027-01-20")) == "too late"
}

test "a loan that was recalled in time stays on its way" {
  today = each("2027-01-15", "2027-01-16", "2027-01-20")
  expect answer_for(2, "2027-01-15", "2027-01-20", today) == "on its way"
}

test "a recall that takes no days is overdue the day after it's sent" {
  expect answer_for(0, "2027-01-15", "2027-01-20", "2027-01-15") == "on its way"
  expect answer_for(0, "2027-01-15", "2027-01-20", "2027-01-16") == "overdue"
}

test "nothing is overdue on the earliest date that there is" {
  (today, record_date) = (date("0000-01-01"), date("0000-01-03"))
  timetable = Timetable(Calendar([]), today, record_date)
  expect find(timetable, 0, today, record_date, today) is :on_its_way
}

test "a recall that was sent on a closed day counts from the next business day" {
  sent = each("2027-01-16", "2027-01-18")
  expect answer_for(2, sent, "2027-01-20", "2027-01-19") == "too late"
  expect answer_for(1, sent, "2027-01-20", "2027-01-19") == "on its way"
  expect answer_for(0, sent, "2027-01-18", "2027-01-18") == "too late"
}

test "the longest periods are too late, whether or not a recall was sent" {
  expect answer_for(1 << 57, none, "2027-01-20", "2027-01-07") == "too late"
  expect answer_for(1 << 57, "2027-01-01", "2027-01-20", "2027-01-07") == "too late"
}

type Offset = Int where 0 <= it <= 12
type Period = Int where 0 <= it <= 5

test "an answer agrees with counting forward, however far the timetable reaches" (
  gaps: [Offset; 5],
  holiday_offsets: List<Offset>,
  notice: Period,
  settlement: Period,
) {
  first = after(date("2026-12-15"), gaps[0])
  sent = after(first, gaps[1])
  today = after(sent, gaps[2])
  record_date = after(today, gaps[3])
  holidays = holiday_offsets.map(offset => after(sent, 2 * offset))
  recalled_on = each(none, some(sent))

  timetable = Timetable(Calendar(holidays), first, after(record_date, gaps[4]))
  expect find(timetable, u64(notice + settlement), recalled_on, record_date, today)
    == counted_answer(today, record_date, holidays, notice, settlement, recalled_on)
}
