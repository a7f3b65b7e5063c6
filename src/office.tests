const nine_to_five = Hours { opens: 9 * 60, closes: 17 * 60 }
const monday_to_friday = [true, true, true, true, true, false, false]

fn date(text: Str) -> time.Date { time.Date.parse(text) else panic("not a date") }

fn minute_of(text: Str) -> Int {
  (time.parse("{text}:00Z") else panic("not a time")).seconds() / 60
}

fn Office.between(self, from: Str, to: Str) -> Int {
  @minutes_before(minute_of(to)) - @minutes_before(minute_of(from))
}

// 2024-03-01 was a Friday.
test "nights and weekends aren't counted" {
  office = Office(nine_to_five, monday_to_friday, [])
  expect office.between("2024-03-01T09:00", "2024-03-01T17:00") == 480
  expect office.between("2024-03-01T17:00", "2024-03-04T09:00") == 0
  expect office.between("2024-03-01T16:59", "2024-03-04T09:01") == 2
  expect office.between("2024-01-01T00:00", "2025-01-01T00:00") == 262 * 480
  expect office.between("1969-12-31T16:00", "1970-01-01T10:00") == 120
  expect office.between("9999-12-31T00:00", "9999-12-31T23:59") == 480
}

test "a holiday is taken away once, and only from a working day" {
  holidays = ["2024-03-05", "2024-03-02", "2024-03-04", "2024-03-05"].map(text => date(text))
  office = Office(nine_to_five, monday_to_friday, holidays)
  expect office.between("2024-03-01T16:00", "2024-03-06T10:00") == 120
  expect office.between("2024-03-04T10:00", "2024-03-04T12:00") == 0
}

test "it agrees with a count of the hours, one at a time" (week: Week, days_off: List<u8>) {
  holidays = days_off.map(n => time.Date.from_day_number(Int(n) % 20 - 10))
  office = Office(nine_to_five, week, holidays)
  var counted = 0
  for hour in -240..240 {
    expect office.minutes_before(hour * 60) - office.minutes_before(-240 * 60) == counted
    moment = Moment.from_seconds(hour * 3600)
    day = time.date(moment)
    if week[day.weekday() - 1]
        and not holidays.has(day)
        and 9 <= time.time_of_day(moment).hour < 17 {
      counted += 60
    }
  }
}
