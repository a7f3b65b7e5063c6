import tzdata
import ./office { Hours }

const every_day = [true; 7]
const all_day = Hours { opens: 0, closes: 24 * 60 }

fn calendar_in(name: Str, hours: Hours) -> Calendar {
  Calendar(Office(hours, every_day, []), tzdata.load(name) else panic("no such zone"))
}

fn second_of(text: Str) -> Second { (time.parse("{text}Z") else panic("not a time")).seconds() }

fn Calendar.between(self, from: Str, to: Str) -> Int {
  @working_minute(second_of(to)) - @working_minute(second_of(from))
}

test "opening hours follow the wall clock" {
  sydney = calendar_in("Australia/Sydney", Hours { opens: 9 * 60, closes: 17 * 60 })
  expect sydney.between("2024-01-09T21:00:00", "2024-01-09T23:00:00") == 60
  expect sydney.between("2024-07-09T21:00:00", "2024-07-09T23:00:00") == 0
  expect sydney.between("2024-01-01T12:00:00", "2025-01-01T12:00:00") == 366 * 480
}

test "an hour that the clocks skip isn't worked, and one that they repeat is worked twice" {
  berlin = calendar_in("Europe/Berlin", Hours { opens: 60, closes: 150 })
  expect berlin.between("2024-03-30T12:00:00", "2024-03-31T12:00:00") == 60
  expect berlin.between("2024-10-26T12:00:00", "2024-10-27T12:00:00") == 120
}

test "a desk that never closes works every minute that there is" {
  calendar = calendar_in(each("UTC", "America/New_York", "Pacific/Apia"), all_day)
  for at in [0, 59, 60, second_of("2011-12-30T10:00:00"), second_of("9999-12-31T23:59:59")] {
    expect calendar.working_minute(at) == at / 60
  }
}

test "an hour's minutes are those that one gets by asking for each" {
  hours = each(all_day, Hours { opens: 100, closes: 135 }, Hours { opens: 121, closes: 179 })
  calendar = calendar_in(each("Europe/Berlin", "Australia/Lord_Howe", "Asia/Kathmandu"), hours)
  for start in ["2024-03-30", "2024-04-06", "2024-10-05", "2024-10-26", "9999-12-30"] {
    for hour in 0..48 {
      at = second_of("{start}T00:00:00") + 3600 * hour
      expect calendar.working_minutes_of(at)[..]
        == List.filled_by(60, k => calendar.working_minute(at + 60 * k))
    }
  }
}
