fn parse(line: Str) -> Options { cli.parse<Options>("test", line.words().list()) }

test "opening hours lie within one day" {
  expect parse("--hours 8:30-24:00").hours.hours == Hours { opens: 510, closes: 1440 }
  text =
    each("22:00-06:00", "09:00-09:00", "09:00-24:01", "09:60-17:00", "9-17", "09:0-17:00", "09:00")
  expect parse("--hours {text}") fails cli.Error { .. }
}

test "a range of days may go round the end of the week" {
  expect "{parse("--days sat-mon,wed").days}" == "mon,wed,sat,sun"
  expect parse("--days mon-sun").days.week == [true; 7]
  expect parse("--days {each("monday", "mon-", "mon,,tue")}") fails cli.Error { .. }
}

test "there's a limit for each priority" {
  expect parse("--limits 0m,90m,2h,100h").limits.limits.minutes == [0, 90, 120, 6000]
  text =
    each("1h,2h,3h", "1h,2h,3h,4", "1h,2h,3h,1d", "1h,2h,3h,-1h", "1h,2h,3h,9223372036854775807h")
  expect parse("--limits {text}") fails cli.Error { .. }
}

test "other bad values are refused" {
  line = each(
    "--zone Mars/Olympus",
    "--holiday 2023-02-29",
    "--threads 0",
    "--chunk-bytes 0",
    "--top -1",
    "--from 2023-02-29",
    "--to 2023-3-1",
    "--from 2023-03-02 --to 2023-03-01",
    "--priority P5",
    "--priority p1",
    "--priority P1,P2",
  )
  expect parse(line) fails cli.Error { .. }
}

test "the calendar has the zone and the holidays" {
  calendar = parse("--zone Asia/Tokyo --holiday 1970-01-01 --holiday 1970-01-02").calendar()
  expect calendar.working_minute(4 * 86_400 + 3600) == 60
}
