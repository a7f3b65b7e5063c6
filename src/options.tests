fn parse(line: Str) -> Options { cli.parse<Options>("test", line.words().list()) }

test "opening hours lie within one day" {
  expect parse("--hours 8:30-24:00").hours.hours == Hours { opens: 510, closes: 1440 }
  text =
    each("22:00-06:00", "09:00-09:00", "09:00-24:01", "09:60-17:00", "9-17", "09:0-17:00", "09:00")
  expect parse("--hours {text}") fails cli.Error { .. }
}

test "a range of days may go round the end of the week" {
  expect "{parse("--days sat-mon,wed").days}" == "mon,wed,sat,sun"
  expect parse("--days mon-sun").days.week == [true; 7]
  expect parse("--days {each("monday", "mon-", "mon,,tue")}") fails cli.Error { .. }
}

test "there's a limit for each priority" {
  expect parse("--limits 0m,90m,2h,100h").limits.limits.minutes == [0, 90, 120, 6000]
  text =
    each("1h,2h,3h", "1h,2h,3h,4", "1h,2h,3h,1d", "1h,2h,3h,-1h", "1h,2h,3h,9223372036854775807h")
  expect parse("--limits {text}") fails cli.Error { .. }
}

test "other bad values are refused" {
  line = each(
    "--zone Mars/Olympus",
    "--holiday 2023-02-29",
    "--threads 0",
    "--chunk-bytes 0",
    "--top -1",
    "--from 2023-02-29",
    "--to 2023-3-1",
    "--from 2023-03-02 --to 2023-03-01",
    "--priority P5",
    "--priority p1",
    "--priority P1,P2",
  )
  expect parse(line) fails cli.Error { .. }
}

test "the calendar has the zone and the holidays" {
  calendar = parse("--zone Asia/Tokyo --holiday 1970-01-01 --holiday 1970-01-02").calendar()
  expect calendar.working_minute(4 * 86_400 + 3600) == 60
}

// The offset on the 15th of a month of 2024, in the zone that a name asks for, unless it's refused.
fn offset_in(name: Str, month: Int) -> zone.Offset? {
  options = parse("--zone {name}") catch _ { return none }
  day = time.Date.parse("2024-{month.zero_pad(2)}-15") else panic("not a date")
  options.desk_zone().offset_at(Moment.from_seconds(day.day_number() * 86_400))
}

test "a place's name for its winter time is refused, unless it moves on in summer too" {
  var misleading = Set<Text>()
  for place in tzdata.names() {
    (some(winter), some(summer)) = (offset_in(place, 1), offset_in(place, 7)) else continue
    if summer.dst and offset_in(winter.name, 7) is some(found) and found.seconds != summer.seconds {
      misleading.add(winter.name)
    }
  }

  // This is right for Hawaii, though not for the Aleutians.
  expect misleading.keys() == ["HST"]
}

test "a zone's name that ends with +N or -N is refused, unless it's that far ahead of UTC" {
  var misleading = List<Text>()
  for name in tzdata.names() {
    sign = name.find_last('+') else name.find_last('-') else continue
    hours = name[sign..].to_int() else continue
    if offset_in(name, 1) is some(found) and found.seconds != hours * 3600 { misleading.push(name) }
  }

  expect misleading == []
}

test "no other name in the database is refused" {
  for name in tzdata.names() {
    expect (offset_in(name, 1) is none) == (name is "EST" | "MST" or name.contains("GMT"))
  }
}
