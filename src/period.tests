import tzdata

fn period_in(name: Str, from: Str, to: Str) -> Period {
  zone = tzdata.load(name) else panic("no such zone")
  Period { from: time.Date.parse(from), to: time.Date.parse(to), zone }
}

fn second_of(text: Str) -> Second { (time.parse("{text}Z") else panic("not a time")).seconds() }

// Returns the times in the three days from `start` on at which the period begins or ends.
fn Period.edges(self, start: Str) -> List<Text> {
  var edges = List<Text>(), at: Int = second_of("{start}T00:00:00")
  end = at + 3 * seconds_per_day
  while at < end {
    next = @next_turn(at)
    expect @has(next - 1) == @has(at)
    if @has(next) != @has(at) { edges.push(zone.format("%FT%T", Moment.from_seconds(next))) }
    at = next
  }

  edges
}

test "a day runs from midnight to midnight on the wall clock, however long that is" {
  expect period_in("Europe/Berlin", "2024-03-31", "2024-03-31").edges("2024-03-30")
    == ["2024-03-30T23:00:00", "2024-03-31T22:00:00"]
  expect period_in("Africa/Monrovia", "1972-01-06", "1972-01-06").edges("1972-01-05")
    == ["1972-01-06T00:44:30", "1972-01-07T00:44:30"]
  expect period_in("Pacific/Apia", "2011-12-30", "2011-12-30").edges("2011-12-29").is_empty()
}

test "a day comes back if the clocks go back past midnight" {
  expect period_in("America/St_Johns", "", "2010-11-06").edges("2010-11-06")
    == ["2010-11-07T02:30:00", "2010-11-07T02:31:00", "2010-11-07T03:30:00"]
}

test "the wall clock may show a year before 1970 or after 9999" {
  expect period_in("America/St_Johns", "", "1969-12-31").has(0)
  last = second_of("9999-12-31T23:59:59")
  expect period_in("Asia/Kathmandu", "9999-12-31", "").has(last)
  expect not period_in("Asia/Kathmandu", "", "9999-12-31").has(last)
}
