// The desk's opening hours, as its own wall clock shows them. This module counts working minutes
// without visiting them, so a wait of ten years costs no more than a wait of ten minutes.
import time

pub const minutes_per_day = 24 * 60

// A minute on the wall clock, within two million years of 1970.
pub type WallMinute = Int where -(1 << 40) <= it <= 1 << 40

// The part of a working day during which the desk is open, in minutes after midnight.
pub data Hours { opens: Int, closes: Int } where 0 <= opens < closes <= minutes_per_day

// Says which days of the week are worked, starting with Monday.
pub type Week = [Bool; 7]

// Days are numbered from 0 for 1970-01-01, and minutes from that day's first.
pub type Office { hours: Hours, week: Week, holidays: List<Int> }
  // Each holiday takes away exactly one working day.
  claim every i in 0..@holidays.size {
    every j in 0..i { @holidays[j] < @holidays[i] }
  }
  claim every day in @holidays { @week[weekday(day)] }

// The holidays may be in any order, may be repeated and may fall on days that aren't worked.
pub fn Office.new(hours: Hours, week: Week, holidays: [time.Date]) -> Office {
  claim result.hours == hours and result.week == week
  claim every day: Int {
    result.holidays.has(day)
      == (week[(day + 3).floor_mod(7)] and any date in holidays { date.day_number() == day })
  }

  var days: List<Int> = holidays.map(date => date.day_number())
  days.retain(day => week[weekday(day)])
  days.sort()
  days.dedup()
  Office { hours, week, holidays: days }
}

// Returns a running count of working minutes. Only the difference between two counts means
// anything: it's the number of working minutes from one time up to the other.
pub fn Office.minutes_before(self, minute: WallMinute) -> Int {
  claim never panics

  day = minute.floor_div(minutes_per_day)
  length = @hours.closes - @hours.opens
  since_opening = minute.floor_mod(minutes_per_day) - @hours.opens
  today = if @is_working_day(day) { since_opening.clamp(0, length) } else { 0 }
  @days_before(day) * length + today
}

fn Office.is_working_day(self, day: Int) -> Bool {
  claim result == (@week[weekday(day)] and not @holidays.has(day))

  @week[weekday(day)] and @holidays.get(@holidays_before(day)) != day
}

fn Office.days_before(self, day: Int) -> Int { weekdays_before(@week, day) - @holidays_before(day) }

fn weekdays_before(week: Week, day: Int) -> Int {
  whole_weeks = (day + 3).floor_div(7)
  var count = 0
  for k in 0..7 {
    if week[k] { count += whole_weeks + Int(k < weekday(day)) }
  }

  count
}

fn Office.holidays_before(self, day: Int) -> Int {
  @holidays.partition_point(holiday => holiday < day)
}

// Returns 0 for Monday. Day 0 was a Thursday.
fn weekday(day: Int) -> Int { (day + 3).floor_mod(7) }

pub spec fn Office.is_open(self, minute: Int) -> Bool {
  day = minute.floor_div(minutes_per_day)
  @week[(day + 3).floor_mod(7)]
    and not @holidays.has(day)
    and @hours.opens <= minute.floor_mod(minutes_per_day) < @hours.closes
}

// The count goes up by one for each minute that the desk is open, and stands still otherwise.
pub proof fn counts_open_minutes(office: Office, minute: WallMinute) {
  require minute < 1 << 40
  claim office.minutes_before(minute + 1)
    == office.minutes_before(minute) + (if office.is_open(minute) { 1 } else { 0 })

  counts_working_days(office, minute.floor_div(minutes_per_day))
}

proof fn counts_working_days(office: Office, day: Int) {
  require day < Int.max_value()
  claim office.days_before(day + 1) == office.days_before(day) + Int(office.is_working_day(day))

  counts_weekdays(office.week, day)
  counts_holidays(office, day)
}

proof fn counts_weekdays(week: Week, day: Int) {
  require day < Int.max_value()
  claim weekdays_before(week, day + 1) == weekdays_before(week, day) + Int(week[weekday(day)]) by {
    cases weekday(day)
  }
}

proof fn counts_holidays(office: Office, day: Int) {
  require day < Int.max_value()
  claim office.holidays_before(day + 1)
    == office.holidays_before(day) + Int(office.holidays.has(day))
}
