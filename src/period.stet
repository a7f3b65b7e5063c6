// Some days on the desk's wall clock. In UTC they needn't be all of a piece, since the clocks may
// go back past midnight.
import time
import zone { Zone }
import ./calendar { Second }

const seconds_per_day = 24 * 60 * 60

// Both days are included. An end that's none is left open.
pub data Period { from: time.Date?, to: time.Date?, zone: Zone }

pub fn Period.has(self, at: Second) -> Bool {
  // The wall clock shows the first day's midnight or later, and not yet the one that ends the last.
  spec wall = at + @zone.offset_at(Moment.from_seconds(at)).seconds
  claim result
    == ((if @from is some(first) { wall >= 86_400 * first.day_number() } else { true })
      and (if @to is some(last) { wall < 86_400 * (last.day_number() + 1) } else { true }))

  day = @wall_time(at).floor_div(seconds_per_day)
  not (@from is some(first) and day < first.day_number())
    and not (@to is some(last) and day > last.day_number())
}

// Returns the next time at which the date may change: midnight, or a change of the clocks.
pub fn Period.next_turn(self, at: Second) -> Int {
  claim result > at and every later: Second {
    if at <= later < result { @has(later) == @has(at) }
  }

  midnight = at + seconds_per_day - @wall_time(at).floor_mod(seconds_per_day)
  change = @zone.next_change(Moment.from_seconds(at)) else return midnight
  min(midnight, change.micros().ceil_div(1_000_000))
}

fn Period.wall_time(self, at: Second) -> Int {
  at + @zone.offset_at(Moment.from_seconds(at)).seconds
}

// No moment is lost or counted twice where one period ends and the next begins.
pub proof fn periods_meet(whole: Period, last: time.Date, next: time.Date, at: Second) {
  require next.day_number() == last.day_number() + 1
  require if whole.from is some(start) { start.day_number() <= last.day_number() } else { true }
  require if whole.to is some(end) { next.day_number() <= end.day_number() } else { true }
  claim Int(Period { ..whole, to: last }.has(at)) + Int(Period { ..whole, from: next }.has(at))
    == Int(whole.has(at))
}
