// Some days on the desk's wall clock. In UTC they needn't be all of a piece, since the clocks may
// go back past midnight.
import time
import zone { Zone }
import ./calendar { Second }

const seconds_per_day = 24 * 60 * 60

// Both days are included. An end that's none is left open.
pub data Period { from: time.Date?, to: time.Date?, zone: Zone }

pub fn Period.has(self, at: Second) -> Bool {
  day = @wall_time(at).floor_div(seconds_per_day)
  not (@from is some(first) and day < first.day_number())
    and not (@to is some(last) and day > last.day_number())
}

// Returns the next time at which the date may change: midnight, or a change of the clocks.
pub fn Period.next_turn(self, at: Second) -> Int {
  midnight = at + seconds_per_day - @wall_time(at).floor_mod(seconds_per_day)
  change = @zone.next_change(Moment.from_seconds(at)) else return midnight
  min(midnight, change.micros().ceil_div(1_000_000))
}

fn Period.wall_time(self, at: Second) -> Int {
  at + @zone.offset_at(Moment.from_seconds(at)).seconds
}
