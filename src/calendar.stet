// Turns the log's times, which are in UTC, into working time in the desk's own time zone.
import time
import zone { Zone }
import ./clock { Minute }
import ./office { Office }

// Seconds since 1970, up to the end of the year 9999.
pub type Second = Int where 0 <= it <= time.max_millis / 1000

// A period, starting at the UTC minute `from`, in which the wall clock is `offset` minutes ahead.
// `correction` makes the count of working minutes go on smoothly from the era before, although the
// wall clock has jumped.
type Era { from: Int, offset: Int, correction: Int }

pub type Calendar { office: Office, eras: List<Era> }

pub fn Calendar.new(take office: Office, zone: Zone) -> Calendar {
  var eras = List<Era>(), next: Moment? = Moment.epoch()
  while next is some(change) {
    from = change.seconds().ceil_div(60)
    offset = zone.offset_at(change).seconds.floor_div(60)
    worked = if eras.last() is some(before) { before.minutes_before(office, from) } else { 0 }
    eras.push(Era { from, offset, correction: worked - office.minutes_before(from + offset) })
    next = zone.next_change(change)
  }

  Calendar { office, eras }
}

// Returns the number of working minutes before the one that `at` falls in.
pub fn Calendar.working_minute(self, at: Second) -> Minute {
  minute = at / 60
  era = @eras[@eras.partition_point(era => era.from <= minute) - 1]
  Minute(era.minutes_before(@office, minute))
}

// Returns the working time of each minute in the hour that starts at `hour`. Most hours are worked
// throughout or not at all, and then the two ends tell the rest.
pub fn Calendar.working_minutes_of(self, hour: Second) -> [Minute; 60] {
  (first, last) = (@working_minute(hour), @working_minute(hour + 59 * 60))
  var minutes = [first; 60]
  if last - first == 59 {
    for k in 0..60 { minutes[k] += u32(k) }
  } else if last != first {
    for k in 0..60 { minutes[k] = @working_minute(hour + 60 * k) }
  }

  minutes
}

fn Era.minutes_before(self, office: Office, minute: Int) -> Int {
  office.minutes_before(minute + @offset) + @correction
}
