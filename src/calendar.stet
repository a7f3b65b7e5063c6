// Turns the log's times, which are in UTC, into working time in the desk's own time zone.
import time
import zone { Zone }
import ./clock { Minute }
import ./office { Office, counts_open_minutes }

// Seconds since 1970, up to the end of the year 9999.
pub type Second = Int where 0 <= it <= time.max_millis / 1000

const last_minute = time.max_millis / 60_000

// A stretch of time, starting at the UTC minute `from`, in which the wall clock is `offset` minutes
// ahead. `correction` makes the count of working minutes go on smoothly from the era before,
// although the wall clock has jumped.
type Era { from: Int, offset: Offset, correction: Int }
type Offset = Int where -20_000 <= it <= 20_000

pub type Calendar { office: Office, eras: List<Era>, zone: ProofOnly<Zone> }
  claim @eras.size > 0 and @eras[0].from == 0
  claim are_right(@eras, @office, @zone, last_minute + 1)

// Whether the desk's wall clock shows opening hours as a UTC minute begins.
pub spec fn is_working(office: Office, zone: Zone, minute: Int) -> Bool {
  office.is_open(minute + offset_in(zone, minute))
}

spec fn offset_in(zone: Zone, minute: Int) -> Int {
  if 0 <= minute <= last_minute {
    zone.offset_at(Moment.from_seconds(60 * minute)).seconds.floor_div(60)
  } else {
    0
  }
}

// The working minutes from 1970 up to a UTC minute, counted one by one.
pub spec fn count_working(office: Office, zone: Zone, minute: Int) -> Int {
  range_list(0, minute).count(earlier => is_working(office, zone, earlier))
}

pub spec fn Calendar.counted(self, at: Int) -> Int { count_working(@office, @zone, at / 60) }

// Says that the era counts rightly from its start up to and including `end`.
spec fn Era.is_right(self, office: Office, zone: Zone, end: Int) -> Bool {
  every minute in max(@from, 0)..min(end, last_minute) + 1 {
    office.minutes_before(minute + @offset) + @correction == count_working(office, zone, minute)
  }
}

spec fn are_right(eras: [Era], office: Office, zone: Zone, end: Int) -> Bool {
  every k in 0..eras.size {
    eras[k].is_right(office, zone, if k + 1 < eras.size { eras[k + 1].from } else { end })
  }
}

spec fn start_of(change: Moment?) -> Int {
  if change is some(moment) { first_minute_from(moment) } else { last_minute + 1 }
}

pub fn Calendar.new(take office: Office, zone: Zone) -> Calendar {
  claim every at: Second {
    result.counted(at) == count_working(old office, zone, at / 60)
  }

  var eras = List<Era>(), next: Moment? = Moment.epoch()
  while next is some(change) {
    invariant if eras.is_empty() { next == Moment.epoch() } else { eras[0].from == 0 }
    invariant if eras.last() is some(era) { era.from <= start_of(next) or next is none }
    invariant are_right(eras, office, zone, start_of(next))

    from = first_minute_from(change)
    offset = zone.offset_at(change).seconds.floor_div(60)
    worked = if eras.last() is some(before) { before.minutes_before(office, from) } else { 0 }
    era = Era { from, offset, correction: worked - office.minutes_before(from + offset) }
    next = zone.next_change(change)
    spec end = start_of(next)
    proof if from <= last_minute { an_era_keeps_count(era, office, zone, min(end, last_minute)) }
    eras.push(era)
  }

  Calendar { office, eras, zone: proof_only(zone) }
}

// Returns the number of working minutes before the one that `at` falls in.
pub fn Calendar.working_minute(self, at: Second) -> Minute {
  claim result == @counted(at)

  minute = at / 60
  era = @eras[@eras.partition_point(era => era.from <= minute) - 1]
  Minute(era.minutes_before(@office, minute))
}

// Working time never goes back, even when the wall clock does, and never outruns real time.
pub proof fn time_goes_forward(calendar: Calendar, earlier: Second, later: Second) {
  require earlier <= later
  claim 0 <= calendar.counted(later) - calendar.counted(earlier) <= later / 60 - earlier / 60
}

// Returns the working time of each minute in the hour that starts at `hour`. Most hours are worked
// throughout or not at all, and then the two ends tell the rest.
pub fn Calendar.working_minutes_of(self, hour: Second) -> [Minute; 60] {
  claim every k in 0..60 { result[k] == @counted(hour + 60 * k) }

  (first, last) = (@working_minute(hour), @working_minute(hour + 59 * 60))

  var minutes = [first; 60]
  if last - first == 59 {
    for k in 0..60 { minutes[k] += u32(k) }
  } else if last != first {
    for k in 0..60 { minutes[k] = @working_minute(hour + 60 * k) }
  }

  minutes
}

fn Era.minutes_before(self, office: Office, minute: Int) -> Int {
  office.minutes_before(minute + @offset) + @correction
}

fn first_minute_from(moment: Moment) -> Int { moment.micros().ceil_div(60_000_000) }

proof fn an_era_keeps_count(era: Era, office: Office, zone: Zone, end: Int) {
  require 0 <= era.from <= end <= last_minute
  require office.minutes_before(era.from + era.offset) + era.correction
    == count_working(office, zone, era.from)
  require every minute in era.from..end { offset_in(zone, minute) == era.offset }
  claim era.is_right(office, zone, end)
  decreases end

  if era.from < end {
    an_era_keeps_count(era, office, zone, end - 1)
    counts_open_minutes(office, end - 1 + era.offset)
    prove count_working(office, zone, end)
      == count_working(office, zone, end - 1) + Int(is_working(office, zone, end - 1))
    prove office.minutes_before(end - 1 + era.offset) + era.correction
      == count_working(office, zone, end - 1)
    prove office.minutes_before(end + era.offset) + era.correction
      == count_working(office, zone, end)
  }
}
