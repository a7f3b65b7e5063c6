// A ticket's clock, and spans, which say what a run of events does to a clock.
//
// A thread that starts in the middle of the log can't know whether a ticket was being worked on,
// waiting or closed at the cut. So a span runs its events from all three, side by side, and the
// join later picks the lane that applies.

// A point in working time, as the number of working minutes since 1970. Nights and days off don't
// exist on this scale. Every minute up to the year 9999 fits, even for a desk that never closes.
pub type Minute = u32

pub type Status = working | waiting | closed
pub type Kind = open | assign | priority | wait | resume | close | reopen

// An event that makes no sense where it comes, such as a reply to a closed ticket, changes nothing.
pub table status_after(status: Status, kind: Kind) -> Status {
  :closed  | :open or :reopen => :working
  :closed  | _                => :closed
  _        | :close           => :closed
  _        | :wait            => :waiting
  _        | :resume          => :working
  :working | _                => :working
  :waiting | _                => :waiting
}

// A team is never charged for a pause: only the customer's answer or reopening starts a clock.
claim every status: Status, kind: Kind {
  if status != :working and status_after(status, kind) == :working {
    if status == :waiting { kind == :resume } else { kind is :open | :reopen }
  }
}

// Nor can it hide time, as by a handoff: only waiting or closing stops a clock.
claim every kind: Kind {
  (status_after(:working, kind) != :working) == (kind is :wait | :close)
}

// The customer is charged only from a `wait` on an open ticket, up to a `resume` or a `close`.
claim every status: Status, kind: Kind {
  (status_after(status, kind) == :waiting)
    == if status == :waiting {
      kind is not :resume | :close
    } else {
      status == :working and kind == :wait
    }
}

// An open ticket is closed by `close` alone, and a closed one can always be opened.
claim every status: Status, kind: Kind {
  (status_after(status, kind) == :closed)
    == if status == :closed { kind is not :open | :reopen } else { kind == :close }
}

// The order of the events is hard to predict, so a lookup beats the table's branches.
const transitions: [[Status; 3]; 7] = tabulate_transitions()

fn tabulate_transitions() -> [[Status; 3]; 7] {
  var rows = [[Status.closed; 3]; 7]
  for kind in Kind.all {
    for status in Status.all { rows[Int(kind)][Int(status)] = status_after(status, kind) }
  }

  rows
}

pub inline fn next_status(status: Status, kind: Kind) -> Status {
  transitions[Int(kind)][Int(status)]
}

// The minutes that a ticket has spent with any team, even a supplier, and waiting on the customer,
// up to `now`. That's what `worked` and `waited` mean throughout the code. A deadline splits the
// same minutes into `unpaused` and `paused`.
pub data Clock { status: Status, now: Minute, worked: u32, waited: u32 }
  where Int(worked) + waited <= now

pub fn Clock.unopened(now: Minute) -> Clock { Clock { status: :closed, now, worked: 0, waited: 0 } }

// Lets time pass with no event.
pub inline fn Clock.at(self, now: Minute) -> Clock {
  require @now <= now
  claim result.now == now and result.status == @status

  // Each minute of an open ticket is counted exactly once, and none of a closed one's is.
  claim result.worked + result.waited
    == @worked + @waited + (if @status == :closed { 0 } else { now - @now })

  // Only a ticket that's being worked on uses up its limit, and only a waiting one is paused.
  claim @status == :working or result.worked == @worked
  claim @status == :waiting or result.waited == @waited

  elapsed = now - @now
  Clock {
    status: @status,
    now,
    worked: @worked + elapsed * u32(@status == :working),
    waited: @waited + elapsed * u32(@status == :waiting),
  }
}

// Each array has a lane for each status that the ticket could have had at `first`.
pub data Span { first: Minute, last: Minute, status: [Status; 3], worked: Lanes, waited: Lanes }

pub type Lanes = [u32; 3]

// No lane has counted more minutes than have passed.
pub spec fn Span.is_possible(self) -> Bool {
  every lane in 0..3 { @worked[lane] + @waited[lane] <= @last - @first }
}

pub inline fn Span.empty(at: Minute) -> Span {
  Span {
    first: at,
    last: at,
    status: [:working, :waiting, :closed],
    worked: [0; 3],
    waited: [0; 3],
  }
}

// Says that this is the span `before` with one more event.
pub spec fn Span.adds(self, before: Span, kind: Kind, at: Minute) -> Bool {
  elapsed = at - before.last
  @first == before.first and @last == at and elapsed >= 0 and every lane in 0..3 {
    @status[lane] == status_after(before.status[lane], kind)
      and @worked[lane]
        == before.worked[lane] + (if before.status[lane] == :working { elapsed } else { 0 })
      and @waited[lane]
        == before.waited[lane] + (if before.status[lane] == :waiting { elapsed } else { 0 })
  }
}

pub inline fn Span.add(edit self, kind: Kind, at: Minute) {
  require @last <= at
  proved require @is_possible()
  claim @adds(old self, kind, at) and @is_possible()
  claim never panics

  elapsed = at - @last
  @last = at
  for lane in 0..3 {
    status = @status[lane]
    @worked[lane] += elapsed * u32(status == :working)
    @waited[lane] += elapsed * u32(status == :waiting)
    @status[lane] = next_status(status, kind)
  }
}

// Carries the clock over the gap before the span, in the status that it has, and then through it.
pub inline fn Clock.through(self, span: Span) -> Clock {
  require @now <= span.first
  proved require span.is_possible()
  claim never panics

  start = @at(span.first)
  lane = Int(@status)
  Clock {
    status: span.status[lane],
    now: span.last,
    worked: start.worked + span.worked[lane],
    waited: start.waited + span.waited[lane],
  }
}

// A clock that needn't know the time of its last event. It has the minutes worked in its low half
// and those waited in its high half, except that a count which is running is less the time, modulo
// 2^64. So starting a count subtracts the time, and stopping it adds the time.
pub type Meter = u64

// What a minute adds to the counts.
inline fn pace(status: Status) -> u64 { u64(status == :working) + (u64(status == :waiting) << 32) }

// What a change of status adds to a meter for each minute of its time.
pub fn meter_step(from: Status, to: Status) -> u64 { pace(from) -% pace(to) }

pub inline fn meter_after(meter: Meter, step: u64, now: Minute) -> Meter {
  meter +% step *% u64(now)
}

// Reads just the minutes worked. `working` has every bit set if that count is running.
pub inline fn worked_on(meter: Meter, working: u32, now: Minute) -> u32 {
  claim every clock: Clock {
    if shows(meter, clock) and clock.now == now and working == working_mask(clock.status) {
      result == clock.worked
    }
  }

  prove working != u32.max_value() or now & working == now by bits
  u32.wrap(meter) +% (now & working)
}

pub fn working_mask(status: Status) -> u32 {
  if status == :working { u32.max_value() } else { 0 }
}

pub inline fn Clock.of_meter(meter: Meter, status: Status, now: Minute) -> Clock {
  counts = meter +% pace(status) *% u64(now)
  Clock { status, now, worked: u32.wrap(counts), waited: u32(counts >> 32) }
}

// A meter that shows a clock's counts still does after time has passed and the status has changed.
pub proof fn a_meter_keeps_time(meter: Meter, clock: Clock, later: Minute, status: Status) {
  require clock.now <= later, shows(meter, clock)
  claim Clock.of_meter(meter, clock.status, later) == clock.at(later)
  claim shows(meter_after(meter, meter_step(clock.status, status), later), Clock {
    ..clock.at(later),
    status,
  })
}

// The clock that a meter shows, if it shows one.
pub spec fn reading(meter: Meter, status: Status, now: Minute) -> Clock {
  counts = meter +% pace(status) *% u64(now)
  (worked, waited) = (u32.wrap(counts), u32.wrap(counts >> 32))
  if worked + waited <= now {
    Clock { status, now, worked, waited }
  } else {
    Clock { status, now, worked: 0, waited: 0 }
  }
}

pub proof fn a_meter_runs_by_itself(meter: Meter, clock: Clock, later: Minute) {
  require clock.now <= later, shows(meter, clock)
  claim reading(meter, clock.status, later) == clock.at(later) and shows(meter, clock.at(later))
}

pub proof fn a_meter_starts_at_zero(now: Minute) { claim shows(0, Clock.unopened(now)) }

pub spec fn shows(meter: Meter, clock: Clock) -> Bool {
  meter +% pace(clock.status) *% u64(clock.now) == u64(clock.worked) + u64(clock.waited) * (1 << 32)
}
