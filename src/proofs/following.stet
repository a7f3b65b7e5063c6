// What the rules say of the window's tickets as a batch goes by, an event at a time.
part of window

// A batch, and the life before it of the ticket at each position in the ring.
spec data Run { lives: List<Life?>, log: List<Event> }

// The ring is as it is once the batch's new tickets have their places.
spec fn Window.run(self, ring: [Live], batch: Events) -> Run {
  claim result.lives.size == ring.size and result.log == batch.list()
  claim every position, live in ring {
    result.lives[position]
      == if live.number < 0 {
        none
      } else if position < @ring.size and @ring[position].number >= 0 {
        @life(position)
      } else {
        Life(live.number)
      }
  }

  lives = range_list(0, ring.size).map(position => @life_before(position, ring[position].number))
  Run { lives, log: batch.list() }
}

spec fn Window.life_before(self, position: Int, number: Int) -> Life? {
  if not (0 <= number <= Int.max_value()) { return none }
  if 0 <= position < @ring.size and @ring[position].number >= 0 {
    @life(position)
  } else {
    Life(number)
  }
}

spec fn Run.has(self, position: Int) -> Bool {
  0 <= position < @lives.size and @lives[position] is not none
}

spec fn Run.start(self, position: Int) -> Life {
  if 0 <= position < @lives.size and @lives[position] is some(life) { life } else { Life(0) }
}

// A ticket after the batch's first events.
spec fn Run.life(self, position: Int, done: Int) -> Life {
  if @has(position) and 0 <= done <= @log.size {
    @start(position).through(@log[..done])
  } else {
    Life(0)
  }
}

// The same for its stays, except that a new ticket has its first team from the start.
spec fn Run.stays(self, position: Int, done: Int) -> Stays {
  opaque

  life = @life(position, done)
  if @has(position) and life.priority is none and first_of(@log, life.number) is some(open) {
    life.stays.given_to(open.change.team, 0)
  } else {
    life.stays
  }
}

// The minutes of one handoff's stays that those events end.
spec fn Run.ended_minutes(self, done: Int, pair: Handoff) -> Int {
  range_list(0, @lives.size).sum(position => @stays(position, done).ended_minutes(pair))
}

spec fn Run.is_possible(self) -> Bool {
  (every k, event in @log {
    every j in 0..k { @log[j].at <= event.at }
  })
    and every position in 0..@lives.size {
      spec life = @start(position)
      not @has(position)
        or ((every event in @log { life.clock.now <= event.at })
          and life.stays.ended.is_empty()
          and (life.priority is not none
            or (life == Life(life.number)
              and first_of(@log, life.number) is some(first)
              and first.change.is_open()))
          and every other in 0..position { not @has(other) or @start(other).number != life.number })
    }
}

spec fn Run.numbers(self, ring: [Live]) -> Bool {
  ring.size == @lives.size and every position, live in ring {
    if @has(position) { live.number == @start(position).number } else { live.number < 0 }
  }
}

spec fn Run.times(self, ring: [Live], done: Int) -> Bool {
  @numbers(ring) and every position, live in ring {
    not @has(position) or live.keeps_time(@life(position, done))
  }
}

spec fn Run.routes(self, ring: [Live], book: Routes, credits_teams: Bool, done: Int) -> Bool {
  every position, live in ring {
    not @has(position) or live.has_stays(@stays(position, done), book, credits_teams)
  }
}

// Says that `scratch` has what an event does to the stays.
spec fn Run.is_noted(self, k: Int, scratch: Scratch) -> Bool {
  0 <= k < min(@log.size, batch_size)
    and @changes_stays(k, scratch.assigns[k], scratch.positions[k], scratch.worked[k])
}

spec fn Run.changes_stays(self, k: Int, assigns: Bool, position: Int, worked: u32) -> Bool {
  0 <= k < @log.size
    and (not assigns
      or (@has(position)
        and @log[k].change.team != no_team
        and @stays(position, k + 1) == @stays(position, k).given_to(@log[k].change.team, worked)))
    and every other in 0..@lives.size {
      (assigns and other == position) or @stays(other, k + 1) == @stays(other, k)
    }
}

proof fn what_went_before(run: Run, position: Int, done: Int) {
  require run.is_possible(), run.has(position), 0 <= done <= run.log.size

  spec life = run.life(position, done)
  claim life.clock.now == run.start(position).clock.now
    or any k in 0..done { life.clock.now == run.log[k].at }
  claim life.priority is not none
    or (life == Life(life.number) and first_of(run.log[..done], life.number) is none)

  decreases done

  if done > 0 {
    what_went_before(run, position, done - 1)
    the_first_stays_first(run.log, done, life.number)
  }
}

proof fn the_first_stays_first(log: [Event], done: Int, number: Int) {
  require 0 <= done <= log.size
  claim first_of(log[..done], number) is none
    or first_of(log, number) == first_of(log[..done], number)
}

proof fn a_stray_changes_nothing(run: Run, k: Int) {
  require 0 <= k < run.log.size
  claim every position in 0..run.lives.size {
    (run.has(position) and run.start(position).number == run.log[k].ticket)
      or (run.life(position, k + 1) == run.life(position, k)
        and run.stays(position, k + 1) == run.stays(position, k))
  }
}

proof fn a_ticket_takes_its_event(run: Run, k: Int, position: Int) {
  require run.is_possible(), run.has(position), 0 <= k < run.log.size
  require run.start(position).number == run.log[k].ticket

  spec (life, event) = (run.life(position, k), run.log[k])
  claim life.number == event.ticket
    and life.clock.now <= event.at
    and (life.priority is not none or event.change.is_open())
  claim run.life(position, k + 1) == life.after(event)
  claim every other in 0..run.lives.size {
    other == position or run.life(other, k + 1) == run.life(other, k)
  }

  claim run.changes_stays(
    k,
    life.priority is not none and event.change.team != no_team,
    position,
    life.at(event.at).clock.worked,
  )

  what_went_before(run, position, k)
  a_stray_changes_nothing(run, k)
  the_first_stays_first(run.log, k + 1, event.ticket)
}

// Says that the stays that have ended so far are in `sums`, or else among the `pending` credits.
spec fn Run.is_credited(
  self,
  before: PairSums,
  sums: PairSums,
  pending: [Credit],
  done: Int,
) -> Bool {
  every pair: Handoff {
    sums.of(pair) + pending.sum(credit => credit.of(pair)) - before.of(pair)
      == @ended_minutes(done, pair) - @ended_minutes(0, pair)
  }
}

proof fn other_events_end_no_stays(run: Run, scratch: Scratch, from: Int, to: Int) {
  require 0 <= from <= to <= batch_size,
    every k in from..to { run.is_noted(k, scratch) and not scratch.assigns[k] }
  claim every position in 0..run.lives.size { run.stays(position, to) == run.stays(position, from) }
  claim every pair: Handoff { run.ended_minutes(to, pair) == run.ended_minutes(from, pair) }
  decreases to

  if from < to { other_events_end_no_stays(run, scratch, from, to - 1) }
}

proof fn a_handoff_ends_one_stay(run: Run, scratch: Scratch, k: Int) {
  require run.is_noted(k, scratch), scratch.assigns[k]

  spec position = scratch.positions[k]
  claim every pair: Handoff {
    run.ended_minutes(k + 1, pair) - run.ended_minutes(k, pair)
      == run.stays(position, k)
        .credited()
        .given_to(run.log[k].change.team, scratch.worked[k])
        .ended_minutes(pair)
  } by {
    sum_differs_at(
      range_list(0, run.lives.size),
      position,
      each => run.stays(each, k + 1).ended_minutes(pair),
      each => run.stays(each, k).ended_minutes(pair),
    )
  }
}

// `window` is `before` with places for the batch's new tickets.
proof fn a_run_starts(before: Window, window: Window, batch: Events) {
  require before.is_settled(),
    batch.tickets.size > 0,
    before.now <= batch.minutes[0],
    batch.minutes.is_sorted()
  require are_placed(
    before.ring, before.routes, window.ring, window.routes, batch, batch.tickets.size,
  )

  spec run = before.run(window.ring, batch)
  claim run.is_possible()
    and run.times(window.ring, 0)
    and run.routes(window.ring, window.routes, window.credits_teams, 0)

  prove every k in 0..batch.tickets.size {
    not is_new(batch, k, -1) or first_of(run.log, batch.tickets[k]) == run.log[k]
  } by {
    prove first_of(run.log[..k], batch.tickets[k]) is none
    prove run.log[..k + 1][..k] == run.log[..k]
    the_first_stays_first(run.log, k + 1, batch.tickets[k])
  }

  prove run.numbers(window.ring)
  prove every position, live in window.ring {
    live.number < 0 or every other in 0..position { window.ring[other].number != live.number }
  }

  prove run.is_possible()
  prove run.times(window.ring, 0)
  prove every position, live in window.ring {
    not run.has(position)
      or live.has_stays(run.stays(position, 0), window.routes, window.credits_teams)
  } by {
    unfold run.stays(position, 0)
  }
}

proof fn a_run_ends(run: Run, ring: [Live], now: Minute) {
  require run.is_possible(),
    run.times(ring, run.log.size),
    run.log.last() is some(last) and last.at == now
  claim every position, live in ring {
    spec life = run.life(position, run.log.size)
    not run.has(position)
      or (live.is_readable(now)
        and live.state != states.unopened
        and life.priority == states.priority_in(live.state)
        and clock.reading(live.meter, states.status_in(live.state), now) == life.at(now).clock
        and run.stays(position, run.log.size) == life.stays)
  } by {
    what_went_before(run, position, run.log.size)
    clock.a_meter_runs_by_itself(live.meter, run.life(position, run.log.size).clock, now)
  }
}

proof fn the_ended_stays_are_the_rules(run: Run) {
  require run.is_possible()
  claim every pair: Handoff {
    run.ended_minutes(0, pair) == 0
      and run.ended_minutes(run.log.size, pair) == range_list(0, run.lives.size)
        .sum(position => run.life(position, run.log.size).stays.ended_minutes(pair))
  }

  prove every position in 0..run.lives.size {
    run.stays(position, run.log.size) == run.life(position, run.log.size).stays
  } by {
    if run.has(position) { what_went_before(run, position, run.log.size) }
  }

  prove every position in 0..run.lives.size {
    every pair: Handoff { run.stays(position, 0).ended_minutes(pair) == 0 }
  }
}
