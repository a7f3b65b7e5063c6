// Why moving tickets to a shelf loses no ticket and no minute.
part of window

spec fn Window.standing(self, position: Int) -> Standing {
  require 0 <= position < @ring.size

  (life, live) = (@life(position), @ring[position])
  Standing {
    number: live.number,
    status: life.clock.status,
    worked: life.clock.worked,
    waited: life.clock.waited,
    priority: states.priority_in(live.state),
    teams: life.stays.teams,
    opened_in_period: live.opened_in_period,
  }
}

spec fn Window.leaves_as(self, position: Int, item: Item) -> Bool {
  0 <= position < @ring.size
    and item.number >= 0
    and item.route == @ring[position].route
    and item.state == @ring[position].state
    and item.standing(@routes.spelled(item.route)) == @standing(position)
}

// The minutes of the stay that's going on at a position, if that handoff began it.
spec fn Window.owed(self, position: Int, pair: Handoff) -> Int {
  if 0 <= position < @ring.size and @ring[position].number >= 0 {
    @life(position).minutes(pair)
  } else {
    0
  }
}

spec fn Window.owed_between(self, from: Int, to: Int, pair: Handoff) -> Int {
  decreases max(to - from, 0)

  if to <= from { 0 } else { @owed_between(from, to - 1, pair) + @owed(to - 1, pair) }
}

// All the minutes of one handoff's stays so far, whether or not they've been credited.
pub spec fn Window.minutes(self, pair: Handoff) -> Int {
  @stay_minutes.of(pair) + @owed_between(0, @ring.size, pair)
}

spec fn is_on(shelves: [Shelf], ticket: Standing, now: Minute) -> Bool {
  any shelf in shelves {
    shelf.now == now
      and any k, packed in shelf.tickets { packed == ticket and not shelf.is_withdrawn(k) }
  }
}

// Says that each ticket is either where it was and as it was, or else on a shelf as it stood, and
// that no handoff has gained or lost a minute.
spec fn Window.has_only_shelved(self, before: Window) -> Bool {
  @now == before.now
    and @highest == before.highest
    and @credits_teams == before.credits_teams
    and @ring.size >= before.ring.size
    and @shelves.size >= before.shelves.size
    and identical(@shelves[..before.shelves.size], before.shelves[..])
    and @opened == before.opened
    and @shelves.sum(shelf => shelf.tickets.size) - @shelved
      == before.shelves.sum(shelf => shelf.tickets.size) - before.shelved
    and (every position, live in @ring {
      live.number < 0
        or (position < before.ring.size
          and live == before.ring[position]
          and @life(position) == before.life(position))
    })
    and (every position, live in before.ring {
      live.number < 0
        or @ring[position].number >= 0
        or is_on(@shelves, before.standing(position), @now)
    })
    and every pair: Handoff { not @credits_teams or @minutes(pair) == before.minutes(pair) }
}

proof fn what_is_owed_goes_with_the_tickets(
  before: Window,
  after: Window,
  from: Int,
  to: Int,
  end: Int,
  pair: Handoff,
) {
  require 0 <= from <= to, end >= 0
  require every position in 0..end {
    after.owed(position, pair)
      == if from <= position < to { 0 } else { before.owed(position, pair) }
  }

  claim after.owed_between(0, end, pair)
    == before.owed_between(0, end, pair) - before.owed_between(from, min(to, end), pair)
  decreases end

  if end > 0 {
    what_is_owed_goes_with_the_tickets(before, after, from, to, end - 1, pair)
  }
}

proof fn vacant_places_are_owed_nothing(window: Window, from: Int, to: Int, pair: Handoff) {
  require 0 <= from <= to, every position in from..to { window.owed(position, pair) == 0 }
  claim window.owed_between(0, to, pair) == window.owed_between(0, from, pair)
  decreases to

  if from < to { vacant_places_are_owed_nothing(window, from, to - 1, pair) }
}

proof fn shelving_adds_up(first: Window, second: Window, third: Window) {
  require second.has_only_shelved(first), third.has_only_shelved(second)
  claim third.has_only_shelved(first)
}
