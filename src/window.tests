import random
import ./archive { Archive }
import ./clock { Clock, Kind }
import ./lines { Priority }
import ./teams { Team, no_team }

fn event(ticket: Int, at: Minute, kind: Kind, team: Team = 1) -> Event {
  priority = if kind is :open | :priority { Priority.all[at % 4] } else { none }
  change = Change(kind, if kind is :open | :assign { team } else { no_team }, priority)
  Event { ticket, at, change }
}

// Returns the positions of the strays.
fn Window.follow_all(edit self, log: [Event]) -> List<Int> {
  (tickets, minutes, changes) = (log.map(e => e.ticket), log.map(e => e.at), log.map(e => e.change))
  var strays = List<Int>()
  @follow(Events { tickets, minutes, changes }, k => strays.push(k))
  strays
}

test "only a ticket that opens above all before it is followed" {
  var window = Window(10, 128)
  expect window.follow_all([
    event(10, 0, :open),
    event(12, 1, :open),
    event(11, 2, :open),
    event(13, 3, :wait),
    event(13, 4, :open),
    event(12, 5, :wait),
    event(14, 6, :open),
    event(12, 7, :open),
    event(11, 8, :close),
  ]) == [0, 2, 3, 4, 8]

  followed = window.finish()
  expect followed.highest == 14 and followed.shelves.map(shelf => shelf.size()) == [2]
  var archive = Archive()
  archive.add(followed.shelves)
  clocks = archive.find([12]).map(found => found.ticket.clock)
  expect clocks == [Clock { status: :waiting, now: 8, worked: 4, waited: 3 }]
}

test "a ticket is found whatever the gaps, until it's shelved" (seed: Int) {
  var rng = random.new(seed), log = List<Event>(), numbers = List<Int>(), number = 0
  gap_bits = rng.below(50)
  for _ in 0..2000 {
    number += if seed % 4 == 0 {
      1 << gap_bits
    } else {
      1 + rng.below(1 << rng.below(gap_bits + 1))
    }

    numbers.push(number)
    log.push(event(number, 0, :open))
    log.push(event(numbers[max(numbers.size - 1 - rng.below(380), 0)], 0, :wait))
  }

  var window = Window(-1, 1024)
  expect window.follow_all(log).is_empty()
  expect window.follow_all([event(numbers[0], 0, :close), event(number, 0, :close)]) == [0]
  expect window.finish().shelves.sum(shelf => shelf.size()) == 2000
}

test "the directory finds nearly every ticket by itself" {
  gap = each(1, 7, 200)
  var window = Window(-1, 512)
  _ = window.follow_all(List.filled_by(2000, k => event(1_000_000_007 + gap * k, 0, :open)))
  for position, live in window.ring {
    if live.number > window.highest - 400 * gap {
      expect guess(window.directory, live.number, 512) == position
    }
  }
}

test "each ticket's handoffs go with it to its shelf, as the ring goes round" {
  var window = Window(-1, 128, credits_teams: false, keeps_timesheet: true), log = List<Event>()
  for number in 0..300 {
    at = Minute(10 * number)
    log.push(event(number, at, :open, team: 1))
    log.push(event(number, at + 1, :assign, team: 1))
    for k in 0..number % 4 {
      log.push(event(number, at + 2 + u32(k), :assign, team: 2 + u32(k)))
    }
  }

  expect window.follow_all(log).is_empty()
  kept = window.finish().shelves
    .flat_map(shelf => List.filled_by(shelf.size(), k => copy shelf.timesheet.handoff_times(k)))
  expect kept == List.filled_by(300, number => List.filled_by(number % 4, k => 2 + u32(k)))
}
