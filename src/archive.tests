import random { Rng }
import ./clock { Status }
import ./lines { Priority }

const now = u32.max_value()

// A ticket, with its route spelled out.
data Spelled {
  number: Int,
  clock: Clock,
  priority: Priority,
  teams: List<Team>,
  opened_in_period: Bool,
}

fn spell(ticket: Ticket, book: Routes) -> Spelled {
  expect ticket.credited == ticket.clock.worked
  Spelled {
    number: ticket.number,
    clock: ticket.clock,
    priority: ticket.priority,
    teams: book.teams(ticket.route),
    opened_in_period: ticket.opened_in_period,
  }
}

// Returns a number of any width up to `bits`.
fn any_number(edit rng: Rng, bits: Int) -> Int { rng.below(1 << rng.below(bits + 1)) }

fn any_tickets(seed: Int, count: Size) -> List<Spelled> {
  var rng = random.new(seed), number = -1
  List.filled_by(count, k => {
    number = if k == 99 { Int.max_value() } else { number + 1 + any_number(edit rng, 56) }
    worked = u32(any_number(edit rng, 32))
    waited = min(u32(any_number(edit rng, 32)), now - worked)
    team_bits = if rng.below(4) == 0 { 31 } else { 7 }
    Spelled {
      number,
      clock: Clock { status: Status.all[rng.below(3)], now, worked, waited },
      priority: Priority.all[rng.below(4)],
      teams: List.filled_by(1 + rng.below(10), _ => Team(1 + any_number(edit rng, team_bits))),
      opened_in_period: rng.below(4) > 0,
    }
  })
}

fn shelf_of(all: [Spelled]) -> Shelf {
  var book = Routes()
  items = all.map(spelled => {
    var route = no_route
    for team in spelled.teams { route = book.extend(route, team) }
    Spelled { number, clock, priority, .. } = spelled
    Item {
      number,
      route,
      worked: clock.worked,
      waited: clock.waited,
      state: states.state_of(clock.status, priority),
      opened_in_period: spelled.opened_in_period,
    }
  })

  Shelf.pack(items, now, edit book)
}

fn archive_of(all: [Spelled], shelf_size: Size) -> Archive {
  var archive = Archive()
  archive.add(all.chunks(shelf_size).map(tickets => shelf_of(tickets)))
  archive
}

fn Archive.look_up(self, numbers: [Int]) -> List<(Spelled, Place)> {
  var book = Routes()
  @find(numbers).map(found => {
    var ticket = copy found.ticket
    expect ticket.number == numbers[found.asked]
    if ticket.route == no_route { ticket.route = book.keep_long(found.long) }
    (spell(ticket, book), found.place)
  })
}

test "tickets of every size are found again, and the numbers between them aren't" (seed: Int) {
  all = any_tickets(seed, 100)
  numbers = Set.of(all.flat_map(spelled => [spelled.number - 1, spelled.number])).keys()
  for shelf_size in [1, 3, 70] {
    expect archive_of(all, shelf_size).look_up(numbers).map(found => found.0) == all
  }
}

test "every ticket is visited unless it was withdrawn" (seed: Int, taken: u64) {
  all = any_tickets(seed, 64)
  var archive = archive_of(all, 64), left = List<Spelled>()
  for k, (spelled, place) in archive.look_up(all.map(spelled => spelled.number)) {
    if (taken >> k) & 1 == 1 { archive.withdraw(place) } else { left.push(spelled) }
  }

  var visited = List<Spelled>()
  shelf = archive.shelves[0]
  var mark = Mark { at: 0, previous: shelf.lowest - 1 }, book = Routes()
  for k in 0..shelf.size() {
    item = shelf.read(k, edit mark, edit book)
    if item.state != withdrawn { visited.push(spell(item.ticket(now), book)) }
  }

  expect visited == left
}

test "the lowest number and the highest can be neighbors" {
  all = any_tickets(1, 100)
  ends = [Spelled { ..all[0], number: 0 }, all[99]]
  expect archive_of(ends, 2).look_up([0, 1, Int.max_value()]).map(found => found.0) == ends[..]
}
