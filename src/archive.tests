import random { Rng }

const now = u32.max_value()

// A ticket, with its route spelled out.
data Spelled { number: Int, clock: Clock, priority: Priority, teams: List<Team> }

fn spell(ticket: Ticket, book: Routes) -> Spelled {
  expect ticket.credited == ticket.clock.worked
  Spelled {
    number: ticket.number,
    clock: ticket.clock,
    priority: ticket.priority,
    teams: book.teams(ticket.route),
  }
}

// Returns a number of any width up to `bits`.
fn any_number(edit rng: Rng, bits: Int) -> Int { rng.below(1 << rng.below(bits + 1)) }

fn any_tickets(seed: Int, count: Size) -> List<Spelled> {
  var rng = random.new(seed), number = -1
  List.filled_by(count, k => {
    number = if k == 99 { Int.max_value() } else { number + 1 + any_number(edit rng, 56) }
    worked = u32(any_number(edit rng, 32))
    waited = min(u32(any_number(edit rng, 32)), now - worked)
    team_bits = if rng.below(4) == 0 { 31 } else { 7 }
    Spelled {
      number,
      clock: Clock { status: Status.all[rng.below(3)], now, worked, waited },
      priority: Priority.all[rng.below(4)],
      teams: List.filled_by(1 + rng.below(10), _ => Team(1 + any_number(edit rng, team_bits))),
    }
  })
}

fn shelf_of(all: [Spelled]) -> Shelf {
  var book = Routes()
  tickets = all.map(spelled => {
    var route = no_route
    for team in spelled.teams { route = book.extend(route, team) }
    Spelled { number, clock, priority, .. } = spelled
    Ticket { number, clock, route, credited: clock.worked, priority }
  })

  Shelf.pack(all.size, all[0].number, now, edit book, (k, _) => tickets[k])
}

test "tickets of every size are found again, and the numbers between them aren't" (seed: Int) {
  all = any_tickets(seed, 100)
  shelves = all.chunks(70).map(some_tickets => shelf_of(some_tickets))
  var book = Routes()
  for k, spelled in all {
    (ticket, _) = find(shelves, spelled.number, edit book) else panic("it's missing")
    expect spell(ticket, book) == spelled
    if k == 0 or all[k - 1].number < spelled.number - 1 {
      expect find(shelves, spelled.number - 1, edit book) is none
    }
  }
}

test "every ticket is visited unless it was withdrawn" (seed: Int, taken: u64) {
  all = any_tickets(seed, 64)
  var shelves = [shelf_of(all)], book = Routes(), left = List<Spelled>()
  for k, spelled in all {
    (_, place) = find(shelves, spelled.number, edit book) else panic("it's missing")
    if (taken >> k) & 1 == 1 { withdraw(edit shelves, place) } else { left.push(spelled) }
  }

  var visited = List<Spelled>()
  shelves[0].for_each((ticket, its_book) => visited.push(spell(ticket, its_book)))
  expect visited == left
}

test "the lowest number and the highest can be neighbors" {
  all = any_tickets(1, 100)
  ends = [Spelled { ..all[0], number: 0 }, all[99]]
  var book = Routes()
  for spelled in ends {
    expect find([shelf_of(ends)], spelled.number, edit book).map(found => found.0.number)
      == spelled.number
  }
}
