import random

// The other tests' logs give each share so few tickets that its list is seldom cut.
test "the latest of many tickets are listed, with ties, in whatever order they come" (seed: Int) {
  var rng = random.new(seed)
  (top, spread) = (rng.below(20), 1 + rng.below(200))
  limits = Limits { minutes: [50; 4] }
  var census = Census(Question { limits, late_count: top, wants_tables: false }, 1000, 300, 1)
  var numbers = List.filled_by(300, k => k), late = List<(Int, Int)>()
  rng.shuffle(edit numbers)
  for number in numbers {
    worked = u32(45 + rng.below(spread))
    clock = Clock { status: :closed, now: 1000, worked, waited: 0 }
    census.count(Ticket { number, clock, route: 1, credited: worked, priority: :p1 }, Routes(), [])
    if worked > 50 { late.push((number, Int(worked) - 50)) }
  }

  expect census.finish().latest.tickets.map(ticket => (ticket.number, Int(ticket.over)))
    == late.sorted_by(((number, over)) => (-over, number)).first_items(top)
}
