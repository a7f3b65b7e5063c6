// A sum for each pair of teams, such as the minutes of the stays that began with that handoff. A
// ticket's first stay is counted as a handoff from `no_team`.
import ./history { last_handoff_of }
import ./routes { Route, Routes }
import ./teams { Handoff, Team }

const row_size = 256

// `small` is a grid for the teams whose numbers fit in a byte. It has only as many rows as it
// needs.
pub type PairSums { small: List<Int> = [], large: Map<(Team, Team), Int> = Map() }
  claim @small.size <= row_size * row_size

pub spec fn PairSums.of(self, pair: Handoff) -> Int { @get(pair.0, pair.1) }

// What an amount that's meant for one pair adds to another's sum.
pub spec fn share(amount: Int, meant: Handoff, pair: Handoff) -> Int {
  if pair == meant { amount } else { 0 }
}

pub fn PairSums.new() -> PairSums {
  claim every pair: Handoff { result.of(pair) == 0 }

  PairSums {}
}

pub inline fn PairSums.add(edit self, pair: (Team, Team), amount: Int) {
  claim every other: Handoff {
    @of(other) == (old self).of(other) + share(amount, pair, other)
  }

  (from, to) = pair
  cell = Int(from) * row_size + Int(to)
  if to < row_size and cell < @small.size {
    @small[cell] += amount
  } else {
    @add_new(from, to, amount)
  }
}

// Minutes for a cell of the grid, which are still to be added.
pub data Credit { cell: u16 = 0, minutes: u32 = 0 }

pub spec fn Credit.of(self, pair: Handoff) -> Int {
  share(@minutes, (Team(@cell / row_size), Team(@cell % row_size)), pair)
}

// Gets ready to add minutes for a route's last handoff. Adding in a loop of its own is quicker,
// since the cells have been sent for by then. A long route's minutes are added at once.
pub inline fn PairSums.prepare(edit self, route: Route, book: Routes, minutes: u32) -> Credit {
  claim every pair: Handoff {
    @of(pair) + result.of(pair)
      == (old self).of(pair) + share(minutes, last_handoff_of(book.spelled(route)), pair)
  }

  if not routes.is_short(route) {
    @add(book.last_handoff(route), minutes)
    return Credit {}
  }

  // A short route's last two bytes are its cell.
  @small.prefetch(u16.wrap(route))
  Credit { cell: u16.wrap(route), minutes }
}

pub inline fn PairSums.add_all(edit self, credits: [Credit]) {
  claim every pair: Handoff {
    @of(pair) == (old self).of(pair) + credits.sum(credit => credit.of(pair))
  }

  for credit in credits {
    if credit.cell < @small.size {
      @small[credit.cell] += credit.minutes
    } else {
      @add_new(credit.cell >> 8, credit.cell & 0xff, credit.minutes)
    }
  }
}

fn PairSums.add_new(edit self, from: Team, to: Team, amount: Int) {
  claim every pair: Handoff {
    @of(pair) == (old self).of(pair) + share(amount, (from, to), pair)
  }

  if from < row_size and to < row_size {
    @small.grow_to((Int(from) + 1) * row_size, 0)
    @small[Int(from) * row_size + Int(to)] += amount
  } else {
    @large.get_or_insert((from, to), 0) += amount
  }
}

pub fn PairSums.get(self, from: Team, to: Team) -> Int {
  if from < row_size and to < row_size {
    @small.get(Int(from) * row_size + Int(to)) else 0
  } else {
    @large.get((from, to)) else 0
  }
}

// Visits the pairs whose sums aren't zero.
pub fn PairSums.for_each(self, visit: fn(Team, Team, Int)) {
  for cell, sum in @small {
    if sum != 0 { visit(Team(cell / row_size), Team(cell % row_size), sum) }
  }

  for (from, to), sum in @large {
    if sum != 0 { visit(from, to, sum) }
  }
}

pub fn PairSums.absorb(edit self, other: PairSums) {
  claim every pair: Handoff { @of(pair) == (old self).of(pair) + other.of(pair) }

  @small.grow_to(other.small.size, 0)
  for cell, sum in other.small { @small[cell] += sum }
  for pair, sum in other.large { @large.get_or_insert(pair, 0) += sum }
}

test "sums are kept apart, for small teams and large" (amounts: List<(Bool, Bool, Bool, u8)>) {
  var halves = [PairSums(), PairSums()], model = Map<(Team, Team), Int>()
  for (half, from, to, amount) in amounts {
    pair = (255 + Team(from), 255 + Team(to))
    halves[Int(half)].add(pair, amount)
    if amount > 0 { model.get_or_insert(pair, 0) += amount }
  }

  var whole = PairSums(), found = Map<(Team, Team), Int>()
  for half in halves { whole.absorb(half) }
  whole.for_each((from, to, sum) => found.put((from, to), sum))
  expect found == model and model.all(((from, to), sum) => whole.get(from, to) == sum)
}
