// Tickets that are unlikely to have more events, packed into about eight bytes each, in order of
// their numbers. Most are closed, but any of them may be reopened years later.
part proofs/shelf_bytes

import leb128
import ./census { Census, Question, Ticket }
import ./clock { Clock, Minute }
import ./history { Standing }
import ./routes { Route, Routes, no_route }
import ./states { State }
import ./teams { Handoff, Team }
import ./timesheet { Note, Timesheet }

// A ticket before it's packed.
pub data Item {
  number: Int = 0,
  route: Route = no_route,
  worked: u32 = 0,
  waited: u32 = 0,
  state: State = 0,
  opened_in_period: Bool = true,
}

pub spec fn Item.standing(self, teams: [Team]) -> Standing {
  Standing {
    number: @number,
    status: states.status_in(@state),
    worked: @worked,
    waited: @waited,
    priority: states.priority_in(@state),
    teams,
    opened_in_period: @opened_in_period,
  }
}

// A ticket's code has its state or `withdrawn` in the low four bits, and the size of its route in
// the high four. Its bytes have how many numbers were skipped before its own, its two times, and
// its route. A long route has a size of 0, and follows in LEB128.
type Code = u8

const withdrawn: Code = 15

// Fields are moved eight bytes at a time, so a ticket may touch this many.
const reach = 24

const tickets_per_mark = 32

// Where a ticket's bytes start, and the number of the ticket before it.
data Mark { at: Size, previous: Int }

type FieldSize = Int where 0 <= it <= 8
type Bits = Int where 0 <= it <= 32

// The same for a whole shelf. The times share a field, with the minutes worked in its low bits.
data Layout { skip_size: FieldSize, times_size: FieldSize, worked_bits: Bits }

// Some tickets whose clocks all stand at `now`, and whose teams have been credited up to then,
// unless their stays are kept in `timesheet`. `in_period` says which were opened in the period, and
// is empty if all were. For the proofs, `tickets` is what was packed, and `bounds` has where each
// one starts and ends.
pub type Shelf {
  pub readonly now: Minute,
  pub readonly lowest: Int,
  pub readonly highest: Int,
  pub readonly timesheet: Timesheet,
  layout: Layout,
  codes: List<Code>,
  in_period: List<Bool>,
  marks: List<Mark>,
  bytes: List<u8>,
  pub readonly tickets: ProofOnly<List<Standing>>,
  bounds: ProofOnly<List<Mark>>,
}
  claim @codes.size == @tickets.size and @tickets.size > 0
  claim holds_all(@bytes, @layout, @codes, @bounds, @tickets)
  claim @bounds[0].at == 0 and @bounds[0].previous == @lowest - 1
  claim @lowest == @tickets[0].number and @highest == @tickets[@tickets.size - 1].number
  claim every k, ticket in @tickets {
    @bounds[k + 1].previous == ticket.number and not ticket.teams.is_empty()
  }
  claim every j in 0..@tickets.size {
    every i in 0..j { @tickets[i].number < @tickets[j].number }
  }
  claim @in_period.is_empty() or @in_period.size == @tickets.size
  claim every k, ticket in @tickets {
    ticket.opened_in_period == (@in_period.is_empty() or @in_period[k])
  }
  claim @marks.size == @codes.size.ceil_div(tickets_per_mark)
  claim every k, mark in @marks { mark == @bounds[k * tickets_per_mark] }

// Compares every field that exists at run time.
pub Shelf is Equal {
  fn equals(self, other: Shelf) -> Bool {
    (@now, @lowest, @highest, @layout) == (other.now, other.lowest, other.highest, other.layout)
      and @timesheet == other.timesheet
      and @codes == other.codes
      and @in_period == other.in_period
      and @marks == other.marks
      and @bytes == other.bytes
  }
}

pub spec fn Shelf.is_withdrawn(self, position: Int) -> Bool {
  0 <= position < @codes.size and @codes[position] & 15 == withdrawn
}

pub fn Shelf.size(self) -> Size { @codes.size }

inline fn Shelf.opened_in_period(self, position: Size) -> Bool {
  @in_period.is_empty() or @in_period[position]
}

// The items have to be in order. It takes their long routes out of `book`.
pub simd fn Shelf.pack(items: [Item], now: Minute, edit book: Routes, notes: [Note] = []) -> Shelf {
  require items.size > 0
  claim result.now == now and result.tickets.size == items.size
  claim every k, item in items {
    result.tickets[k] == item.standing((old book).spelled(item.route))
      and result.is_withdrawn(k) == (item.state == withdrawn)
  }

  claim every route: Route {
    book.spelled(route) == (old book).spelled(route) or any item in items { item.route == route }
  }

  layout = Layout.of(items)
  room = items.size * (layout.skip_size + layout.times_size + 8) + reach
  var codes = List.filled(items.size, Code(0))
  var marks = List<Mark>()
  var bytes = List.filled(room, u8(0))
  var mark = Mark { at: 0, previous: items[0].number - 1 }
  spec tickets = items.map(item => item.standing(book.spelled(item.route)))
  spec var bounds = [mark][..]
  marks.reserve_exact(items.size.ceil_div(tickets_per_mark))
  for k, item in items {
    invariant holds_all(bytes, layout, codes, bounds, tickets[..k])
    invariant bounds[0].at == 0 and bounds[0].previous == items[0].number - 1 and bounds[k] == mark
    invariant every j in 0..k {
      bounds[j + 1].at <= mark.at
        and bounds[j + 1].previous == items[j].number
        and codes[j] & 15 == items[j].state
        and not tickets[j].teams.is_empty()
    }

    invariant every j in 0..k {
      items[j].number <= mark.previous and every i in 0..j { items[i].number < items[j].number }
    }

    invariant marks.size == k.ceil_div(tickets_per_mark)
    invariant every j in 0..marks.size { marks[j] == bounds[j * tickets_per_mark] }
    invariant every route: Route {
      book.spelled(route) == (old book).spelled(route)
        or (book.spelled(route).is_empty() and any j in 0..k { items[j].route == route })
    }

    if k % tickets_per_mark == 0 { marks.push(mark) }
    spec before = bytes
    codes[k] = pack_one(item, layout, edit book, edit bytes, edit mark)
    prove every j in 0..k {
      holds(bytes, layout, codes[j], bounds[j], bounds[j + 1], tickets[j])
    } by {
      later_bytes_are_no_matter(
        before,
        bytes,
        layout,
        codes[j],
        bounds[j],
        bounds[j + 1],
        tickets[j],
      )
    }

    spec bounds = bounds + [mark]
  }

  kept = copy bytes[..mark.at + reach]
  prove every k in 0..items.size {
    holds(kept, layout, codes[k], bounds[k], bounds[k + 1], tickets[k])
  } by {
    later_bytes_are_no_matter(bytes, kept, layout, codes[k], bounds[k], bounds[k + 1], tickets[k])
  }

  Shelf {
    now,
    lowest: items[0].number,
    highest: mark.previous,
    timesheet: Timesheet(notes, items.size),
    layout,
    codes,
    in_period: if items.all(item => item.opened_in_period) {
      []
    } else {
      items.map(item => item.opened_in_period)
    },
    marks,
    bytes: kept,
    tickets: proof_only(tickets),
    bounds: proof_only(bounds),
  }
}

// Writes a ticket at `mark`, moves the mark past it, and returns its code.
inline fn pack_one(
  item: Item,
  layout: Layout,
  edit book: Routes,
  edit bytes: List<u8>,
  edit mark: Mark,
) -> Code {
  require item.route != no_route
  proved require layout.fits(item.number - 1 - mark.previous, item.worked, item.waited)
  spec teams = (old book).spelled(item.route)
  claim holds(bytes, layout, result, old mark, mark, item.standing(teams))
  claim result & 15 == item.state and not teams.is_empty()
  claim old mark.previous < mark.previous
    and mark.previous == item.number
    and old mark.at <= mark.at
    and mark.at <= bytes.size
  claim every k in 0..old mark.at { bytes[k] == (old bytes)[k] }
  claim every route: Route {
    book.spelled(route) == (old book).spelled(route)
      or (route == item.route and book.spelled(route).is_empty())
  }

  Layout { skip_size, times_size, worked_bits } = layout
  route_at = mark.at + skip_size + times_size
  edit fields = bytes[mark.at..mark.at + reach]
  fields.store_le64(0, u64(item.number - 1 - mark.previous))
  fields.store_le64(skip_size, u64(item.worked) | (u64(item.waited) << worked_bits))
  fields.store_le64(skip_size + times_size, item.route)
  prove has_numbers(bytes, layout, mark, item.standing(teams))
  if routes.is_short(item.route) {
    route_size = routes.short_length(item.route)
    prove has_field(bytes, route_at, route_size, item.route)
    mark = Mark { at: route_at + route_size, previous: item.number }
    item.state | Code(route_size << 4)
  } else {
    mark = Mark {
      at: pack_long(book.remove_long(item.route), edit bytes, route_at),
      previous: item.number,
    }

    item.state
  }
}

inline fn Layout.of(items: [Item]) -> Layout {
  require items.size > 0
  claim every k, item in items {
    result.fits(
      if k == 0 { 0 } else { item.number - 1 - items[k - 1].number },
      item.worked,
      item.waited,
    )
  }

  var skips: u64 = 0, worked: u32 = 0, waited: u32 = 0, previous = items[0].number - 1
  for k, item in items {
    invariant previous == if k == 0 { items[0].number - 1 } else { items[k - 1].number }
    invariant every j in 1..k { 0 <= items[j].number - 1 - items[j - 1].number <= skips }
    invariant every j in 0..k { items[j].worked <= worked and items[j].waited <= waited }

    skips |= u64(item.number - 1 - previous)
    worked |= item.worked
    waited |= item.waited
    previous = item.number
  }

  Layout {
    skip_size: skips.bit_width().ceil_div(8),
    times_size: (worked.bit_width() + waited.bit_width()).ceil_div(8),
    worked_bits: worked.bit_width(),
  }
}

// Writes the route's size in bytes and then its teams, and returns where they end. It makes room
// for them, which the rest of the shelf doesn't count on.
fn pack_long(teams: [Team], edit bytes: List<u8>, at: Size) -> Size {
  claim appears_at(bytes, long_bytes(teams), at) and result == at + long_bytes(teams).size
  claim every k in 0..min(at, old bytes.size) { bytes[k] == (old bytes)[k] }

  var packed = List<u8>(), size = List<u8>()
  for team in teams { leb128.put(edit packed, team) }
  leb128.put(edit size, u64(packed.size))
  bytes.grow_by(size.size + packed.size, 0)
  bytes[at..][..size.size].copy_from(size)
  bytes[at + size.size..][..packed.size].copy_from(packed)
  at + size.size + packed.size
}

// Returns the bytes of the teams of the long route at `mark`, and moves the mark past them.
inline fn pass_long(bytes: [u8], edit mark: Mark, teams: ProofOnly<List<Team>>) -> [u8] {
  proved require appears_at(bytes, long_bytes(teams), mark.at)
  claim result == team_bytes(teams)
  claim mark.at == old mark.at + long_bytes(teams).size and mark.previous == old mark.previous

  var at: Int = mark.at
  size = Int(leb128.read(bytes, edit at) else panic("a long route was packed here"))
  mark.at = at + size
  bytes[at..at + size]
}

fn unpack_long(packed: [u8], expected: ProofOnly<List<Team>>) -> List<Team> {
  proved require packed == team_bytes(expected)
  claim result == expected

  var teams = List<Team>(), at = 0
  teams.reserve(packed.size)
  loop {
    invariant teams == expected[..teams.size] and packed[at..] == team_bytes(expected[teams.size..])

    proof if teams.size < expected.size {
      prove packed[at..]
        == leb128.encoding(expected[teams.size]) + team_bytes(expected[teams.size + 1..])
    }

    team = leb128.read(packed, edit at) else return teams
    teams.push(Team(team))
  }
}

const low_bytes: List<u64> =
  List.filled_by(16, size => if size < 8 { (u64(1) << (8 * size)) - 1 } else { u64.max_value() })

// Reads the ticket at `mark`, and moves the mark past it. If its route is long, it has `no_route`
// here, and the mark stops at the route.
inline fn unpack(
  bytes: [u8],
  layout: Layout,
  code: Code,
  opened_in_period: Bool,
  edit mark: Mark,
  end: ProofOnly<Mark>,
  ticket: ProofOnly<Standing>,
) -> Item {
  proved require holds(bytes, layout, code, mark, end, ticket)
  proved require opened_in_period == ticket.opened_in_period
  claim result.state == code & 15
    and result.number == ticket.number
    and mark.previous == end.previous
  claim result.state == withdrawn or result.standing(ticket.teams) == ticket
  claim if result.route == no_route {
    appears_at(bytes, long_bytes(ticket.teams), mark.at)
      and end.at == mark.at + long_bytes(ticket.teams).size
  } else {
    routes.is_short(result.route)
      and routes.spelled_short(result.route) == ticket.teams
      and mark == end
  }

  Layout { skip_size, times_size, worked_bits } = layout
  fields = bytes[mark.at..mark.at + reach]
  route_size = Int(code >> 4)
  number = mark.previous + 1 + Int(fields.load_le64(0) & low_bytes[skip_size])
  times = fields.load_le64(skip_size) & low_bytes[times_size]
  route = fields.load_le64(skip_size + times_size) & low_bytes[route_size]
  proof {
    a_field_reads_back(bytes, mark.at, skip_size, u64(ticket.number - 1 - mark.previous))
    a_field_reads_back(
      bytes,
      mark.at + skip_size,
      times_size,
      layout.times(ticket.worked, ticket.waited),
    )
    the_times_read_back(layout, ticket.worked, ticket.waited)
  }

  prove every packed: Route {
    if has_field(bytes, mark.at + skip_size + times_size, route_size, packed) { route == packed }
  }

  mark = Mark { at: mark.at + skip_size + times_size + route_size, previous: number }
  Item {
    number,
    route,
    worked: u32.wrap(times & ((u64(1) << worked_bits) - 1)),
    waited: u32.wrap(times >> worked_bits),
    state: code & 15,
    opened_in_period,
  }
}

inline fn Item.ticket(self, now: Minute) -> Ticket {
  Ticket {
    number: @number,
    clock: Clock { status: states.status_in(@state), now, worked: @worked, waited: @waited },
    route: @route,
    credited: @worked,
    priority: states.priority_in(@state),
    opened_in_period: @opened_in_period,
  }
}

// Reads the ticket at `mark`, and moves the mark past it. A long route is put in `book`.
inline fn Shelf.read(self, position: Size, edit mark: Mark, edit book: Routes) -> Item {
  proved require position < @tickets.size and mark == @bounds[position]
  claim mark == @bounds[position + 1] and (result.state == withdrawn) == @is_withdrawn(position)
  claim @is_withdrawn(position) or result.standing(book.spelled(result.route)) == @tickets[position]

  spec ticket = @tickets[position]
  var item = unpack(
    @bytes,
    @layout,
    @codes[position],
    @opened_in_period(position),
    edit mark,
    proof_only(@bounds[position + 1]),
    proof_only(ticket),
  )
  if item.route == no_route {
    packed = pass_long(@bytes, edit mark, proof_only(ticket.teams))
    item.route = book.keep_long(unpack_long(packed, proof_only(ticket.teams)))
  }

  item
}

// Adds up something about the chosen tickets before `end` that haven't been withdrawn.
spec fn Shelf.total(self, question: Question, end: Int, amount: fn(Standing) -> Int) -> Int {
  if not (0 < end <= @tickets.size) { return 0 }

  ticket = @tickets[end - 1]
  counts = not @is_withdrawn(end - 1)
    and question.chooses(ticket.opened_in_period, ticket.priority, ticket.teams)
  @total(question, end - 1, amount) + (if counts { amount(ticket) } else { 0 })
}

pub simd fn Shelf.count_into(self, edit census: Census) {
  spec before = old census
  spec rest = before.end - @now
  spec all = @tickets.size

  // Each chosen ticket that's still here is counted once, and its time since it was shelved goes to
  // the customer or to the team that has it. No other is counted.
  claim census.subtotals.still_open
    == before.subtotals.still_open
      + @total(before.question, all, ticket => Int(ticket.status != :closed))
  claim if before.question.wants_tables {
    census.subtotals.waited
      == before.subtotals.waited + @total(before.question, all, ticket => ticket.waited_after(rest))
  }

  claim every pair: Handoff {
    if before.question.wants_tables {
      census.minutes(pair)
        == before.minutes(pair)
          + @total(before.question, all, ticket => ticket.share_of(rest, pair))
    }
  }

  var mark = Mark { at: 0, previous: @lowest - 1 }, book = Routes()
  for k in 0..@codes.size {
    invariant census.subtotals.still_open
      == before.subtotals.still_open
        + @total(before.question, k, ticket => Int(ticket.status != :closed))
    invariant if before.question.wants_tables {
      census.subtotals.waited
        == before.subtotals.waited + @total(before.question, k, ticket => ticket.waited_after(rest))
    }

    invariant every pair: Handoff {
      if before.question.wants_tables {
        census.minutes(pair)
          == before.minutes(pair)
            + @total(before.question, k, ticket => ticket.share_of(rest, pair))
      }
    }

    item = @read(k, edit mark, edit book)
    if item.state != withdrawn and census.choose(item.ticket(@now), book, @timesheet, k) {
      if item.state < states.first_closed {
        census.count(item.ticket(@now), book, @timesheet.handoff_times(k))
      } else {
        census.count_settled(item.ticket(@now), book, @timesheet.handoff_times(k))
      }
    }

    if not routes.is_short(item.route) { _ = book.remove_long(item.route) }
  }
}

// Shelves in order. `lowest` repeats each one's lowest number, so that a search stays in the cache.
pub type Archive { pub readonly shelves: List<Shelf> = [], lowest: List<Int> = [] }
  claim @lowest.size == @shelves.size and every k, shelf in @shelves { @lowest[k] == shelf.lowest }

  // No ticket is on two shelves.
  claim are_in_order(@shelves)

pub spec fn are_in_order(shelves: [Shelf]) -> Bool {
  every j in 0..shelves.size {
    every i in 0..j { shelves[i].highest < shelves[j].lowest }
  }
}

pub spec fn Shelf.has(self, number: Int) -> Bool {
  any ticket in @tickets { ticket.number == number }
}

pub spec fn Archive.has(self, number: Int) -> Bool {
  any shelf in @shelves { shelf.has(number) }
}

pub fn Archive.new() -> Archive {
  claim result.shelves.is_empty()

  Archive {}
}

pub fn Archive.add(edit self, take shelves: List<Shelf>) {
  claim identical(@shelves, old @shelves + old shelves) and are_in_order(old shelves)

  for shelf in take shelves {
    if @shelves.last() is some(last) and last.highest >= shelf.lowest {
      panic("shelves come in order")
    }

    @lowest.push(shelf.lowest)
    @shelves.push(shelf)
  }
}

pub fn Archive.into_shelves(take self) -> List<Shelf> { take @shelves }

pub data Place { shelf: Size, position: Size }

// The ticket for the number at position `asked`. If its route is long, it has `no_route`, and
// `long` has the teams.
pub data Found { asked: Size, place: Place, ticket: Ticket, long: List<Team> }

pub spec fn Found.teams(self) -> [Team] {
  if @ticket.route == no_route { @long } else { routes.spelled_short(@ticket.route) }
}

// Says that a ticket is just as it was packed, and has no time that's still to be credited.
pub spec fn Found.is_from(self, shelf: Shelf) -> Bool {
  Ticket { number, clock, route, credited, priority, opened_in_period } = @ticket
  @place.position < shelf.tickets.size
    and shelf.tickets[@place.position] == Standing {
      number,
      status: clock.status,
      worked: clock.worked,
      waited: clock.waited,
      priority,
      teams: @teams(),
      opened_in_period,
    }
    and clock.now == shelf.now
    and credited == clock.worked
    and routes.is_short(route)
    and not @teams().is_empty()
}

pub spec fn Archive.answers(self, numbers: [Int], found: Found) -> Bool {
  numbers.get(found.asked) == found.ticket.number
    and found.place.shelf < @shelves.size
    and found.is_from(@shelves[found.place.shelf])
}

// A search that has got as far as a shelf, and then a mark.
data Search { asked: Size, number: Int, shelf: Size, mark: Size = 0 }

// Each step of a search misses the cache, so a group of searches takes each step together.
pub fn Archive.find(self, numbers: [Int]) -> List<Found> {
  claim every found in result { @answers(numbers, found) }
  claim every k, number in numbers {
    not @has(number) or any found in result { found.asked == k }
  }

  var all = List<Found>(), searches = List<Search>(), first: Size = 0
  while first < numbers.size {
    invariant every found in all { @answers(numbers, found) }
    invariant first <= numbers.size and every k in 0..first {
      not @has(numbers[k]) or any found in all { found.asked == k }
    }

    end = min(first + 64, numbers.size)
    @find_shelves(numbers, first, end, edit searches)
    @find_marks(edit searches)
    for done, search in searches {
      invariant every k in 0..first {
        not @has(numbers[k]) or any found in all { found.asked == k }
      }

      invariant every j in 0..done {
        not @shelves[searches[j].shelf].has(searches[j].number)
          or any found in all { found.asked == searches[j].asked }
      }

      if @shelves[search.shelf].find(search) is some(found) { all.push(found) }
    }

    first = end
  }

  all
}

// Starts a search for each number that's between some shelf's ends.
fn Archive.find_shelves(self, numbers: [Int], first: Size, end: Size, edit searches: List<Search>) {
  require end <= numbers.size
  claim every search in searches {
    numbers.get(search.asked) == search.number and search.shelf < @shelves.size
  }

  claim every k in first..end {
    not @has(numbers[k])
      or any search in searches { search.asked == k and @shelves[search.shelf].has(numbers[k]) }
  }

  searches.clear()
  highest = (@shelves.last() else return).highest
  for asked in first..end {
    invariant every search in searches {
      numbers.get(search.asked) == search.number and search.shelf < @shelves.size
    }

    invariant every k in first..asked {
      not @has(numbers[k])
        or any search in searches { search.asked == k and @shelves[search.shelf].has(numbers[k]) }
    }

    number = numbers[asked]
    if not (@lowest[0] <= number <= highest) { continue }
    shelf = last_at_most(@lowest, number)
    @shelves.prefetch(shelf)
    searches.push(Search { asked, number, shelf })
  }

  searches.retain(search => search.number <= @shelves[search.shelf].highest)
}

fn Archive.find_marks(self, edit searches: [Search]) {
  claim every k, search in searches {
    search == Search { ..(old searches)[k], mark: search.mark }
      and search.shelf < @shelves.size
      and @shelves[search.shelf].starts_before(search.mark, search.number)
  }

  for edit search in searches {
    search.mark = @shelves[search.shelf].guess_mark(search.number)
  }

  for edit search in searches {
    search.mark = @shelves[search.shelf].find_mark(search.number, search.mark)
  }
}

// This is `partition_point` without its branches, which would be mispredicted.
inline fn last_at_most(sorted: [Int], number: Int) -> Size {
  proved require sorted.size > 0 and sorted[0] <= number
  proved require every j in 0..sorted.size {
    every i in 0..j { sorted[i] <= sorted[j] }
  }

  claim result < sorted.size and every k, item in sorted { (k <= result) == (item <= number) }

  var low: Size = 0, count = sorted.size
  while count > 1 {
    invariant every k in low + count..sorted.size { sorted[k] > number }

    half = count / 2
    low += half * Int(sorted[low + half] <= number)
    count -= half
  }

  low
}

// Supposes that the numbers are evenly spread.
fn Shelf.guess_mark(self, number: Int) -> Size {
  numbers_per_mark = u64((@highest - @lowest) / @marks.size) + 1
  guess = Int(u64(number - @lowest) / numbers_per_mark)
  @marks.prefetch(guess)
  guess
}

spec fn Shelf.starts_before(self, mark: Size, number: Int) -> Bool {
  mark < @marks.size and @marks[mark].previous < number
}

// Returns the last mark that comes before a number.
fn Shelf.find_mark(self, number: Int, guess: Size) -> Size {
  claim @starts_before(result, number)

  var mark = guess
  while @marks[mark].previous >= number { mark -= 1 }
  while mark + 1 < @marks.size and @marks[mark + 1].previous < number { mark += 1 }
  @codes.prefetch(mark * tickets_per_mark)
  for line in 0..3 { @bytes.prefetch(@marks[mark].at + 64 * line) }
  mark
}

fn Shelf.find(self, search: Search) -> Found? {
  proved require @starts_before(search.mark, search.number)
  claim if result is some(found) {
    found.is_from(self)
      and found.ticket.number == search.number
      and found.asked == search.asked
      and found.place.shelf == search.shelf
  } else {
    not @has(search.number)
  }

  var mark = copy @marks[search.mark]
  for position in search.mark * tickets_per_mark..@codes.size {
    invariant mark == @bounds[position]

    // The ticket hasn't been passed, so it isn't on this shelf if a higher number comes next.
    invariant every k in 0..position { @tickets[k].number < search.number }

    spec (ticket, end) = (@tickets[position], @bounds[position + 1])
    item = unpack(
      @bytes,
      @layout,
      @codes[position],
      @opened_in_period(position),
      edit mark,
      proof_only(end),
      proof_only(ticket),
    )

    // A route can be huge, so it's only unpacked for the ticket that's wanted.
    var long = List<Team>()
    if item.route == no_route {
      packed = pass_long(@bytes, edit mark, proof_only(ticket.teams))
      if item.number == search.number { long = unpack_long(packed, proof_only(ticket.teams)) }
    }

    if item.number < search.number { continue }
    if item.number > search.number { break }
    if item.state == withdrawn { panic("a ticket is only taken over once") }

    place = Place { shelf: search.shelf, position }
    return Found { asked: search.asked, place, ticket: item.ticket(@now), long }
  }

  none
}

// Leaves a ticket out of the count, since something else has taken it over.
pub fn Archive.withdraw(edit self, place: Place) {
  claim @shelves.size == old @shelves.size
  claim every k, shelf in @shelves {
    spec was = (old @shelves)[k]
    shelf.tickets == was.tickets
      and shelf.now == was.now
      and shelf.lowest == was.lowest
      and shelf.highest == was.highest
      and every position in 0..shelf.tickets.size {
        shelf.is_withdrawn(position)
          == (was.is_withdrawn(position) or (k == place.shelf and position == place.position))
      }
  }

  @shelves[place.shelf].codes[place.position] |= withdrawn
}
