// Tickets that are unlikely to have more events, packed into about eight bytes each, in order of
// their numbers. Most are closed, but any of them may be reopened years later.
import leb128
import ./census { Census, Ticket }
import ./clock { Clock, Minute }
import ./routes { Route, Routes, no_route }
import ./states { State }
import ./teams { Team }

// A ticket before it's packed.
pub data Item {
  number: Int = 0,
  route: Route = no_route,
  worked: u32 = 0,
  waited: u32 = 0,
  state: State = 0,
}

// A ticket's code has its state or `withdrawn` in the low four bits, and the size of its route in
// the high four. Its bytes have how many numbers were skipped before its own, its two times, and
// its route. A long route has a size of 0, and follows in LEB128.
type Code = u8

const withdrawn: Code = 15

// Fields are moved eight bytes at a time, so a ticket may touch this many.
const reach = 24

const tickets_per_mark = 32

// Where a ticket's bytes start, and the number of the ticket before it.
data Mark { at: Size, previous: Int }

type FieldSize = Int where 0 <= it <= 8
type Bits = Int where 0 <= it <= 32

// The same for a whole shelf. The times share a field, with the minutes worked in its low bits.
data Layout { skip_size: FieldSize, times_size: FieldSize, worked_bits: Bits }

// Some tickets whose clocks all stand at `now`, and whose teams have been credited up to then.
pub type Shelf {
  now: Minute,
  pub readonly lowest: Int,
  highest: Int,
  layout: Layout,
  codes: List<Code>,
  marks: List<Mark>,
  bytes: List<u8>,
}

pub fn Shelf.size(self) -> Size { @codes.size }

// The items have to be in order. It takes their long routes out of `book`.
pub simd fn Shelf.pack(items: [Item], now: Minute, edit book: Routes) -> Shelf {
  require items.size > 0

  layout = Layout.of(items)
  Layout { skip_size, times_size, worked_bits } = layout
  room = items.size * (skip_size + times_size + 8) + reach
  var codes = List.filled(items.size, Code(0))
  var marks = List<Mark>()
  var bytes = List.filled(room, u8(0))
  var at: Size = 0, previous = items[0].number - 1
  marks.reserve_exact(items.size.ceil_div(tickets_per_mark))
  for k, item in items {
    if k % tickets_per_mark == 0 { marks.push(Mark { at, previous }) }

    edit fields = bytes[at..at + reach]
    fields.store_le64(0, u64(item.number - 1 - previous))
    fields.store_le64(skip_size, u64(item.worked) | (u64(item.waited) << worked_bits))
    fields.store_le64(skip_size + times_size, item.route)
    at += skip_size + times_size
    previous = item.number
    if routes.is_short(item.route) {
      route_size = routes.short_length(item.route)
      codes[k] = item.state | Code(route_size << 4)
      at += route_size
    } else {
      codes[k] = item.state
      at = pack_long(book.remove_long(item.route), edit bytes, at)
    }
  }

  Shelf {
    now,
    lowest: items[0].number,
    highest: previous,
    layout,
    codes,
    marks,
    bytes: copy bytes[..at + reach],
  }
}

inline fn Layout.of(items: [Item]) -> Layout {
  require items.size > 0

  var skips: u64 = 0, worked: u32 = 0, waited: u32 = 0, previous = items[0].number - 1
  for item in items {
    skips |= u64(item.number - 1 - previous)
    worked |= item.worked
    waited |= item.waited
    previous = item.number
  }

  Layout {
    skip_size: skips.bit_width().ceil_div(8),
    times_size: (worked.bit_width() + waited.bit_width()).ceil_div(8),
    worked_bits: worked.bit_width(),
  }
}

// Writes the route's size in bytes and then its teams, and returns where they end. It makes room
// for them, which the rest of the shelf doesn't count on.
fn pack_long(teams: [Team], edit bytes: List<u8>, at: Size) -> Size {
  var packed = List<u8>(), size = List<u8>()
  for team in teams { leb128.put(edit packed, team) }
  leb128.put(edit size, u64(packed.size))
  bytes.grow_by(size.size + packed.size, 0)
  bytes[at..][..size.size].copy_from(size)
  bytes[at + size.size..][..packed.size].copy_from(packed)
  at + size.size + packed.size
}

// Returns the bytes of the teams of the long route at `mark`, and moves the mark past them.
inline fn pass_long(bytes: [u8], edit mark: Mark) -> [u8] {
  var at: Int = mark.at
  size = Int(leb128.read(bytes, edit at) else panic("a long route was packed here"))
  mark.at = at + size
  bytes[at..at + size]
}

fn unpack_long(packed: [u8]) -> List<Team> {
  var teams = List<Team>(), at = 0
  teams.reserve(packed.size)
  while leb128.read(packed, edit at) is some(team) { teams.push(Team(team)) }
  teams
}

const low_bytes: List<u64> =
  List.filled_by(16, size => if size < 8 { (u64(1) << (8 * size)) - 1 } else { u64.max_value() })

// Reads the ticket at `mark`, and moves the mark past it. If its route is long, it has `no_route`
// here, and the mark stops at the route.
inline fn unpack(bytes: [u8], layout: Layout, code: Code, edit mark: Mark) -> Item {
  Layout { skip_size, times_size, worked_bits } = layout
  fields = bytes[mark.at..mark.at + reach]
  route_size = Int(code >> 4)
  number = mark.previous + 1 + Int(fields.load_le64(0) & low_bytes[skip_size])
  times = fields.load_le64(skip_size) & low_bytes[times_size]
  route = fields.load_le64(skip_size + times_size) & low_bytes[route_size]
  mark = Mark { at: mark.at + skip_size + times_size + route_size, previous: number }
  Item {
    number,
    route,
    worked: u32.wrap(times & ((u64(1) << worked_bits) - 1)),
    waited: u32.wrap(times >> worked_bits),
    state: code & 15,
  }
}

inline fn Item.ticket(self, now: Minute) -> Ticket {
  Ticket {
    number: @number,
    clock: Clock { status: states.status_in(@state), now, worked: @worked, waited: @waited },
    route: @route,
    credited: @worked,
    priority: states.priority_in(@state),
  }
}

// Visits the tickets that are still here, each with the book that has its route.
inline fn Shelf.for_each(self, visit: fn(Item, Routes)) {
  (bytes, layout) = (@bytes[..], @layout)
  var mark = Mark { at: 0, previous: @lowest - 1 }, book = Routes()
  for code in @codes {
    var item = unpack(bytes, layout, code, edit mark)
    is_long = item.route == no_route
    if is_long {
      item.route = book.keep_long(unpack_long(pass_long(bytes, edit mark)))
    }

    if item.state != withdrawn { visit(item, book) }
    if is_long { _ = book.remove_long(item.route) }
  }
}

pub simd fn Shelf.count_into(self, edit census: Census) {
  @for_each((item, book) => {
    if item.state >= states.first_closed {
      census.count_settled(item.ticket(@now), book)
    } else {
      census.count(item.ticket(@now), book)
    }
  })
}

// Shelves in order. `lowest` repeats each one's lowest number, so that a search stays in the cache.
pub type Archive { shelves: List<Shelf> = [], lowest: List<Int> = [] }

pub fn Archive.new() -> Archive { Archive {} }

pub fn Archive.add(edit self, take shelves: List<Shelf>) {
  for shelf in shelves { @lowest.push(shelf.lowest) }
  @shelves.append(shelves)
}

pub fn Archive.into_shelves(take self) -> List<Shelf> { take @shelves }

pub data Place { shelf: Size, position: Size }

// A search that has got as far as a shelf, and then a mark.
data Search { asked: Size, number: Int, shelf: Size, mark: Size = 0 }

// Calls `found` with the position of each number that's here. A long route is put in `book`.
//
// Each step of a search misses the cache, so a group of searches takes each step together.
pub fn Archive.find(self, numbers: [Int], edit book: Routes, found: fn(Size, Ticket, Place)) {
  highest = (@shelves.last() else return).highest
  var searches = List<Search>()
  for first in 0..numbers.size by 64 {
    searches.clear()
    for asked in first..min(first + 64, numbers.size) {
      number = numbers[asked]
      if not (@lowest[0] <= number <= highest) { continue }
      shelf = last_at_most(@lowest, number)
      @shelves.prefetch(shelf)
      searches.push(Search { asked, number, shelf })
    }

    searches.retain(search => search.number <= @shelves[search.shelf].highest)
    for edit search in searches {
      search.mark = @shelves[search.shelf].guess_mark(search.number)
    }

    for edit search in searches {
      search.mark = @shelves[search.shelf].find_mark(search.number, search.mark)
    }

    for search in searches {
      shelf = @shelves[search.shelf]
      if shelf.find(search.number, search.mark, edit book) is some((item, position)) {
        found(search.asked, item.ticket(shelf.now), Place { shelf: search.shelf, position })
      }
    }
  }
}

// This is `partition_point` without its branches, which would be mispredicted.
inline fn last_at_most(sorted: [Int], number: Int) -> Size {
  var low: Size = 0, count = sorted.size
  while count > 1 {
    half = count / 2
    low += half * Int(sorted[low + half] <= number)
    count -= half
  }

  low
}

// Supposes that the numbers are evenly spread.
fn Shelf.guess_mark(self, number: Int) -> Size {
  numbers_per_mark = u64((@highest - @lowest) / @marks.size) + 1
  guess = Int(u64(number - @lowest) / numbers_per_mark)
  @marks.prefetch(guess)
  guess
}

// Returns the last mark that comes before a number.
fn Shelf.find_mark(self, number: Int, guess: Size) -> Size {
  var mark = guess
  while @marks[mark].previous >= number { mark -= 1 }
  while mark + 1 < @marks.size and @marks[mark + 1].previous < number { mark += 1 }
  @codes.prefetch(mark * tickets_per_mark)
  for line in 0..3 { @bytes.prefetch(@marks[mark].at + 64 * line) }
  mark
}

fn Shelf.find(self, number: Int, from_mark: Size, edit book: Routes) -> (Item, Size)? {
  var mark = copy @marks[from_mark]
  for position in from_mark * tickets_per_mark..@codes.size {
    var item = unpack(@bytes, @layout, @codes[position], edit mark)
    if item.route == no_route {
      // A route can be huge, so it's only unpacked for the ticket that's wanted.
      packed = pass_long(@bytes, edit mark)
      if item.number == number { item.route = book.keep_long(unpack_long(packed)) }
    }

    if item.number == number { return (item, position) }
    if item.number > number { break }
  }

  none
}

// Leaves a ticket out of the count, since something else has taken it over.
pub fn Archive.withdraw(edit self, place: Place) {
  @shelves[place.shelf].codes[place.position] |= withdrawn
}
