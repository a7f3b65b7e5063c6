// Tickets that are unlikely to have more events, packed into about eight bytes each, in order of
// their numbers. Most are closed, but any of them may be reopened years later.
import leb128
import ./census { Census, Ticket }
import ./clock { Clock, Minute, Status }
import ./lines { Priority }
import ./routes { Route, Routes, no_route }
import ./teams { Team }

// A ticket is four fields, each in as few bytes as it needs: how many numbers were skipped before
// its own, its minutes worked, its minutes waited and its route. A long route takes no bytes there,
// and follows in LEB128. The ticket's code has, from its lowest bit up:
//   2 bits  its status, or `withdrawn`
//   2 bits  its priority
//   4 bits  the bytes of the skip
//   2 bits  the bytes of the minutes worked, less one
//   2 bits  the bytes of the minutes waited, less one
//   4 bits  the bytes of the route
type Code = u16

const withdrawn: Code = 3

// Fields are moved eight bytes at a time, so a ticket may touch this many.
const reach = 40

const tickets_per_mark = 32

// Where a ticket's bytes start, and the number of the ticket before it.
data Mark { at: Size, previous: Int }

// Some tickets whose clocks all stand at `now`, and whose teams have been credited up to then.
pub type Shelf {
  now: Minute,
  pub readonly lowest: Int,
  codes: List<Code>,
  marks: List<Mark>,
  bytes: List<u8>,
}

pub fn Shelf.size(self) -> Size { @codes.size }

// Packs `ticket_at(0)` to `ticket_at(count - 1)`, which have to be in order. It takes their long
// routes out of `book`.
pub inline fn Shelf.pack(
  count: Size,
  lowest: Int,
  now: Minute,
  edit book: Routes,
  ticket_at: fn(Size, Routes) -> Ticket,
) -> Shelf {
  var codes = List.filled(count, Code(0)), marks = List<Mark>()
  var bytes = List.filled(10 * count, u8(0)), at: Size = 0, previous = lowest - 1
  marks.reserve_exact(count.ceil_div(tickets_per_mark))
  for k in 0..count {
    if k % tickets_per_mark == 0 { marks.push(Mark { at, previous }) }
    if at + reach > bytes.size { bytes.grow_by(reach + at / 2, 0) }

    ticket = ticket_at(k, book)
    is_short = routes.is_short(ticket.route)
    skip = u64(ticket.number - 1 - previous)
    skip_size = size_of(skip)
    worked_size = size_of(ticket.clock.worked | 1)
    waited_size = size_of(ticket.clock.waited | 1)
    route_size = if is_short { size_of(ticket.route) } else { 0 }
    codes[k] = Code(
      Int(ticket.clock.status)
        | (Int(ticket.priority) << 2)
        | (skip_size << 4)
        | ((worked_size - 1) << 8)
        | ((waited_size - 1) << 10)
        | (route_size << 12)
    )

    edit fields = bytes[at..at + reach]
    fields.store_le64(0, skip)
    fields.store_le32(skip_size, ticket.clock.worked)
    fields.store_le32(skip_size + worked_size, ticket.clock.waited)
    fields.store_le64(skip_size + worked_size + waited_size, ticket.route)
    at += skip_size + worked_size + waited_size + route_size
    if not is_short {
      at = pack_long(book.remove_long(ticket.route), edit bytes, at)
    }

    previous = ticket.number
  }

  bytes.grow_to(at + reach, 0)
  Shelf { now, lowest, codes, marks, bytes: copy bytes[..at + reach] }
}

inline fn size_of(field: u64) -> Int { (field.bit_width() + 7) / 8 }

fn pack_long(teams: [Team], edit bytes: List<u8>, at: Size) -> Size {
  var packed = List<u8>()
  leb128.put(edit packed, u64(teams.size))
  for team in teams { leb128.put(edit packed, team) }
  bytes.grow_to(at + packed.size, 0)
  bytes[at..at + packed.size].copy_from(packed)
  at + packed.size
}

// Returns the teams, and where they end.
fn unpack_long(bytes: [u8], start: Size) -> (List<Team>, Size) {
  var at: Int = start
  count = leb128.read(bytes, edit at) else panic("a long route was packed here")
  teams = List.filled_by(
    Int(count),
    _ => Team(leb128.read(bytes, edit at) else panic("so were its teams")),
  )
  (teams, at)
}

const low_bytes: List<u64> =
  List.filled_by(16, size => if size < 8 { (u64(1) << (8 * size)) - 1 } else { u64.max_value() })

// Reads the ticket at `mark`, and moves the mark on to the next. A long route is put in `book`. A
// ticket that was withdrawn comes back as closed.
inline fn Shelf.unpack(self, code: Code, edit mark: Mark, edit book: Routes) -> Ticket {
  fields = @bytes[mark.at..mark.at + reach]
  skip_size = Int((code >> 4) & 15)
  worked_size = Int((code >> 8) & 3) + 1
  waited_size = Int((code >> 10) & 3) + 1
  route_size = Int(code >> 12)
  route_at = skip_size + worked_size + waited_size

  number = mark.previous + 1 + Int(fields.load_le64(0) & low_bytes[skip_size])
  worked = u32(fields.load_le32(skip_size) & low_bytes[worked_size])
  waited = u32(fields.load_le32(skip_size + worked_size) & low_bytes[waited_size])
  var route: Route = fields.load_le64(route_at) & low_bytes[route_size]
  mark = Mark { at: mark.at + route_at + route_size, previous: number }
  if route == no_route {
    (teams, end) = unpack_long(@bytes, mark.at)
    route = book.keep_long(teams)
    mark.at = end
  }

  status = Status.all[min(Int(code & 3), Int(Status.closed))]
  priority = Priority.all[(code >> 2) & 3]
  Ticket {
    number,
    clock: Clock { status, now: @now, worked, waited },
    route,
    credited: worked,
    priority,
  }
}

// Visits the tickets that are still here, each with the book that has its route.
inline fn Shelf.for_each(self, visit: fn(Ticket, Routes)) {
  var mark = Mark { at: 0, previous: @lowest - 1 }, book = Routes()
  for code in @codes {
    ticket = @unpack(code, edit mark, edit book)
    if code & withdrawn != withdrawn { visit(ticket, book) }
    if not routes.is_short(ticket.route) { _ = book.remove_long(ticket.route) }
  }
}

pub simd fn Shelf.count_into(self, edit census: Census) {
  @for_each((ticket, book) => census.count(ticket, book))
}

pub data Place { shelf: Size, position: Size }

// Looks for a ticket on shelves that are in order. If its route is long, that's put in `book`.
pub fn find(shelves: [Shelf], number: Int, edit book: Routes) -> (Ticket, Place)? {
  which = try Size.of(shelves.partition_point(shelf => shelf.lowest <= number) - 1)
  shelf = shelves[which]
  group = try Size.of(shelf.marks.partition_point(mark => mark.previous < number) - 1)
  var mark = copy shelf.marks[group]
  for position in group * tickets_per_mark..shelf.codes.size {
    ticket = shelf.unpack(shelf.codes[position], edit mark, edit book)
    if ticket.number == number { return (ticket, Place { shelf: which, position }) }
    if not routes.is_short(ticket.route) { _ = book.remove_long(ticket.route) }
    if ticket.number > number { break }
  }

  none
}

// Leaves a ticket out of the count, since something else has taken it over.
pub fn withdraw(edit shelves: [Shelf], place: Place) {
  shelves[place.shelf].codes[place.position] |= withdrawn
}
