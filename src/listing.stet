// Lists the late tickets as CSV. Each share of them is sorted already, so the list is cut into
// pages, and each thread merges one page's rows from all of the shares.
import cores
import ./census { Latest }
import ./clock { Status }
import ./deadlines { LateTicket, is_later }
import ./lines { Priority }
import ./routes { Routes }
import ./teams { Team, printed }

pub const header = "ticket,priority,status,over_minutes,worked_minutes,waited_minutes,route\n"

// A page of about this many rows stays in the cache until it's written.
pub const usual_page_rows = 8192

// Writes the first `top` rows to standard output.
pub fn print(shares: [Latest], names: [Text], top: Size, page_rows: Size = usual_page_rows) {
  require page_rows > 0

  spelling = Spelling(names)
  _ = cores.fold(
    paginate(shares, page_rows),
    :in_order,
    0,
    page => page.text(shares, spelling, top),
    (edit _, take text) => Stdout.write(text),
  )
}

// The rows from `first` on, up to but not including `next`. None stands for an end of the list.
data Page { first: LateTicket?, next: LateTicket? }

fn paginate(shares: [Latest], page_rows: Size) -> List<Page> {
  require page_rows > 0

  // Each sample stands for the `stride` rows of its share that come before it.
  stride = page_rows.ceil_div(8)
  var samples = List<LateTicket>()
  for share in shares {
    for k in stride..share.tickets.size by stride { samples.push(share.tickets[k]) }
  }

  samples.sort_with(is_later)
  var pages = List<Page>(), first: LateTicket? = none
  for k in 0..samples.size by page_rows.ceil_div(stride) {
    pages.push(Page { first, next: samples[k] })
    first = samples[k]
  }

  pages.push(Page { first, next: none })
  pages
}

fn rows_before(share: Latest, bound: LateTicket) -> Size {
  share.tickets.partition_point(ticket => is_later(ticket, bound))
}

// What's left of one share's rows for a page. `over` and `number` are those of the row at `at`.
data Cursor { over: u32, number: Int, share: Size, at: Size, end: Size }

inline fn comes_first(a: Cursor, b: Cursor) -> Bool {
  (a.over > b.over) | ((a.over == b.over) & (a.number < b.number))
}

inline fn Cursor.on(share: Size, tickets: [LateTicket], at: Size, end: Size) -> Cursor {
  Cursor { over: tickets[at].over, number: tickets[at].number, share, at, end }
}

simd fn Page.text(self, shares: [Latest], spelling: Spelling, top: Size) -> List<u8> {
  var waiting = Heap<Cursor>(), earlier_rows = 0, rows = 0
  for k, share in shares {
    at = if @first is some(first) { rows_before(share, first) } else { 0 }
    end = if @next is some(next) { rows_before(share, next) } else { share.tickets.size }
    if at < end {
      waiting.push(Cursor.on(k, share.tickets, at, end), comes_first)
    }

    earlier_rows += at
    rows += end - at
  }

  rows = min(rows, top - earlier_rows)
  if rows <= 0 { return [] }

  var out = Writer { bytes: List.filled(rows * spelling.usual_row_bytes, 0) }
  var cursor = waiting.pop(comes_first) else panic("there's a row")
  loop {
    share = shares[cursor.share]
    share.tickets.prefetch(cursor.at + 4)
    out.add_row(share.tickets[cursor.at], share.routes, spelling)
    rows -= 1
    if rows == 0 { break }

    // A share often has many rows in a run, and then the heap isn't touched.
    if cursor.at + 1 == cursor.end {
      cursor = waiting.pop(comes_first) else panic("there's another row")
    } else {
      cursor = Cursor.on(cursor.share, share.tickets, cursor.at + 1, cursor.end)
      if waiting.peek() is some(other) and comes_first(other, cursor) {
        cursor = waiting.replace_first(cursor, comes_first)
      }
    }
  }

  out.bytes.truncate(out.size)
  take out.bytes
}

// Text is copied in whole blocks of this size, and what's past its end is then written over.
const block_bytes = 64

// Enough for all of a row but its route, and a block more.
const numbers_bytes = 160

const separator = " > "

// Team k's name and a separator are in `text` from `starts[k]` up to `starts[k + 1]`. The quotes
// that a name is printed in are doubled, as CSV wants. A name can't have a comma in it.
type Spelling { text: List<u8>, starts: List<Size>, has_quotes: Bool, usual_row_bytes: Size }

fn Spelling.new(names: [Text]) -> Spelling {
  var text = List<u8>(), starts: List<Size> = [0]
  for name in names {
    text.extend(printed(name).replace(`"`, `""`))
    text.extend(separator)
    starts.push(text.size)
  }

  usual_row_bytes = 40 + 4 * min(text.size / starts.size, block_bytes)
  has_quotes = text.has('"')
  text.grow_by(block_bytes, 0)
  Spelling { text, starts, has_quotes, usual_row_bytes }
}

// Text such as ",P2,closed," for each priority and status, with its size in the last byte.
const labels: List<[u8; 16]> = Priority.all.flat_map(priority => Status.all.map(status => {
  text = ",{priority.label()},{status.name},"
  var label = [u8(text.size); 16]
  label[..text.size].copy_from(text)
  label
}))

const four_digits: List<u32> = List.filled_by(10_000, n => n.zero_pad(4).bytes.load_le32(0))

// Only the first `size` bytes have been written.
type Writer { bytes: List<u8>, size: Size = 0 }

inline fn Writer.add_row(edit self, ticket: LateTicket, book: Routes, spelling: Spelling) {
  @make_room(numbers_bytes)
  edit row = @bytes[@size..@size + numbers_bytes]
  var at = put_number(edit row, 0, u64(ticket.number))
  label = labels[Int(ticket.priority) * Status.all.size + Int(ticket.status)]
  row[at..at + 16].copy_from(label)
  at += label[15]
  for minutes in [ticket.over, ticket.unpaused, ticket.paused] {
    at = put_number(edit row, at, minutes)
    row[at] = ','
    at += 1
  }

  @size += at
  route_start = @size
  if routes.is_short(ticket.route) {
    for back in reverse 0..routes.short_length(ticket.route) {
      @add_team(routes.short_team(ticket.route, back), spelling)
    }
  } else {
    for team in book.teams(ticket.route) { @add_team(team, spelling) }
  }

  // The last separator leaves room for two quotes and the LF.
  @size -= separator.size
  if spelling.has_quotes and @bytes[route_start..@size].has('"') { @quote_from(route_start) }
  @bytes[@size] = '\n'
  @size += 1
}

fn Writer.quote_from(edit self, start: Size) {
  @bytes.copy_items(start, start + 1, @size - start)
  @bytes[start] = '"'
  @bytes[@size + 1] = '"'
  @size += 2
}

inline fn Writer.add_team(edit self, team: Team, spelling: Spelling) {
  start = spelling.starts[team]
  size = spelling.starts[Int(team) + 1] - start
  @make_room(size + block_bytes)
  if size <= block_bytes {
    @bytes[@size..][..block_bytes].copy_from(spelling.text[start..][..block_bytes])
  } else {
    @bytes[@size..][..size].copy_from(spelling.text[start..][..size])
  }

  @size += size
}

inline fn Writer.make_room(edit self, size: Size) {
  if @size + size > @bytes.size { @bytes.grow_by(size + @size / 4, 0) }
}

// Writes a number in decimal, and returns where it ends. It may write over three more bytes.
inline fn put_number(edit out: [u8], at: Size, number: u64) -> Size {
  if number < 10_000 { return put_leading(edit out, at, number) }

  (high, low) = (number / 10_000, number % 10_000)
  var end = at
  if high < 10_000 {
    end = put_leading(edit out, at, high)
  } else {
    end = put_large(edit out, at, high)
  }

  out.store_le32(end, four_digits[low])
  end + 4
}

fn put_large(edit out: [u8], at: Size, number: u64) -> Size {
  (high, low) = (number / 10_000, number % 10_000)
  end = if high < 10_000 { put_leading(edit out, at, high) } else { put_large(edit out, at, high) }
  out.store_le32(end, four_digits[low])
  end + 4
}

inline fn put_leading(edit out: [u8], at: Size, number: u64) -> Size {
  require number < 10_000

  digits = four_digits[number]
  zeros = ((digits ^ 0x3030_3030) | (1 << 24)).trailing_zeros() / 8
  out.store_le32(at, digits >> (8 * zeros))
  at + 4 - zeros
}
