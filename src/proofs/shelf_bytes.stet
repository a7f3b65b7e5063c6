// What a shelf's bytes mean, and why what's packed there reads back.
part of archive

// Says that a ticket is in the bytes between two marks.
spec fn holds(
  bytes: [u8],
  layout: Layout,
  code: Code,
  from: Mark,
  to: Mark,
  ticket: Standing,
) -> Bool {
  opaque

  route_at = from.at + layout.skip_size + layout.times_size
  to.at <= bytes.size
    and to.previous == ticket.number
    and has_numbers(bytes, layout, from, ticket)
    and (code & 15 == withdrawn
      or (states.status_in(code & 15) == ticket.status
        and states.priority_in(code & 15) == ticket.priority))
    and if code >> 4 == 0 {
      appears_at(bytes, long_bytes(ticket.teams), route_at)
        and to.at == route_at + long_bytes(ticket.teams).size
    } else {
      to.at == route_at + (code >> 4) and any route: Route {
        routes.is_short(route)
          and route != no_route
          and has_field(bytes, route_at, code >> 4, route)
          and routes.spelled_short(route) == ticket.teams
      }
    }
}

spec fn has_numbers(bytes: [u8], layout: Layout, from: Mark, ticket: Standing) -> Bool {
  layout.fits(ticket.number - 1 - from.previous, ticket.worked, ticket.waited)
    and has_field(bytes, from.at, layout.skip_size, u64(ticket.number - 1 - from.previous))
    and has_field(
      bytes,
      from.at + layout.skip_size,
      layout.times_size,
      layout.times(ticket.worked, ticket.waited),
    )
}

spec fn Layout.times(self, worked: u32, waited: u32) -> u64 {
  u64(worked) | (u64(waited) <<% @worked_bits)
}

spec fn Layout.fits(self, skip: Int, worked: u32, waited: u32) -> Bool {
  0 <= skip <= low_bytes[@skip_size]
    and u64(worked) >> @worked_bits == 0
    and @times(worked, waited) <= low_bytes[@times_size]
}

spec fn has_field(bytes: [u8], at: Int, size: Int, value: u64) -> Bool {
  0 <= at
    and 0 <= size <= 8
    and at + size <= bytes.size
    and value <= low_bytes[size]
    and every k in 0..size { bytes[at + k] == byte_of(value, k) }
}

spec fn team_bytes(teams: [Team]) -> [u8] { teams.flat_map(team => leb128.encoding(team)) }

spec fn long_bytes(teams: [Team]) -> [u8] {
  leb128.encoding(team_bytes(teams).size) + team_bytes(teams)
}

proof fn a_field_reads_back(bytes: [u8], at: Int, size: Int, value: u64) {
  require has_field(bytes, at, size, value), at + 8 <= bytes.size
  claim bytes.load_le64(at) & low_bytes[size] == value

  low_bytes_decide(bytes.load_le64(at), size, value)
}

proof fn low_bytes_decide(word: u64, size: Int, value: u64) {
  require 0 <= size <= 8, value <= low_bytes[size]
  require every k in 0..8 { k >= size or byte_of(word, k) == byte_of(value, k) }
  claim word & low_bytes[size] == value
}

proof fn the_times_read_back(layout: Layout, worked: u32, waited: u32) {
  require u64(worked) >> layout.worked_bits == 0
  claim layout.times(worked, waited) & ((u64(1) << layout.worked_bits) - 1) == worked by bits
  claim layout.times(worked, waited) >> layout.worked_bits == waited by bits
}

proof fn later_bytes_are_no_matter(
  before: [u8],
  after: [u8],
  layout: Layout,
  code: Code,
  from: Mark,
  to: Mark,
  ticket: Standing,
) {
  require holds(before, layout, code, from, to, ticket)
  require to.at <= after.size, every k in 0..min(to.at, before.size) { after[k] == before[k] }
  claim holds(after, layout, code, from, to, ticket)
}

// Says that the tickets lie end to end, with the kth from `bounds[k]` up to `bounds[k + 1]`.
spec fn holds_all(
  bytes: [u8],
  layout: Layout,
  codes: [Code],
  bounds: [Mark],
  tickets: [Standing],
) -> Bool {
  bounds.size == tickets.size + 1 and codes.size >= tickets.size and every k in 0..tickets.size {
    holds(bytes, layout, codes[k], bounds[k], bounds[k + 1], tickets[k])
  }
}
