// Counts the tickets of each route. There can be millions of routes, most of them taken once, and
// one table of them all would miss the cache at every step. So a small table counts the common
// ones, and the rest are sorted into bins by hash, which are then added up one at a time.
import ./index { Index, golden_factor }
import ./routes { Route, no_route }
import ./teams { Team }

const tickets_per_bin = 1 << 17
const max_slots = 1 << 13

// `unpaused` is in minutes, over the tickets' whole lives.
pub data Tally { tickets: Int = 0, unpaused: Int = 0, late: Int = 0 }

pub inline fn Tally.add(edit self, other: Tally) {
  @tickets += other.tickets
  @unpaused += other.unpaused
  @late += other.late
}

data Sum { route: Route, tally: Tally }

// One ticket, in half the room of a Sum.
data Single { route: Route, unpaused: u32, is_late: Bool }

inline fn tally_of(unpaused: u32, is_late: Bool) -> Tally {
  Tally { tickets: 1, unpaused, late: Int(is_late) }
}

// A route may come many times in one bin, but never in two.
type Bin { singles: List<Single> = [], sums: List<Sum> = [], long: Map<List<Team>, Tally> = Map() }

// One thread's tallies. Those that are added up together must have the same number of bins.
pub type Sheet { slots: List<Sum>, bins: List<Bin> } where bins.size > 0

pub fn bins_for(all_tickets: Size) -> Size { all_tickets / tickets_per_bin + 1 }

pub fn Sheet.new(tickets: Size, bin_count: Size) -> Sheet {
  require bin_count > 0

  Sheet {
    slots: List.filled(min(tickets + 1, max_slots), Sum { route: no_route, tally: Tally {} }),
    bins: List.filled_by(bin_count, _ => Bin {}),
  }
}

// Scales a hash to a position below `count`.
inline fn place(hash: u64, count: Size) -> Int { Int(hash.mul_high(u64(count))) }

inline fn Sheet.bin_of(self, route: Route) -> edit Bin {
  @bins[place(index.hash(route), @bins.size)]
}

// A route keeps its slot once it has come twice.
pub inline fn Sheet.add_short(edit self, route: Route, unpaused: u32, is_late: Bool) {
  edit slot = @slots[place(route *% golden_factor, @slots.size)]
  if slot.route == route {
    slot.tally.add(tally_of(unpaused, is_late))
  } else if slot.tally.tickets > 1 {
    @bin_of(route).singles.push(Single { route, unpaused, is_late })
  } else {
    evicted = replace(edit slot, Sum { route, tally: tally_of(unpaused, is_late) })
    @set_aside(evicted)
  }
}

fn Sheet.set_aside(edit self, sum: Sum) {
  edit bin = @bin_of(sum.route)
  if sum.tally.tickets == 1 {
    bin.singles.push(Single {
      route: sum.route,
      unpaused: u32(sum.tally.unpaused),
      is_late: sum.tally.late > 0,
    })
  } else if sum.tally.tickets > 1 {
    bin.sums.push(sum)
  }
}

pub fn Sheet.add_long(edit self, teams: [Team], unpaused: u32, is_late: Bool) {
  var hash: u64 = 0
  for team in teams { hash = (hash.rotate_left(23) ^ u64(team)) *% golden_factor }

  @bin_of(hash).long.get_or_insert(teams, Tally {}).add(tally_of(unpaused, is_late))
}

// Moves everything into the bins. Nothing can be added afterward.
pub fn Sheet.close(edit self) {
  for sum in @slots.take() { @set_aside(sum) }
}

// Visits each route in one bin of the closed sheets, once, with its whole tally.
pub fn for_each_route(sheets: [Sheet], bin: Size, visit: fn([Team], Tally)) {
  var sums = List<Sum>(), long = Map<List<Team>, Tally>()
  var by_route = Index(2 * sheets.sum(sheet => sheet.bins[bin].singles.size))
  for sheet in sheets {
    for sum in sheet.bins[bin].sums { add_to(edit sums, edit by_route, sum.route, sum.tally) }
    for single in sheet.bins[bin].singles {
      add_to(edit sums, edit by_route, single.route, tally_of(single.unpaused, single.is_late))
    }

    for teams, tally in sheet.bins[bin].long { long.get_or_insert(teams, Tally {}).add(tally) }
  }

  var teams = [Team(0); 8]
  for sum in sums {
    for back in 0..8 { teams[7 - back] = routes.short_team(sum.route, back) }
    visit(teams[8 - routes.short_length(sum.route)..], sum.tally)
  }

  for long_teams, tally in long { visit(long_teams, tally) }
}

inline fn add_to(edit sums: List<Sum>, edit by_route: Index, route: Route, tally: Tally) {
  position = by_route.find_or_add(index.hash(route), at => sums[at].route == route)
  if position == sums.size {
    sums.push(Sum { route, tally })
  } else {
    sums[position].tally.add(tally)
  }
}

test "each route is visited once with its whole tally, however few the slots" (
  tickets: List<(u8, u32, Bool)>,
  slots: u8,
) {
  var sheets = List.filled_by(2, _ => Sheet(slots % 8, 3)), model = Map<List<Team>, Tally>()
  for k, (pick, unpaused, is_late) in tickets + tickets + tickets {
    last = 1 + Team(pick % 7)
    teams: List<Team> = [if pick < 200 { 1 } else { 1000 }, last]
    model.get_or_insert(teams, Tally {}).add(tally_of(unpaused, is_late))
    edit sheet = sheets[k % 2]
    if pick < 200 {
      sheet.add_short(256 + u64(last), unpaused, is_late)
    } else {
      sheet.add_long(teams, unpaused, is_late)
    }
  }

  for edit sheet in sheets { sheet.close() }
  var found = List<(List<Team>, Tally)>()
  for bin in 0..3 {
    for_each_route(sheets, bin, (teams, tally) => found.push((teams, tally)))
  }

  expect found.size == model.size and Map.of_pairs(found) == model
}
