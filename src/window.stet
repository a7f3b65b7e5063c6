// The summary's fast path. Desks number their tickets in rising order, so an `open` with a number
// above all before it begins a history, and the piece that follows needs no lanes. The window
// follows the latest of those tickets event by event, and packs the oldest onto shelves as it moves
// on.
//
// Any other event is a *stray*, which the window hands back.
import masks
import ./archive { Shelf }
import ./census { Ticket }
import ./clock { Meter, Minute, Status }
import ./events { Events, batch_size }
import ./lines { Priority }
import ./pairs { PairSums }
import ./routes { Route, Routes, no_route }
import ./teams { Team, no_team }

// Opens are looked for in groups of events, with a bit of a mask for each.
const group_size = 64

// The window gives up this fraction of its tickets at a time.
const shelves_per_window = 32

pub type Capacity = Int where 2 * group_size <= it <= 1 << 30 and it.is_power_of_two()

// A ticket in the window. It's half a cache line.
data Live {
  number: Int,
  route: Route,
  meter: Meter,
  credited: u32,
  status: Status,
  priority: Priority,
}

const vacant = Live {
  number: -1,
  route: no_route,
  meter: Meter {},
  credited: 0,
  status: :closed,
  priority: :p1,
}

// For 32 numbers in a row, a bit for each that's a ticket, and the position of the first. The
// others come right after it, so counting bits finds any of them.
data Entry { present: u32 = 0, first: u32 = 0 }

// The ticket at `position` went to `team`, when its clock had counted `worked`.
data Assignment { position: u32, team: Team, worked: u32 }

// Each event writes an item, but only an assignment keeps it.
type Assignments {
  items: [Assignment; batch_size] =
    [Assignment { position: 0, team: no_team, worked: 0 }; batch_size],
  size: Size = 0,
}

// One of a batch's events, and where its ticket probably is in the ring.
data Visit { position: u32 = 0, event: u32 = 0 }

// `ring` has the tickets from the `shelved`th to be opened up to the `opened`th. `directory` wraps
// around too, so an entry may have been written over, and is only a guess. The sizes of both are
// powers of two. `highest` is the highest number of any event so far.
pub type Window {
  pub readonly highest: Int,
  capacity: Capacity,
  ring: List<Live>,
  directory: List<Entry>,
  opened: Size = 0,
  shelved: Size = 0,
  now: Minute = 0,
  routes: Routes = Routes(),
  stay_minutes: PairSums = PairSums(),
  shelves: List<Shelf> = [],
  visits: [Visit; batch_size] = [Visit {}; batch_size],
  assignments: Assignments = Assignments {},
}

// What's been followed, as of the last event. `stay_minutes` has all of the tickets' worked time.
pub data Followed { shelves: List<Shelf>, stay_minutes: PairSums, highest: Int }

// It follows only tickets above `highest`.
pub fn Window.new(highest: Int, capacity: Capacity) -> Window {
  Window { highest, capacity, ring: List.filled(2 * group_size, vacant), directory: [Entry {}] }
}

// Takes note of events that it isn't to follow. No ticket that's in the window may be among them.
pub fn Window.pass_over(edit self, events: Events) {
  for ticket in events.tickets { @highest = max(@highest, ticket) }
}

// Follows the events that it can, and calls `stray` with the position of each other one, in order.
pub fn Window.follow(edit self, events: Events, stray: fn(Size)) {
  step = min(batch_size, @capacity / 2)
  for first in 0..events.tickets.size by step {
    end = min(first + step, events.tickets.size)
    batch = events.slice(first, end)
    while @opened - @shelved + (end - first) > @ring.size { @make_room() }

    // The kinds of event come in no order, so each has a loop of its own in place of a branch. And
    // all the tickets are on their way from memory before the first is needed.
    for ticket in batch.tickets { @directory.prefetch(entry_of(ticket, @directory.size)) }
    var visit_count: Size = 0
    for group in 0..end - first by group_size {
      group_events = batch.slice(group, min(group + group_size, end - first))
      others = @open_tickets(group_events)
      visit_count = @locate(group_events.tickets, group, others, visit_count)
    }

    var visit: Size = 0
    loop {
      visit = run_clocks(edit @ring, batch, @visits[..visit_count], visit, edit @assignments)
      if visit == visit_count { break }

      edit missed = @visits[visit]
      if search(@ring, @shelved, @opened, batch.tickets[missed.event]) is some(position) {
        missed.position = u32(position)
      } else {
        stray(first + missed.event)
        visit += 1
      }
    }

    @hand_off()
    @now = events.minutes[end - 1]
  }
}

// Adds the tickets that begin in a group of events, and returns a mask of the other events.
simd fn Window.open_tickets(edit self, group: Events) -> u64 {
  require 0 < group.tickets.size <= group_size

  var highest = @highest, opened = @opened, above: u64 = 0
  var others = u64.max_value() >> (group_size - group.tickets.size)
  if group.tickets.size == group_size {
    above = masks.bitmask_x64(k => group.tickets[k] > highest)
  } else {
    for k, ticket in group.tickets { above |= u64(ticket > highest) << k }
  }

  edit ring = @ring[..]
  edit directory = @directory[..]
  var newest = ring[(opened - 1) & (ring.size - 1)].number
  while above != 0 {
    k = masks.first_set_bit(above)
    above = masks.clear_first_set_bit(above)
    (number, change) = (group.tickets[k], group.changes[k])
    if number <= highest { continue }
    highest = number
    if change.kind != :open { continue }

    position = opened & (ring.size - 1)
    ring[position] = Live {
      number,
      route: @routes.extend(no_route, change.team),
      meter: Meter {}.after(:closed, :open, group.minutes[k]),
      credited: 0,
      status: :working,
      priority: change.priority else panic("opening a ticket gives it a priority"),
    }

    enter(edit directory, number, newest, position)
    newest = number
    opened += 1
    others ^= u64(1) << k
  }

  (@highest, @opened) = (highest, opened)
  others
}

// Adds a visit for each of a group's events that's in the mask, and returns how many there are now.
// The group starts at the batch's event `first`.
simd fn Window.locate(
  edit self,
  tickets: [Int],
  first: Size,
  mask: u64,
  visit_count: Size,
) -> Size {
  require first <= batch_size - group_size

  (ring, directory) = (@ring[..], @directory[..])
  var left = mask, count = visit_count
  while left != 0 {
    k = masks.first_set_bit(left)
    left = masks.clear_first_set_bit(left)
    position = guess(directory, tickets[k], ring.size)
    ring.prefetch(position)
    @visits[count] = Visit { position: u32.wrap(position), event: u32(first + k) }
    count += 1
  }

  count
}

inline fn entry_of(number: Int, directory_size: Size) -> Int {
  (number >> 5) & (directory_size - 1)
}

// `before` is the number of the ticket that was entered last.
inline fn enter(edit directory: [Entry], number: Int, before: Int, position: Int) {
  edit entry = directory[entry_of(number, directory.size)]
  kept = 0 -% u32(number >> 5 == before >> 5)
  entry = Entry {
    present: (entry.present & kept) | (u32(1) << (number & 31)),
    first: (entry.first & kept) | (u32(position) & ~kept),
  }
}

inline fn guess(directory: [Entry], number: Int, ring_size: Size) -> Int {
  entry = directory[entry_of(number, directory.size)]
  earlier = entry.present & ((u32(1) << (number & 31)) - 1)
  (Int(entry.first) + earlier.count_ones()) & (ring_size - 1)
}

// Applies the visits' events from `from` on, and puts their handoffs aside. It returns the first
// visit whose position is wrong, or their number.
simd fn run_clocks(
  edit ring: [Live],
  batch: Events,
  visits: [Visit],
  from: Size,
  edit assignments: Assignments,
) -> Size {
  var count = assignments.size, at = from
  while at < visits.size {
    Visit { position, event } = visits[at]
    edit live = ring[position]
    if live.number != batch.tickets[event] { break }

    (change, now) = (batch.changes[event], batch.minutes[event])
    meter = live.meter.after(live.status, change.kind, now)
    status = clock.next_status(live.status, change.kind)
    (live.meter, live.status) = (meter, status)
    if change.priority is some(priority) { live.priority = priority }
    assignments.items[count] = Assignment {
      position,
      team: change.team,
      worked: meter.worked_at(status, now),
    }

    count += Int(change.team != no_team)
    at += 1
  }

  assignments.size = count
  at
}

// Finds a ticket by its number alone, as the ring is in order.
fn search(ring: [Live], shelved: Size, opened: Size, number: Int) -> Int? {
  mask = ring.size - 1
  if opened == shelved or number < ring[shelved & mask].number { return none }

  var low = shelved, count = opened - shelved
  while count > 1 {
    half = count / 2
    low += if ring[(low + half) & mask].number <= number { half } else { 0 }
    count -= half
  }

  if ring[low & mask].number == number { low & mask } else { none }
}

simd fn Window.hand_off(edit self) {
  assignments = @assignments.items[..replace(edit @assignments.size, 0)]
  for assignment in assignments {
    @stay_minutes.prefetch(routes.short_handoff(@ring[assignment.position].route))
  }

  for assignment in assignments {
    edit live = @ring[assignment.position]
    handoff = @routes.last_handoff(live.route)
    if handoff.1 == assignment.team { continue }

    @stay_minutes.add(handoff, assignment.worked - live.credited)
    live.credited = assignment.worked
    live.route = @routes.extend(live.route, assignment.team)
  }
}

// The ring grows to its capacity before it first wraps around, so no ticket changes its position.
fn Window.make_room(edit self) {
  if @ring.size < @capacity {
    @ring.grow_to(min(4 * @ring.size, @capacity), vacant)
  } else {
    @shelve(@shelf_size())
  }

  @fit_directory()
}

fn Window.shelf_size(self) -> Size { max(@capacity / shelves_per_window, group_size) }

// Makes the directory large enough for a full ring with the gaps that there have been so far,
// unless they're so wide that it would outgrow the ring by much.
fn Window.fit_directory(edit self) {
  mask = @ring.size - 1
  if @opened == @shelved { return }
  span = @ring[(@opened - 1) & mask].number - @ring[@shelved & mask].number
  wanted = min(span / (@opened - @shelved) + 1, 256) * @ring.size / 32
  if @directory.size >= wanted { return }

  var size = @directory.size, before = -1
  while size < wanted { size *= 2 }
  @directory = List.filled(size, Entry {})
  for k in @shelved..@opened {
    enter(edit @directory, @ring[k & mask].number, before, k & mask)
    before = @ring[k & mask].number
  }
}

// Moves the oldest tickets to a new shelf. A shelf's size divides the ring's, so they don't wrap.
simd fn Window.shelve(edit self, count: Size) {
  (now, first) = (@now, @shelved & (@ring.size - 1))
  edit oldest = @ring[first..first + count]
  edit stay_minutes = @stay_minutes
  @shelves.push(Shelf.pack(count, oldest[0].number, now, edit @routes, (k, book) => {
    edit live = oldest[k]
    clock = live.meter.read(live.status, now)
    stay_minutes.add(book.last_handoff(live.route), clock.worked - live.credited)
    number = replace(edit live.number, vacant.number)
    Ticket { number, clock, route: live.route, credited: clock.worked, priority: live.priority }
  }))

  @shelved += count
}

pub fn Window.finish(take self) -> Followed {
  while @shelved < @opened { @shelve(min(@shelf_size(), @opened - @shelved)) }
  Followed { shelves: take @shelves, stay_minutes: take @stay_minutes, highest: @highest }
}
