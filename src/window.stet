// The summary's fast path. Desks number their tickets in rising order, so an `open` with a number
// above all before it begins a history, and the piece that follows needs no lanes. The window
// follows the latest of those tickets event by event, and packs the oldest onto shelves as it moves
// on.
//
// Any other event is a *stray*, which the window hands back.
part proofs/following, proofs/ring, proofs/shelving

import masks
import ./archive { Item, Shelf }
import ./clock { Clock, Meter, Minute }
import ./events { Change, Event, Events, TicketNumber, batch_size }
import ./history { Life, Standing, Stays, first_of }
import ./pairs { Credit, PairSums }
import ./routes { Route, Routes, no_route }
import ./states { State }
import ./teams { Handoff, Team, no_team }
import ./timesheet { Note }

// Opens are looked for in groups of events, with a bit of a mask for each.
const group_size = 64

// The window gives up this fraction of its tickets at a time.
const shelves_per_window = 128

pub type Capacity = Int where 2 * group_size <= it <= 1 << 30 and it.is_power_of_two()

// How many events ahead a ticket is sent for, as it's seldom in the core's own cache.
const prefetch_distance = 80

// A ticket in the window. It's half a cache line.
data Live {
  number: Int,
  route: Route,
  meter: Meter,
  credited: u32,
  state: State,
  opened_in_period: Bool,
}

const vacant = Live {
  number: -1,
  route: no_route,
  meter: 0,
  credited: 0,
  state: states.unopened,
  opened_in_period: true,
}

// For 32 numbers in a row, a bit for each that's a ticket, and the position of the first. The
// others come right after it, so counting bits finds any of them.
data Entry { present: u32 = 0, first: u32 = 0 }

// For each event of a batch: where its ticket probably is in the ring, whether it may be a handoff,
// and the minutes that the ticket had been worked on. Stores here go to places that are known
// early, so that the processor needn't hold up the next event's loads for them.
type Scratch {
  positions: [u32; batch_size + prefetch_distance] = [0; batch_size + prefetch_distance],
  assigns: [Bool; batch_size] = [false; batch_size],
  worked: [u32; batch_size] = [0; batch_size],
  credits: [Credit; batch_size] = [Credit {}; batch_size],
}

// `ring` has the tickets from the `shelved`th to be opened up to the `opened`th. `directory` wraps
// around too, so an entry may have been written over, and is only a guess. The sizes of both are
// powers of two. `highest` is the highest number of any event so far. If it keeps a timesheet,
// `notes` has the handoffs' times in each stretch of the ring that will make a shelf.
pub type Window {
  pub readonly highest: Int,
  capacity: Capacity,
  credits_teams: Bool,
  keeps_timesheet: Bool,
  ring: List<Live>,
  directory: List<Entry>,
  opened: Size = 0,
  shelved: Size = 0,
  now: Minute = 0,
  routes: Routes = Routes(),
  stay_minutes: PairSums = PairSums(),
  shelves: List<Shelf> = [],
  scratch: Scratch = Scratch {},
  leaving: List<Item> = [],
  notes: List<List<Note>> = [],
}
  claim is_laid_out(@ring, @shelved, @opened, @highest)
  claim every live in @ring { live.number < 0 or live.is_readable(@now) }
  claim have_own_routes(@ring, @routes)

// What the window knows of a ticket. Its ended stays have been credited, and so are left out.
spec fn Live.life(self, now: Minute, book: Routes) -> Life {
  Life {
    number: max(@number, 0),
    clock: clock.reading(@meter, states.status_in(@state), now),
    priority: if @state == states.unopened { none } else { states.priority_in(@state) },
    stays: Stays { teams: book.spelled(@route), began: @credited },
  }
}

spec fn Live.is_readable(self, now: Minute) -> Bool {
  @state <= states.unopened
    and clock.shows(@meter, clock.reading(@meter, states.status_in(@state), now))
}

spec fn Window.life(self, position: Int) -> Life {
  require 0 <= position < @ring.size

  @ring[position].life(@now, @routes)
}

spec fn Live.has_stays(self, stays: Stays, book: Routes, credits_teams: Bool) -> Bool {
  book.spelled(@route) == stays.teams and (not credits_teams or @credited == stays.began)
}

spec fn have_own_routes(ring: [Live], book: Routes) -> Bool {
  every position, live in ring {
    live.number < 0
      or (not book.spelled(live.route).is_empty() and every other in 0..position {
        routes.is_short(live.route) or ring[other].number < 0 or ring[other].route != live.route
      })
  }
}

// Holds between batches, when every ticket's `open` has been applied.
pub spec fn Window.is_settled(self) -> Bool {
  every live in @ring { live.number < 0 or live.state != states.unopened }
}

// What's been followed, as of the last event. `stay_minutes` has all of the tickets' worked time.
pub data Followed { shelves: List<Shelf>, stay_minutes: PairSums, highest: Int }

// It follows only tickets above `highest`.
pub fn Window.new(
  highest: Int,
  capacity: Capacity,
  credits_teams: Bool = true,
  keeps_timesheet: Bool = false,
) -> Window {
  claim result.highest == highest and result.is_settled()

  Window {
    highest,
    capacity,
    credits_teams,
    keeps_timesheet,
    ring: List.filled(2 * group_size, vacant),
    directory: [Entry {}],
  }
}

pub spec fn highest_of(before: Int, tickets: [TicketNumber]) -> Int {
  claim result >= before and every ticket in tickets { ticket <= result }
  claim result == before or any ticket in tickets { ticket == result }

  last = tickets.last() else return before
  max(highest_of(before, tickets[..tickets.size - 1]), last)
}

// Takes note of events that it isn't to follow. No ticket that's in the window may be among them.
pub fn Window.pass_over(edit self, events: Events) {
  claim @highest == highest_of(old @highest, events.tickets)
  claim @is_settled() == (old self).is_settled()

  for ticket in events.tickets { @highest = max(@highest, ticket) }
}

// Follows the events that it can, and calls `stray` with the position of each other one, in order.
pub fn Window.follow(edit self, events: Events, stray: fn(Size)) {
  proved require @is_settled()
  claim @highest == highest_of(old @highest, events.tickets) and @is_settled()

  step = min(batch_size, @capacity / 2)
  var first: Size = 0
  while first < events.tickets.size {
    end = min(first + step, events.tickets.size)
    while @opened - @shelved + (end - first) > @ring.size { @make_room() }
    for k in @follow_batch(events.slice(first, end)) { stray(first + k) }
    first = end
  }
}

spec fn has_ticket(ring: [Live], number: Int) -> Bool {
  any live in ring { live.number == number }
}

// Returns the positions of the strays.
fn Window.follow_batch(edit self, batch: Events) -> List<Size> {
  require 0 < batch.tickets.size <= batch_size
  require @now <= batch.minutes[0] and never_fall(batch.minutes)
  proved require @is_settled()
  proved require @opened - @shelved + batch.tickets.size <= @ring.size
  claim @highest == highest_of(old @highest, batch.tickets)
    and took_new(old @ring, @ring, old @highest, batch, batch.tickets.size)

  // Whether a ticket was opened in the period is settled by its first event.
  claim every position, live in @ring {
    live.number < 0
      or if (old @ring)[position].number >= 0 {
        live.opened_in_period == (old @ring)[position].opened_in_period
      } else {
        any k in 0..batch.tickets.size {
          is_new(batch, k, -1)
            and batch.tickets[k] == live.number
            and live.opened_in_period == batch.changes[k].is_in_period
        }
      }
  }

  // An event is handed back exactly when its ticket isn't in the window.
  claim result.is_sorted() and every k, ticket in batch.tickets {
    result.count_of(k) == Int(not has_ticket(@ring, ticket))
  }

  // Every ticket in the window is as the rules say that it is after the batch. The stays that ended
  // are credited, each to the handoff that began it, and nothing else is.
  claim @is_settled() and @now == batch.minutes[batch.minutes.size - 1]
  claim every position, live in @ring {
    spec life = (old self).run(@ring, batch).life(position, batch.tickets.size).at(@now)
    live.number < 0
      or (@life(position).clock == life.clock
        and @life(position).priority == life.priority
        and live.has_stays(life.stays, @routes, @credits_teams))
  }

  claim every pair: Handoff {
    spec run = (old self).run(@ring, batch)
    not @credits_teams
      or @stay_minutes.of(pair)
        == (old @stay_minutes).of(pair) + range_list(0, @ring.size)
          .sum(position => run.life(position, batch.tickets.size).stays.ended_minutes(pair))
  }

  // The kinds of event come in no order, so each job has a loop of its own in place of a branch.
  @add_tickets(batch)
  @locate(batch.tickets)
  spec start = @ring
  spec run = (old self).run(@ring, batch)
  proof a_run_starts(old self, self, batch)
  var strays = List<Size>(), k: Size = 0
  loop {
    invariant strays.is_sorted() and every stray in strays { stray < k }
    invariant every j in 0..batch.tickets.size {
      strays.count_of(j) == Int(j < k and not has_ticket(start, batch.tickets[j]))
    }

    k = run_clocks(edit @ring, batch, k, edit @scratch, proof_only(run))
    if k == batch.tickets.size { break }

    if search(@ring, @shelved, @opened, batch.tickets[k]) is some(position) {
      @scratch.positions[k] = u32(position)
    } else {
      proof a_stray_changes_nothing(run, k)
      @scratch.assigns[k] = false
      strays.push(k)
      k += 1
    }
  }

  @now = batch.minutes[k - 1]
  proof a_run_ends(run, @ring, @now)
  @hand_off(batch.changes, proof_only(run))
  prove (old self).run(@ring, batch) == run
  proof the_ended_stays_are_the_rules(run)
  strays
}

// This is `is_sorted` without its early exit, so that it can use vectors.
simd fn never_fall(minutes: [Minute]) -> Bool {
  claim result == minutes.is_sorted()

  var falls: u32 = 0
  for k in 1..minutes.size { falls |= u32(minutes[k] < minutes[k - 1]) }
  falls == 0
}

// Says that an event opens a ticket whose number is above all before it.
spec fn is_new(batch: Events, k: Int, highest: Int) -> Bool {
  0 <= k < batch.tickets.size
    and batch.changes[k].is_open()
    and batch.tickets[k] > highest
    and every j in 0..k { batch.tickets[j] < batch.tickets[k] }
}

// Says that the ring gained just the new tickets among the batch's first events, and lost none.
spec fn took_new(before: [Live], after: [Live], highest: Int, batch: Events, end: Int) -> Bool {
  after.size == before.size
    and (every position, live in after {
      live.number == before[position].number
        or (before[position].number < 0 and any k in 0..end {
          is_new(batch, k, highest) and batch.tickets[k] == live.number
        })
    })
    and every k in 0..end {
      not is_new(batch, k, highest) or has_ticket(after, batch.tickets[k])
    }
}

// Says that each new ticket has the team and date of its first event, and that the others are as
// they were.
spec fn are_placed(
  before: [Live],
  old_book: Routes,
  ring: [Live],
  book: Routes,
  batch: Events,
  end: Int,
) -> Bool {
  ring.size == before.size and every position, live in ring {
    live.number < 0
      or if before[position].number >= 0 {
        live == before[position] and book.spelled(live.route) == old_book.spelled(live.route)
      } else {
        live == Live {
          ..vacant,
          number: live.number,
          route: live.route,
          opened_in_period: live.opened_in_period,
        }
          and any k in 0..end {
            is_new(batch, k, -1)
              and batch.tickets[k] == live.number
              and live.opened_in_period == batch.changes[k].is_in_period
              and book.spelled(live.route) == [batch.changes[k].team]
          }
      }
  }
}

// Makes a place for each ticket that begins in the batch. Its `open` is then applied like any
// event.
simd fn Window.add_tickets(edit self, batch: Events) {
  proved require @opened - @shelved + batch.tickets.size <= @ring.size
  claim @highest == highest_of(old @highest, batch.tickets)
    and took_new(old @ring, @ring, old @highest, batch, batch.tickets.size)
  claim are_placed(old @ring, old @routes, @ring, @routes, batch, batch.tickets.size)

  edit ring = @ring[..]
  edit directory = @directory[..]
  var highest = @highest, opened: Int = @opened, first: Size = 0
  var newest = ring[(opened - 1) & (ring.size - 1)].number
  spec var done = 0
  while first < batch.tickets.size {
    invariant done == min(first, batch.tickets.size) and @opened <= opened <= @opened + done
    invariant highest == highest_of(@highest, batch.tickets[..done])
    invariant is_laid_out(ring, @shelved, opened, highest)
      and took_new(old @ring, ring, @highest, batch, done)

    invariant have_own_routes(ring, @routes)
      and are_placed(old @ring, old @routes, ring, @routes, batch, done)

    var above = find_above(batch.tickets[first..], highest)
    spec (end, bar) = (min(first + group_size, batch.tickets.size), highest)
    while above != 0 {
      invariant first <= done <= end and @opened <= opened <= @opened + done and bar <= highest
      invariant every j in 0..64 {
        has_bit(above, j) == (done <= first + j < end and batch.tickets[first + j] > bar)
      }

      invariant highest == highest_of(@highest, batch.tickets[..done])
      invariant is_laid_out(ring, @shelved, opened, highest)
        and took_new(old @ring, ring, @highest, batch, done)

      invariant have_own_routes(ring, @routes)
        and are_placed(old @ring, old @routes, ring, @routes, batch, done)

      k = first + masks.first_set_bit(above)
      prove every j in done..k { not is_new(batch, j, @highest) }
      above = masks.clear_first_set_bit(above)
      spec done = k + 1
      number = batch.tickets[k]
      prove is_new(batch, k, @highest) == (number > highest and batch.changes[k].is_open())
      if number <= highest { continue }
      highest = number
      if not batch.changes[k].is_open() { continue }

      position = opened & (ring.size - 1)
      proof positions_go_round(@shelved, opened, ring.size)
      ring[position] = Live {
        ..vacant,
        number,
        route: @routes.extend(no_route, batch.changes[k].team),
        opened_in_period: batch.changes[k].is_in_period,
      }

      enter(edit directory, number, newest, position)
      newest = number
      opened += 1
    }

    spec done = end
    first += group_size
  }

  (@highest, @opened) = (highest, opened)
}

// Returns a mask of those in the first group of tickets that are above `highest`.
inline fn find_above(tickets: [Int], highest: Int) -> u64 {
  claim every k in 0..64 {
    has_bit(result, k) == (k < tickets.size and tickets[k] > highest)
  }

  if tickets.size >= group_size { return masks.bitmask_x64(k => tickets[k] > highest) }

  var above: u64 = 0
  for k, ticket in tickets { above |= u64(ticket > highest) << k }
  above
}

// Guesses where each ticket is, and sends for the first few.
simd fn Window.locate(edit self, tickets: [Int]) {
  require tickets.size <= batch_size

  (ring, directory) = (@ring[..], @directory[..])
  edit positions = @scratch.positions[..tickets.size]
  mask = ring.size - 1
  oldest = ring[@shelved & mask].number
  if @opened > @shelved and ring[(@opened - 1) & mask].number - oldest == @opened - 1 - @shelved {
    // There are no gaps between the numbers.
    shift = u32.wrap(@shelved) -% u32.wrap(oldest)
    for k, ticket in tickets { positions[k] = (u32.wrap(ticket) +% shift) & u32(mask) }
  } else {
    for ticket in tickets { directory.prefetch(entry_of(ticket, directory.size)) }
    for k, ticket in tickets { positions[k] = u32.wrap(guess(directory, ticket, ring.size)) }
  }

  for position in positions.first_items(prefetch_distance) { ring.prefetch(position) }
}

inline fn entry_of(number: Int, directory_size: Size) -> Int {
  (number >> 5) & (directory_size - 1)
}

// `before` is the number of the ticket that was entered last.
inline fn enter(edit directory: [Entry], number: Int, before: Int, position: Int) {
  edit entry = directory[entry_of(number, directory.size)]
  kept = 0 -% u32(number >> 5 == before >> 5)
  entry = Entry {
    present: (entry.present & kept) | (u32(1) << (number & 31)),
    first: (entry.first & kept) | (u32(position) & ~kept),
  }
}

inline fn guess(directory: [Entry], number: Int, ring_size: Size) -> Int {
  entry = directory[entry_of(number, directory.size)]
  earlier = entry.present & ((u32(1) << (number & 31)) - 1)
  (Int(entry.first) + earlier.count_ones()) & (ring_size - 1)
}

// Applies the batch's events from `from` on, apart from their handoffs. It returns the first
// event whose position is wrong, or their number.
simd fn run_clocks(
  edit ring: [Live],
  batch: Events,
  from: Size,
  edit scratch: Scratch,
  run: ProofOnly<Run>,
) -> Size {
  require from <= batch.tickets.size <= batch_size
  proved require run.is_possible() and run.log == batch.list() and run.times(ring, from)
  proved require every k in 0..from { run.is_noted(k, scratch) }
  claim from <= result <= batch.tickets.size
    and only_clocks_differ(ring, old ring)
    and run.times(ring, result)
  claim every k in 0..result { run.is_noted(k, scratch) }
  claim every k in from..result { has_ticket(ring, batch.tickets[k]) }

  var k = from
  while k < batch.tickets.size {
    ring.prefetch(scratch.positions[k + prefetch_distance])
    edit live = ring[scratch.positions[k]]
    if live.number != batch.tickets[k] { break }

    proof a_ticket_takes_its_event(run, k, scratch.positions[k])
    (scratch.worked[k], scratch.assigns[k]) = live.run_clock(batch.changes[k], batch.minutes[k])
    k += 1
  }

  k
}

// Returns the minutes that the ticket has been worked on, and whether it may be handed off.
inline fn Live.run_clock(edit self, change: Change, now: Minute) -> (u32, Bool) {
  claim self == Live { ..old self, meter: @meter, state: @state }
  claim every life: Life {
    if (old self).keeps_time(life)
        and life.clock.now <= now
        and (life.priority is not none or change.is_open()) {
      @keeps_time(life.after(Event { ticket: life.number, at: now, change }))
        and result.0 == life.at(now).clock.worked
        and result.1 == (life.priority is not none and change.team != no_team)
    }
  }

  transition = states.transition(@state, change.effect)
  meter = clock.meter_after(@meter, transition.step, now)
  (@meter, @state) = (meter, transition.state)
  (clock.worked_on(meter, transition.working, now), transition.assigns)
}

spec fn Live.keeps_time(self, life: Life) -> Bool {
  clock.shows(@meter, life.clock)
    and if life.priority is some(priority) {
      @state == states.state_of(life.clock.status, priority)
    } else {
      @state == states.unopened and life.clock.status == :closed
    }
}

// Finds a ticket by its number alone, as the ring is in order.
fn search(ring: [Live], shelved: Size, opened: Size, number: TicketNumber) -> Int? {
  proved require is_laid_out(ring, shelved, opened, Int.max_value())
  claim if result is some(position) {
    0 <= position < ring.size and ring[position].number == number
  } else {
    not has_ticket(ring, number)
  }

  mask = ring.size - 1
  if opened == shelved or number < ring[shelved & mask].number { return none }

  var low = shelved, count = opened - shelved
  while count > 1 {
    invariant shelved <= low and count > 0 and low + count <= opened
    invariant every position, live in ring {
      live.number != number or low <= shelved + turn_of(position, shelved, ring.size) < low + count
    }

    half = count / 2
    proof positions_go_round(shelved, low + half, ring.size)
    low += if ring[(low + half) & mask].number <= number { half } else { 0 }
    count -= half
  }

  if ring[low & mask].number == number { low & mask } else { none }
}

simd fn Window.hand_off(edit self, changes: [Change], run: ProofOnly<Run>) {
  require changes.size <= batch_size
  proved require run.log.size == changes.size
    and every k, change in changes { run.log[k].change == change and run.is_noted(k, @scratch) }
  proved require run.numbers(@ring) and run.routes(@ring, @routes, @credits_teams, 0)
  claim only_stays_differ(@ring, old @ring)
    and run.routes(@ring, @routes, @credits_teams, changes.size)
  claim every pair: Handoff {
    not @credits_teams
      or @stay_minutes.of(pair) - (old @stay_minutes).of(pair)
        == run.ended_minutes(changes.size, pair) - run.ended_minutes(0, pair)
  }

  shelf_size = @shelf_size()
  edit ring = @ring[..]
  var count: Size = 0, first: Size = 0
  spec var done = 0
  while first < changes.size {
    invariant done == min(first, changes.size) and count <= done
    invariant only_stays_differ(ring, old @ring)
      and have_own_routes(ring, @routes)
      and run.routes(ring, @routes, @credits_teams, done)
    invariant not @credits_teams
      or run.is_credited(old @stay_minutes, @stay_minutes, @scratch.credits[..count], done)

    var assigns = masks.bitmask_x64(k => @scratch.assigns[first + k])
    assigns &= u64.max_value() >> max(first + group_size - changes.size, 0)
    spec end = min(first + group_size, changes.size)
    while assigns != 0 {
      invariant first <= done <= end and count <= done
      invariant every j in 0..64 {
        has_bit(assigns, j) == (done <= first + j < end and @scratch.assigns[first + j])
      }

      invariant only_stays_differ(ring, old @ring)
        and have_own_routes(ring, @routes)
        and run.routes(ring, @routes, @credits_teams, done)
      invariant not @credits_teams
        or run.is_credited(old @stay_minutes, @stay_minutes, @scratch.credits[..count], done)

      k = first + masks.first_set_bit(assigns)
      prove every j in done..k { not @scratch.assigns[j] } by {
        prove not has_bit(assigns, j - first)
      }

      proof other_events_end_no_stays(run, old @scratch, done, k)
      proof a_handoff_ends_one_stay(run, old @scratch, k)
      assigns = masks.clear_first_set_bit(assigns)
      position = @scratch.positions[k]
      if @keeps_timesheet
          and ring[position].opened_in_period
          and @routes.is_handoff(ring[position].route, changes[k].team) {
        note_handoff(edit @notes, shelf_size, position, @scratch.worked[k])
      }

      spec credits_before = @scratch.credits[..count]
      @scratch.credits[count] = ring[position].give_to(
        changes[k].team,
        @scratch.worked[k],
        @credits_teams,
        edit @routes,
        edit @stay_minutes,
      )
      prove @scratch.credits[..count + 1] == credits_before + [@scratch.credits[count]]
      count += 1
      spec done = k + 1
    }

    prove every j in done..end { not @scratch.assigns[j] } by {
      prove not has_bit(assigns, j - first)
    }

    proof other_events_end_no_stays(run, old @scratch, done, end)
    spec done = end
    first += group_size
  }

  if @credits_teams { @stay_minutes.add_all(@scratch.credits[..count]) }
}

fn note_handoff(edit notes: List<List<Note>>, shelf_size: Size, position: u32, worked: u32) {
  stretch = Int(position) / shelf_size
  notes.grow_to(stretch + 1, [])
  notes[stretch].push(Note { position: position % u32(shelf_size), worked })
}

// Returns the credit for the stay that this ends, if it's still to be added.
inline fn Live.give_to(
  edit self,
  team: Team,
  worked: u32,
  credits_teams: Bool,
  edit book: Routes,
  edit sums: PairSums,
) -> Credit {
  spec stays =
    Stays { teams: (old book).spelled(old @route), began: old @credited }.given_to(team, worked)
  proved require team != no_team and book.has(@route)
  claim self == Live { ..old self, route: @route, credited: @credited }
    and @has_stays(stays, book, credits_teams)
  claim every pair: Handoff {
    not credits_teams
      or sums.of(pair) + result.of(pair) == (old sums).of(pair) + stays.ended_minutes(pair)
  }

  claim every other: Route { other == old @route or book.kept(old book, other, @route) }

  var credit = Credit {}
  if book.last_handoff(@route).1 == team { return credit }

  if credits_teams {
    credit = sums.prepare(@route, book, worked - @credited)
    @credited = worked
  }

  @route = book.extend(@route, team)
  credit
}

// The ring grows to its capacity before it first wraps around, so no ticket changes its position.
fn Window.make_room(edit self) {
  claim @has_only_shelved(old self)

  if @shelved == 0 and @ring.size < @capacity {
    @ring.grow_to(2 * @ring.size, vacant)
    prove every pair: Handoff { @minutes(pair) == (old self).minutes(pair) } by {
      vacant_places_are_owed_nothing(self, old @ring.size, @ring.size, pair)
      what_is_owed_goes_with_the_tickets(old self, self, 0, 0, old @ring.size, pair)
    }
  } else {
    @shelve(@shelf_size())
  }

  spec before = self
  @fit_directory()
  prove every pair: Handoff { @minutes(pair) == before.minutes(pair) }
}

fn Window.shelf_size(self) -> Size { max(@capacity / shelves_per_window, group_size) }

// Makes the directory large enough for a full ring with the gaps that there have been so far,
// unless they're so wide that it would outgrow the ring by much.
fn Window.fit_directory(edit self) {
  mask = @ring.size - 1
  if @opened == @shelved { return }
  span = @ring[(@opened - 1) & mask].number - @ring[@shelved & mask].number
  wanted = min(span / (@opened - @shelved) + 1, 256) * @ring.size / 32
  if @directory.size >= wanted { return }

  var size = @directory.size, before = -1
  while size < wanted { size *= 2 }
  @directory = List.filled(size, Entry {})
  for k in @shelved..@opened {
    enter(edit @directory, @ring[k & mask].number, before, k & mask)
    before = @ring[k & mask].number
  }
}

// Moves the oldest tickets to a new shelf. A shelf's size divides the ring's, so they don't wrap.
simd fn Window.shelve(edit self, count: Size) {
  require count <= @opened - @shelved
  claim @has_only_shelved(old self)

  @leaving.grow_to(count, Item {})
  (now, first) = (@now, @shelved & (@ring.size - 1))
  stretch = first / @shelf_size()
  spec before = old self
  proof positions_go_round(@shelved, @shelved, @ring.size)
  var start: Size = 0
  while start < count {
    invariant start <= count
      and first + start <= @ring.size
      and is_vacated(before.ring, @ring, first, first + start)
    invariant @leaving.size >= count
      and every k in 0..start { before.leaves_as(first + k, @leaving[k]) }
    invariant every pair: Handoff {
      not @credits_teams
        or @stay_minutes.of(pair)
          == before.stay_minutes.of(pair) + before.owed_between(first, first + start, pair)
    }

    size = min(batch_size, count - start)
    edit ring = @ring[..]
    edit items = @leaving[start..][..size]
    for k in 0..size {
      invariant first + start + k <= ring.size
        and is_vacated(before.ring, ring, first, first + start + k)
      invariant every j in 0..k { before.leaves_as(first + start + j, items[j]) }
      invariant every pair: Handoff {
        not @credits_teams
          or @stay_minutes.of(pair) + @scratch.credits[..k].sum(credit => credit.of(pair))
            == before.stay_minutes.of(pair) + before.owed_between(first, first + start + k, pair)
      }

      position = first + start + k
      ring.prefetch(position + prefetch_distance)
      Live { number, route, meter, credited, state, opened_in_period } = ring[position]
      prove number >= 0
      ring[position].number = vacant.number
      Clock { worked, waited, .. } = Clock.of_meter(meter, states.status_in(state), now)
      prove worked == before.life(position).clock.worked
        and waited == before.life(position).clock.waited
      if @credits_teams {
        spec credits_before = @scratch.credits[..k]
        @scratch.credits[k] = @stay_minutes.prepare(route, @routes, worked - credited)
        prove @scratch.credits[..k + 1] == credits_before + [@scratch.credits[k]]
      }

      items[k] = Item { number, route, worked, waited, state, opened_in_period }
    }

    if @credits_teams { @stay_minutes.add_all(@scratch.credits[..size]) }
    start += size
  }

  notes = if edit @notes.get(stretch) is some(noted) { noted.take() } else { List<Note>() }
  shelf = Shelf.pack(@leaving[..count], now, edit @routes, notes)
  prove every k in 0..count {
    shelf.tickets[k] == before.standing(first + k) and not shelf.is_withdrawn(k)
  }

  prove every live in @ring {
    live.number < 0 or @routes.spelled(live.route) == before.routes.spelled(live.route)
  }

  @shelves.push(shelf)
  proof positions_go_round(@shelved, @shelved + count, @ring.size)
  @shelved += count
  prove every position in first..first + count {
    is_on(@shelves, before.standing(position), now)
  } by {
    prove @shelves[@shelves.size - 1].tickets[position - first] == before.standing(position)
  }

  prove every pair: Handoff { not @credits_teams or @minutes(pair) == before.minutes(pair) } by {
    what_is_owed_goes_with_the_tickets(before, self, first, first + count, @ring.size, pair)
  }
}

pub fn Window.finish(take self) -> Followed {
  spec before = old self
  claim result.highest == before.highest

  // Every ticket ends up on a shelf as it stood, and every worked minute is credited.
  claim every position, live in before.ring {
    live.number < 0 or is_on(result.shelves, before.standing(position), before.now)
  }

  claim every pair: Handoff {
    not before.credits_teams or result.stay_minutes.of(pair) == before.minutes(pair)
  }

  while @shelved < @opened {
    invariant @has_only_shelved(before)

    spec last = self
    @shelve(min(@shelf_size(), @opened - @shelved))
    proof shelving_adds_up(before, last, self)
  }

  prove every pair: Handoff { @minutes(pair) == @stay_minutes.of(pair) } by {
    vacant_places_are_owed_nothing(self, 0, @ring.size, pair)
  }

  Followed { shelves: take @shelves, stay_minutes: take @stay_minutes, highest: @highest }
}
