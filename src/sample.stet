// Makes up a log, for trying the tool and for timing it. The desk works 09:00-17:00 UTC, Monday to
// Friday, and its customers write at any hour.
import cli
import random { Rng }
import ./lines

pub data Plan {
  tickets: Size = 10_000,  // how many tickets to open, with about 6 events each
  years: Years = 5,        // how long the log lasts
  seed: Int = 1,           // the same seed gives the same log
}

pub Plan is cli.Cli

type Years = Int where 1 <= it <= 1000

const hour = 3600
const day = 24 * hour
const first_monday = 1_578_268_800  // 2020-01-06

// `fixes` is the percentage of tickets that a team settles. It usually passes the others to its
// `scapegoat`, so some pairs of teams bounce tickets back and forth.
table Team  | title: Str          | minutes: Int | fixes: Int | scapegoat: Team {
  desk      | "Service Desk"      | 25           | 35         | :apps
  desktop   | "Desktop"           | 120          | 70         | :identity
  network   | "Network"           | 240          | 40         | :security
  security  | "Security"          | 400          | 35         | :network
  servers   | "Servers"           | 200          | 55         | :storage
  storage   | "Storage"           | 260          | 65         | :servers
  apps      | "Applications"      | 180          | 50         | :databases
  databases | "Databases"         | 300          | 45         | :apps
  identity  | "Identity"          | 90           | 75         | :desk
  email     | "Email"             | 100          | 75         | :identity
  phones    | "Telephony"         | 150          | 65         | :network
  vendors   | "Vendor Management" | 900          | 60         | :desk
}

// The next thing that happens to a ticket. A team decides what to do only when its time comes.
type Turn = open | decide | resume | reopen
type Due { at: Int, ticket: Int, team: Team, turn: Turn }

fn is_sooner(a: Due, b: Due) -> Bool { a.at < b.at or (a.at == b.at and a.ticket < b.ticket) }

// `time_text` is the time `now` as the log writes it, which most lines share with the one before.
type Simulation {
  plan: Plan,
  rng: Rng,
  queue: Heap<Due>,
  now: Int = -1,
  time_text: Text = "",
  out: Text = "",
}

// Passes the log to `add` a piece at a time. It ends as the last ticket is opened.
pub fn write<E>(plan: Plan, add: fn([u8]) fails E) {
  var simulation = Simulation {
    plan,
    rng: random.new(plan.seed),
    queue: Heap<Due>(),
    out: "{lines.header}\n",
  }

  for ticket in 0..plan.tickets {
    at = first_monday
      + (ticket.mul_div(plan.years * 365 * day, plan.tickets, :floor)
        else panic("it's within the years"))
    while simulation.queue.peek() is some(due) and due.at <= at {
      simulation.play(simulation.queue.pop(is_sooner) else panic("it was just seen"))
    }

    simulation.play(Due { at, ticket: 1000 + ticket, team: :desk, turn: :open })
    if simulation.out.size >= 1 << 16 {
      add(simulation.out)
      simulation.out.clear()
    }
  }

  add(simulation.out)
}

fn Simulation.play(edit self, due: Due) {
  if due.at != @now { (@now, @time_text) = (due.at, lines.format_time(due.at)) }
  @out.add("{@time_text},{due.ticket},")
  match due.turn {
    :open => @out.add("open,{due.team.title},P{[1, 2, 2, 3, 3, 3, 3, 4, 4, 4][@rng.below(10)]}\n")
    :resume => @out.add("resume,,\n")
    :reopen => @out.add("reopen,,\n")
    :decide => return @decide(due)
  }

  @start_work(due)
}

fn Simulation.decide(edit self, due: Due) {
  roll = @rng.below(100)
  if roll < 30 {
    @out.add("wait,,\n")
    @queue.push(Due { ..due, at: due.at + @delay(day), turn: :resume }, is_sooner)
  } else if roll < 33 {
    @out.add("priority,,P{1 + @rng.below(4)}\n")
    @start_work(due)
  } else if @rng.below(100) < due.team.fixes {
    @out.add("close,,\n")
    if @rng.below(100) < 8 {
      @queue.push(Due { ..due, at: due.at + @delay(4 * day), turn: :reopen }, is_sooner)
    }
  } else {
    is_blamed = @rng.below(100) < (if due.team == :desk { 15 } else { 80 })
    team = if is_blamed { due.team.scapegoat } else { Team.all[@rng.below(Team.all.size)] }
    @out.add("assign,{team.title},\n")
    @start_work(Due { ..due, team })
  }
}

fn Simulation.start_work(edit self, due: Due) {
  at = after_working(due.at, @delay(60 * due.team.minutes))
  @queue.push(Due { ..due, at, turn: :decide }, is_sooner)
}

// Most delays are shorter than the mean, and a few are much longer.
fn Simulation.delay(edit self, mean: Int) -> Int {
  1 + ((-F64(mean) * (1.0 - @rng.float()).ln()).to_int() else panic("the logarithm is finite"))
}

// Returns the time at which work that starts at `start` and takes `seconds` is done.
fn after_working(start: Int, seconds: Int) -> Int {
  shift = 8 * hour
  (days, time_of_day) = ((start - first_monday) / day, (start - first_monday) % day)
  today = if days % 7 < 5 { (time_of_day - 9 * hour).clamp(0, shift) } else { 0 }
  done = (days / 7 * 5 + min(days % 7, 5)) * shift + today + seconds
  shifts = done / shift
  first_monday + (shifts / 5 * 7 + shifts % 5) * day + 9 * hour + done % shift
}
