// Makes up desks and their logs, for comparing the program with the model.
import random { Rng }
import time
import tzdata
import ./calendar { Calendar }
import ./choice { Choice }
import ./clock { Kind }
import ./deadlines { Limits }
import ./lines { Priority }
import /test/model { Desk, Entry }
import ./office { Hours, Office }
import ./request { Request }

// A log lasts this long at most.
const days = 5

// Each starts a day or two before something odd happens to the wall clock.
pub table Scene | zone: Str             | date: Str {
  skipped_hour  | "Europe/Berlin"       | "2024-03-29"
  repeated_hour | "America/New_York"    | "2024-11-01"
  half_hour     | "Australia/Lord_Howe" | "2024-04-05"
  skipped_day   | "Pacific/Apia"        | "2011-12-28"
  odd_seconds   | "Africa/Monrovia"     | "1972-01-05"
  repeated_date | "America/St_Johns"    | "2010-11-05"
  first_days    | "America/St_Johns"    | "1970-01-01"
  last_days     | "Asia/Kathmandu"      | "9999-12-25"
}

pub type Numbering = rising | with_gaps | nearly_rising | reused | falling_later | one_huge

// The number of the nth ticket to be opened, counting from 0.
pub fn Numbering.number(self, nth: Int) -> Int {
  match self {
    :rising => nth
    :with_gaps => 1_000_003 * nth + nth % 7
    :nearly_rising => nth ^ 3
    :reused => nth % 250
    :falling_later => if nth < 200 { nth } else { 100_000 - nth }
    :one_huge => if nth == 200 { Int.max_value() } else { nth }
  }
}

// A desk often never closes, as only then do its minutes come near 2^32.
pub fn any_desk(edit rng: Rng, scene: Scene) -> Desk {
  first_day = (time.Date.parse(scene.date) else panic("not a date")).day_number()
  never_closes = rng.below(4) == 0
  opens = if never_closes { 0 } else { rng.below(one_of(edit rng, [180, 720])) }
  var week = [true; 7]
  if not never_closes {
    for _ in 0..2 { week[rng.below(7)] = false }
  }

  Desk {
    start: first_day * 24 * 3600,
    zone: scene.zone,
    opens,
    closes: if never_closes { 1440 } else { 1440 - rng.below(1440 - opens) },
    week,
    holidays: List.filled_by(
      rng.below(3),
      _ => time.Date.from_day_number(first_day - 1 + rng.below(days + 1)),
    ),
    limits: [u32(rng.below(10)), u32(rng.below(100)), u32(rng.below(500)), u32(rng.below(3000))],
  }
}

fn one_of(edit rng: Rng, choices: [Int]) -> Int { choices[rng.below(choices.size)] }

// Events come in bursts, as the parser's fast path wants. Most are a young ticket's, and the rest
// reach back past a small window. A few tickets began before the log did.
pub fn any_entries(edit rng: Rng, numbering: Numbering, count: Size) -> List<Entry> {
  team_count = one_of(edit rng, [2, 5, 400])
  var entries = List<Entry>(), at = 0, tickets = 0
  for _ in 0..count {
    pause = if rng.below(20) == 0 {
      rng.below(30 * days * 24 * 3600 / count)
    } else {
      rng.below(40)
    }

    at = min(at + pause, days * 24 * 3600)
    is_new = tickets == 0 or rng.below(5) == 0
    tickets += Int(is_new)
    age = if is_new {
      0
    } else {
      rng.below(min(tickets, one_of(edit rng, [3, 3, 30, tickets])))
    }

    entries.push(Entry {
      minute: at / 60,
      second: at % 60,
      ticket: numbering.number(tickets - 1 - age),
      kind: if is_new and rng.below(30) > 0 {
        :open
      } else if rng.below(3) == 0 {
        :assign
      } else {
        Kind.all[rng.below(7)]
      },
      team: model.team_name(rng.below(team_count)),
      priority: rng.below(4),
    })
  }

  entries
}

// Each kind of option is given about half the time, and its values may repeat.
pub fn any_choice(edit rng: Rng, entries: [Entry], desk: Desk) -> Choice {
  named = entries.filter(entry => entry.kind is :open | :assign)
  from = desk.start / (24 * 3600) - 1 + rng.below(days)
  to = from + rng.below(3)
  Choice {
    from: if rng.below(2) == 0 { time.Date.from_day_number(from) } else { none },
    to: if rng.below(2) == 0 { time.Date.from_day_number(to) } else { none },
    priorities: List.filled_by(one_of(edit rng, [0, 0, 1, 3]), _ => Priority.all[rng.below(4)]),
    teams: List.filled_by(one_of(edit rng, [0, 0, 1, 9]), _ => named[rng.below(named.size)].team),
  }
}

// From one team to most of them, and some may repeat.
pub fn any_suppliers(edit rng: Rng, entries: [Entry]) -> List<Text> {
  named = entries.filter(entry => entry.kind is :open | :assign)
  List.filled_by(one_of(edit rng, [1, 2, named.size / 4]), _ => named[rng.below(named.size)].team)
}

// All that the model needs for one comparison.
pub data Case { desk: Desk, entries: List<Entry>, choice: Choice }

pub fn any_case(
  edit rng: Rng,
  scene: Scene,
  numbering: Numbering,
  event_count: Size,
  chooses: Bool = false,
  has_suppliers: Bool = false,
) -> Case {
  var desk = any_desk(edit rng, scene)
  entries = any_entries(edit rng, numbering, event_count)
  if has_suppliers { desk.suppliers = any_suppliers(edit rng, entries) }
  choice = if chooses { any_choice(edit rng, entries, desk) } else { Choice {} }
  Case { desk, entries, choice }
}

pub fn log_text(entries: [Entry], desk: Desk) -> Text {
  entries.map(entry => entry.line(desk)).join("")
}

// What `report` asks for, with a desk's options and a choice.
pub fn request_for(desk: Desk, top: Size, choice: Choice = Choice {}) -> Request {
  office = Office(Hours { opens: desk.opens, closes: desk.closes }, desk.week, desk.holidays)
  zone = tzdata.load(desk.zone) else panic("no such zone")
  Request {
    calendar: Calendar(office, zone),
    zone,
    limits: Limits { minutes: desk.limits },
    late_count: top,
    wants_tables: true,
    choice: if choice == Choice {} { none } else { choice },
    suppliers: desk.suppliers,
  }
}
