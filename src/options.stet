// The command line of an analysis.
import cli
import system
import time
import tzdata
import zone { Zone }
import ./calendar { Calendar }
import ./choice { Choice }
import ./deadlines { Limits }
import ./lines { Priority }
import ./office { Hours, Office, Week }
import ./request { Request }
import ./summary { ChunkBytes, Sizes }

pub data Options {
  // when the desk is open
  hours: OpeningHours = OpeningHours { hours: Hours { opens: 9 * 60, closes: 17 * 60 } },
  // such as sun-thu or mon,wed-sat
  days: WorkingDays = WorkingDays { week: [true, true, true, true, true, false, false] },
  holiday: List<time.Date>,  // a day off
  zone: ZoneName = "UTC",    // the desk's time zone, such as Europe/Berlin
  // working time allowed for P1 to P4, in h or m
  limits: LimitList = LimitList { limits: Limits { minutes: [4 * 60, 8 * 60, 24 * 60, 40 * 60] } },
  from: time.Date?,               // choose tickets opened on this day or later
  to: time.Date?,                 // choose tickets opened on this day or earlier
  priority: List<PriorityLabel>,  // choose tickets whose last priority is this one
  team: List<cli.AnyText>,        // choose tickets that went to this team
  supplier: List<cli.AnyText>,    // pause a ticket's clock while this team has it
  top: Size?,                     // rows to list: by default 10 for report, and all for late
  threads: Positive?,             // use at most this many cores
  chunk_bytes: Positive?,         // how much of the log a thread takes at a time
} where not (from is some(first) and to is some(last) and first > last), "--from is after --to"

pub Options is cli.Cli {
  hours as "--hours FROM-TO"
  days as "--days DAYS"
  holiday as "--holiday DATE"
  zone as "--zone NAME"
  limits as "--limits LIST"
  from as "--from DATE"
  to as "--to DATE"
  priority as "--priority PRIORITY"
  team as "--team NAME"
  supplier as "--supplier NAME"
}

pub type Positive = Int where it > 0

// EST, MST and GMT have no summer time, and Etc/GMT+1 is an hour behind UTC.
pub type ClearName = Text
  where it is not "EST" | "MST" and not it.contains("GMT"),
    "that name is easily misread, so give a place, such as America/New_York, or UTC"

pub type ZoneName = ClearName where tzdata.tzif(it) is not none, "isn't a known time zone"

pub fn Options.request(self, late_count: Size, wants_tables: Bool) -> Request {
  Request {
    calendar: @calendar(),
    zone: @desk_zone(),
    limits: @limits.limits,
    late_count,
    wants_tables,
    choice: @choice(),
    suppliers: @supplier.map(name => as_typed(name.text())),
  }
}

pub fn Options.sizes(self) -> Sizes {
  Sizes { chunk_bytes: @chunk_bytes.map(bytes => ChunkBytes(min(bytes, system.no_limit))) }
}

fn Options.desk_zone(self) -> Zone { tzdata.load(@zone) else panic("the zone's name was checked") }

fn Options.calendar(self) -> Calendar {
  Calendar(Office(@hours.hours, @days.week, @holiday), @desk_zone())
}

// Returns none if no option chooses tickets.
pub fn Options.choice(self) -> Choice? {
  choice = Choice {
    from: @from,
    to: @to,
    priorities: @priority.map(label => label.priority),
    teams: @team.map(name => as_typed(name.text())),
  }

  if choice == Choice {} { none } else { choice }
}

// In an argument, U+10FE80 to U+10FEFF stand for bytes that aren't UTF-8, so one that was really
// typed comes escaped. This undoes that. A log can't have those characters, so such a name is
// always unknown, and this changes only how the error spells it.
fn as_typed(argument: Str) -> Text { system.raw_name_bytes(argument).into_text() else argument }

pub data PriorityLabel { priority: Priority }

pub PriorityLabel is Shown {
  fn text(self) -> Text { @priority.label() }
}

pub PriorityLabel is FromText {
  misfit = "must be P1, P2, P3 or P4"

  fn read(text: Str) -> PriorityLabel? {
    PriorityLabel { priority: try Priority.all.first_where(priority => priority.label() == text) }
  }
}

pub data OpeningHours { hours: Hours }

pub OpeningHours is Shown {
  fn text(self) -> Text { "{format_clock(@hours.opens)}-{format_clock(@hours.closes)}" }
}

pub OpeningHours is FromText {
  misfit = "must be part of one day, such as 09:00-17:00 or 00:00-24:00"

  fn read(text: Str) -> OpeningHours? {
    (from, to) = text.cut('-')
    (opens, closes) = (try parse_clock(from), try parse_clock(try to))
    if not (opens < closes <= office.minutes_per_day) { return none }
    OpeningHours { hours: Hours { opens, closes } }
  }
}

fn format_clock(minute: Int) -> Text { "{(minute / 60).zero_pad(2)}:{(minute % 60).zero_pad(2)}" }

fn parse_clock(text: Str) -> Int? {
  (hour, some(minute)) = text.cut(':') else return none
  if minute.size != 2 { return none }
  60 * (try hour.parse_digits_max(10, 24)) + (try minute.parse_digits_max(10, 59))
}

type Weekday = mon | tue | wed | thu | fri | sat | sun

pub data WorkingDays { week: Week }

pub WorkingDays is Shown {
  fn text(self) -> Text {
    Weekday.all.filter(day => @week[Int(day)]).map(day => day.name).join(",")
  }
}

pub WorkingDays is FromText {
  misfit = "must be days or ranges of them, such as mon-fri or sun,tue-thu"

  fn read(text: Str) -> WorkingDays? {
    var week = [false; 7]
    for range in text.split(',') {
      (from, to) = range.cut('-')
      (first, last) = (Int(try Weekday.from_name(from)), Int(try Weekday.from_name(to else from)))
      for k in 0..=(last - first).floor_mod(7) { week[(first + k) % 7] = true }
    }

    WorkingDays { week }
  }
}

pub data LimitList { limits: Limits }

pub LimitList is Shown {
  fn text(self) -> Text {
    @limits.minutes
      .map(limit => if limit % 60 == 0 { "{limit / 60}h" } else { "{limit}m" })
      .join(",")
  }
}

pub LimitList is FromText {
  misfit = "must be four times in hours or minutes, such as 90m,8h,24h,40h"

  fn read(text: Str) -> LimitList? {
    [p1, p2, p3, p4] = text.split(',').list() else return none
    minutes = [try parse_limit(p1), try parse_limit(p2), try parse_limit(p3), try parse_limit(p4)]
    LimitList { limits: Limits { minutes } }
  }
}

// There's no unit for days, since a working day and a calendar day are too easily confused.
fn parse_limit(text: Str) -> u32? {
  (digits, minutes_each) = if text.strip_suffix("h") is some(hours) {
    (hours, 60)
  } else {
    (try text.strip_suffix("m"), 1)
  }

  u32.of(try (try digits.parse_digits(10)).checked_mul(minutes_each))
}
