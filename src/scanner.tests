import random
import time
import tzdata
import zone { Zone }
import ./clock { Minute }
import ./helpers { log_of }
import ./office { Hours, Office }

data Scanned { outline: Outline, events: List<(Int, Minute, Change)> }

fn scan_pieces(pieces: [[u8]]) -> Scanned {
  // The desk is open for all of a day's first hour, part of the second and none of the third.
  calendar = Calendar(Office(Hours { opens: 0, closes: 100 }, [true; 7], []), Zone.new_utc())
  var scanner = Scanner(), all = List<(Int, Minute, Change)>()
  for text in pieces {
    scanner.scan(
      text,
      calendar,
      events => for k, ticket in events.tickets {
        all.push((ticket, events.minutes[k], events.changes[k]))
      },
    )
  }

  Scanned { outline: scanner.outline, events: all }
}

fn scanned(text: [u8]) -> Scanned { scan_pieces([text]) }

test "events are passed on in order" {
  found = scanned(
    lines.header + "\n" + log_of(["00:01,7,wait,,", "00:02,8,open,Desk,P2", "00:05,7,wait,,"])
  )
  wait = Change(:wait, no_team, none)
  open = Change(:open, Teams.number("Desk"), :p2)
  expect found.events == [(7, 1, wait), (8, 2, open), (7, 5, wait)]
  expect found.outline == Outline { lines: 4, events: 3, first: (2, 60), last: 300 }
}

test "it stops at the first bad line" {
  found = scanned(log_of(["00:02,1,wait,,", "00:02,2,wait,,", "00:01,3,wait,,", "00:03,x,wait,,"]))
  expect found.outline.bad_line == BadLine { line: 3, problem: :out_of_order }
  expect found.outline.events == 2
}

// Given one line at a time, the scanner never takes its fast path.
fn expect_same_as_plain(text: [u8]) {
  expect scanned(text) == scan_pieces(text.split_inclusive('\n'))
}

// Surrounds a line with ones like it, so that the fast path is tried on it.
fn among_others(line: [u8], ending: Str) -> List<u8> {
  before = "2024-03-04T09:00:10Z,1,assign,Desk,{ending}2024-03-04T09:00:10Z,1,wait,,{ending}"
  concat([before, line, ending, "2024-03-04T09:00:59Z,2,wait,,{ending}".repeat(5)])
}

test "the fast path agrees with the plain parser when any byte is changed, added or lost" {
  ending = each("\n", "\r\n")
  line = "2024-03-04T09:00:15Z,1234567,assign,Desk,".bytes
  at = each(0..line.size)
  expect_same_as_plain(among_others(concat([line[..at], line[at + 1..]]), ending))
  for byte in concat(["/0569:,\n\r Z", [0, 0xb5]]) {
    expect_same_as_plain(among_others(concat([line[..at], [byte], line[at + 1..]]), ending))
    expect_same_as_plain(among_others(concat([line[..at + 1], [byte], line[at + 1..]]), ending))
  }
}

test "the fast path agrees with the plain parser on tickets and teams of every length" {
  digits = each(0, 1, 7, 8, 9, 15, 16, 17, 19, 20, 31, 32, 33, 70)
  ticket = "9876543210".repeat(7).last_bytes(digits)
  for size in 0..70 {
    pair = ["a", "b"].map(last => "2024-03-04T09:00:15Z,{ticket},assign,{"x".repeat(size)}{last},")
    expect_same_as_plain(among_others((pair + pair).join("\n"), "\n"))
  }
}

test "the fast path agrees with the plain parser on a long log of mixed lines" (seed: Int) {
  var rng = random.new(seed), text = "", at = 0
  for _ in 0..600 {
    at += rng.below(30)
    ticket = rng.below(10.pow(if rng.below(10) == 0 { rng.below(19) } else { 5 }))
    action = ["wait,,", "close,,\r", "assign,Team {rng.below(40)},", "open,Desk,P1"][rng.below(4)]
    shown = if rng.below(1000) == 0 { max(at - 30, 0) } else { at }
    text.add("{lines.format_time(shown)},{ticket},{action}\n")
    if rng.below(50) == 0 { text.add("\n".repeat(rng.below(300))) }
  }

  expect_same_as_plain(text)
}

test "after a restart, the first line is noted even if it's like the last one" {
  text = "2024-03-04T09:00:10Z,1,wait,,\n".repeat(10)
  calendar = helpers.always_open()
  var scanner = Scanner()
  scanner.scan(text, calendar, _ => {})
  first = copy scanner.outline
  scanner.restart()
  scanner.scan(text, calendar, _ => {})
  expect scanner.outline == first
}

// In St. John's, the clocks went back from 00:01 on the 7th to 23:01 on the 6th.
test "each event is marked by its own date, wherever midnight falls among the lines" (seed: Int) {
  var rng = random.new(seed), at = 1_289_096_900, times = List<Int>(), text = ""
  for _ in 0..1500 {
    at += rng.below(7)
    times.push(at)
    text.add("{lines.format_time(at)},1,open,Desk,P1\n")
    if rng.below(300) == 0 { text.add("\n") }
  }

  st_johns = tzdata.load("America/St_Johns") else panic("no such zone")
  day = time.Date.parse(each("2010-11-06", "2010-11-07"))
  var scanner = Scanner(), marks = List<Bool>()
  scanner.scan(
    text,
    helpers.always_open(),
    events => marks.append(events.changes.map(change => change.is_in_period)),
    Period { from: day, to: day, zone: st_johns },
  )

  expect marks == times.map(second => st_johns.to_local(Moment.from_seconds(second)).date == day)
  expect marks.has(true) and marks.has(false)
}
