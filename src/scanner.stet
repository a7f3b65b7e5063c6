// Reads a chunk's lines, and sorts its events into shards by ticket.
import ./calendar { Calendar, Second }
import ./clock { Minute }
import ./familiar { Familiar }
import ./index
import ./lines { Action, Problem }

const shard_bits = 6
pub const shard_count = 1 << shard_bits

// `action` is a position in the chunk's list of actions.
pub data Event { ticket: Int, at: Minute, action: u32 }

// Lines are numbered from 1. A scanner counts from the start of its chunk.
pub data BadLine { line: Int, problem: Problem }

// What's known about a chunk as a whole. `first` has the line and the time of its first event, and
// `last` is the time of its last. If there's a bad line, the rest describes what came before it.
pub data Outline {
  lines: Int = 0,
  events: Int = 0,
  first: (Int, Second)? = none,
  last: Second = 0,
  actions: List<Action> = [],
  bad_line: BadLine? = none,
}

pub type Scanner {
  pub readonly outline: Outline,
  pub readonly shards: List<List<Event>>,
  action_numbers: Map<List<u8>, u32>,
  familiar: Familiar,
}

pub fn Scanner.new() -> Scanner {
  Scanner {
    outline: Outline {},
    shards: List.filled_by(shard_count, _ => List<Event>()),
    action_numbers: Map(),
    familiar: Familiar(),
  }
}

// Takes the chunk's next lines, which have to be whole. It reads nothing after a bad one.
pub fn Scanner.scan(edit self, text: [u8], calendar: Calendar) {
  var at = 0
  while at < text.size and @outline.bad_line is none {
    end = at + text[at..].find_or_end('\n')
    @outline.lines += 1
    @scan_line(text[at..end], calendar) catch problem {
      @outline.bad_line = BadLine { line: @outline.lines, problem }
    }

    at = end + 1
    if @outline.bad_line is none and @outline.events > 0 { at = @scan_familiar(text, at, calendar) }
  }
}

// Reads on from `from` while the lines are in the last event's minute, and returns where it
// stopped.
simd fn Scanner.scan_familiar(edit self, text: [u8], from: Size, calendar: Calendar) -> Size {
  minute = calendar.working_minute(@outline.last)
  var at = from, last: Int = @outline.last, count = 0
  while at + familiar.reach <= text.size {
    line = @familiar.recognize(text[at..at + familiar.reach]) else break
    if line.at < last { break }

    @shards[shard_of(line.ticket)].push(Event {
      ticket: line.ticket,
      at: minute,
      action: line.action,
    })

    last = line.at
    at += line.size
    count += 1
  }

  @outline.last = last
  @outline.lines += count
  @outline.events += count
  at
}

fn Scanner.scan_line(edit self, text: [u8], calendar: Calendar) {
  line = lines.parse_line(text) else return
  action = @number_action(line.action)
  if line.at < @outline.last { fail Problem.out_of_order }

  if @outline.first is none { @outline.first = (@outline.lines, line.at) }
  @outline.last = line.at
  @outline.events += 1
  @familiar.learn(text, line.at, action)
  @shards[shard_of(line.ticket)].push(Event {
    ticket: line.ticket,
    at: calendar.working_minute(line.at),
    action,
  })
}

fn Scanner.number_action(edit self, text: [u8]) -> u32 {
  if @action_numbers.get(text) is some(number) { return number }

  number = u32(@outline.actions.size)
  @outline.actions.push(lines.parse_action(text))
  @action_numbers.put(text, number)
  number
}

inline fn shard_of(ticket: Int) -> Int { Int(index.hash(u64(ticket)) >> (64 - shard_bits)) }
