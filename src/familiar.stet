// The scanner's fast path. Nearly every line of a busy log has the same hour as the line before,
// and an action that has come up already. Those are compared with text that the plain parser has
// accepted, and what's left, the minutes, seconds and ticket, is parsed for eight lines at once.
//
// This never refuses a line. It leaves any that it doesn't recognize to the plain parser.
import masks
import ./calendar { Calendar, Second, time_goes_forward }
import ./clock { Minute }
import ./events { Change, Events, TicketNumber, batch_size }
import ./index { golden_factor }
import ./teams { no_team }

// A line is read with loads that may reach this far from its start, whatever its length.
const reach = 128

const stamp_column = 13
const ticket_column = 21
const key_bytes = 64
const lanes = 8
const row_digits = 16
const slot_count = 1 << 15

// The columns have room for a last group of lanes that runs past the batch.
const room = batch_size + 2 * lanes

// The text of an action up to and including its LF, and then zeros.
type Key = [u64; key_bytes / 8]

// The eight bytes `:MM:SSZ,` with the first on top, so that a later time is a larger number.
type Stamp = u64

type Digits = Int where 1 <= it <= 32

pub type LineNumber = Int where 0 <= it <= batch_size

// Some lines, and their events. Line k is the text from `starts[k]` up to `starts[k + 1]`.
// `stamps[k + 1]` and the kth row of `digits` hold its text until that's parsed.
pub type Batch {
  pub readonly starts: [Size; room] = [0; room],
  tickets: [TicketNumber; room] = [0; room],
  minutes: [Minute; room] = [0; room],
  changes: [Change; room] = [no_change; room],
  stamps: [Stamp; room] = [0; room],
  digits: [u8; row_digits * room] = [0; row_digits * room],
}

const no_change = Change(:wait, no_team, none)

pub fn Batch.new() -> Batch { Batch {} }

pub inline fn Batch.events(self, from: LineNumber, to: LineNumber) -> Events {
  Events { tickets: @tickets[from..to], minutes: @minutes[from..to], changes: @changes[from..to] }
}

pub fn Batch.set(edit self, line: LineNumber, ticket: Int, minute: Minute, change: Change) {
  (@tickets[line], @minutes[line], @changes[line]) = (ticket, minute, change)
}

pub fn Batch.put_outside_period(edit self, from: LineNumber, to: LineNumber) {
  for edit change in @changes[from..to] { change.is_in_period = false }
}

// Finds some lines at the start of `text`, and returns how many. That's at least one, and the last
// of them may end just past the text, as if an LF were there.
pub simd fn Batch.find_lines(edit self, text: [u8]) -> LineNumber {
  var count: Size = 0
  for at in 0..text.size - 63 by 64 {
    var newlines = masks.bitmask_x64(k => text[at + k] == '\n')
    if count > batch_size - 64 { break }

    // Lines are rarely so short that there are more than two. Storing both saves a branch.
    found = newlines.count_ones()
    for k in 1..=2 {
      @starts[count + k] = at + newlines.trailing_zeros() + 1
      newlines = masks.clear_first_set_bit(newlines)
    }

    var line = count + 3
    while newlines != 0 {
      @starts[line] = at + newlines.trailing_zeros() + 1
      newlines = masks.clear_first_set_bit(newlines)
      line += 1
    }

    count += found
  }

  if count > 0 { return count }

  @starts[1] = text.find_or_end('\n') + 1
  1
}

// `hour_text` is the start of a time such as 2024-03-04T09, in two words that overlap. `hour` is
// when that hour began, and `minutes` has the working time of each of its minutes. `slots` is a
// hash table of positions in `keys`, whose first item stands for an empty slot and matches no
// line.
pub type Familiar {
  hour: Second? = none,
  hour_text: [u64; 2] = [0, 0],
  minutes: [Minute; 60] = [0; 60],
  is_steady: Bool = true,
  last_stamp: Stamp = 0,
  digits: Digits = 1,
  keys: List<Key> = [[0; key_bytes / 8]],
  changes: List<Change> = [no_change],
  slots: [u16; slot_count] = [0; slot_count],
} where changes.size == keys.size
  claim if @is_steady { is_even(@minutes) }

// Says that all of an hour's minutes are worked, or none.
spec fn is_even(minutes: [Minute; 60]) -> Bool {
  (every k in 0..60 { minutes[k] == minutes[0] })
    or (every k in 0..60 { minutes[k] == minutes[0] + k })
}

spec fn Familiar.agrees_with(self, calendar: Calendar) -> Bool {
  if @hour is some(hour) {
    every k in 0..60 { @minutes[k] == calendar.counted(hour + 60 * k) }
  } else {
    true
  }
}

// Says that the line at `start` has two digits for its minute, and that minute's working time.
spec fn Familiar.dates(self, text: [u8], start: Int, working: Minute) -> Bool {
  0 <= start
    and start + 15 < text.size
    and text[start + 14] is '0'..='5'
    and text[start + 15] is '0'..='9'
    and working == @minutes[10 * (text[start + 14] - '0') + (text[start + 15] - '0')]
}

pub fn Familiar.new() -> Familiar { Familiar {} }

// Remembers a line that the plain parser has read as an event. `line` is without its LF.
pub fn Familiar.learn(edit self, line: [u8], at: Second, change: Change, calendar: Calendar) {
  claim @hour == at - at % 3600
  claim if (old self).agrees_with(calendar) { @agrees_with(calendar) }

  hour = at - at % 3600
  if @hour != hour {
    @hour = hour
    @hour_text = [line.load_le64(0), line.load_le64(stamp_column - 8)]
    @minutes = calendar.working_minutes_of(hour)
    @is_steady = @minutes[59] - @minutes[0] is 0 | 59
    prove every k in 0..60 {
      0 <= @minutes[k] - @minutes[0] <= k and 0 <= @minutes[59] - @minutes[k] <= 59 - k
    }
  }

  @last_stamp = line.load_be64(stamp_column)

  text = line[ticket_column + line[ticket_column..].find_or_end(',') + 1..]
  if text.size >= key_bytes or @keys.size >= slot_count / 4 { return }
  var padded = [u8('\n'); key_bytes]
  padded[..text.size].copy_from(text)
  slot = @search(padded, text.size + 1)
  if @slots[slot] != 0 { return }

  @slots[slot] = u16(@keys.size)
  @keys.push(key_of(padded, text.size + 1))
  @changes.push(change)
}

// Leaves the next line to the plain parser, which doesn't compare it with the last.
pub fn Familiar.forget_time(edit self) { @hour = none }

// Returns the time of the last line that was learned or read.
pub fn Familiar.last_time(self) -> Second {
  hour = @hour else panic("no line has been learned")
  values = @last_stamp ^ zero_stamp
  hour + 60 * two_digits(values >> 40) + two_digits(values >> 16)
}

// Reads the batch's lines from `from` on, and returns the first that it didn't recognize, or `to`.
pub fn Familiar.read(
  edit self,
  text: [u8],
  from: LineNumber,
  to: LineNumber,
  edit batch: Batch,
) -> LineNumber {
  claim @hour == old @hour and @minutes == old @minutes
  claim every k in from..result { @dates(text, batch.starts[k], batch.minutes[k]) }

  if @hour is none { return from }

  var line = from
  loop {
    invariant every k in from..line { @dates(text, batch.starts[k], batch.minutes[k]) }

    end = @gather(text, line, to, edit batch)
    if end > line and not @parse(text, line, end, edit batch) { return line }
    prove every k in line..end { @dates(text, batch.starts[k], batch.minutes[k]) }

    line = end
    if line == to or not @fit_digits(text[batch.starts[line]..]) { return line }
  }
}

// Expects tickets as long as this line's from now on, and returns whether that's a change.
fn Familiar.fit_digits(edit self, line: [u8]) -> Bool {
  ticket_text = line.slice(ticket_column, reach) else return false
  digits = Digits.of(ticket_text.find_or_end(',')) else return false
  replace(edit @digits, digits) != digits
}

// Looks up the lines' actions and copies out their other text, up to the first that's unfamiliar.
simd fn Familiar.gather(
  self,
  text: [u8],
  from: LineNumber,
  to: LineNumber,
  edit batch: Batch,
) -> LineNumber {
  require from <= to
  claim from <= result <= to
    and batch.minutes == old batch.minutes
    and batch.starts == old batch.starts
  claim every k in from..result {
    batch.starts[k] + reach <= text.size
      and batch.stamps[k + 1] == text.load_be64(batch.starts[k] + stamp_column)
  }

  (hour_text, keys, changes) = (@hour_text, @keys[..], @changes[..])
  comma = ticket_column + @digits
  var digit_mask = [u8(0); row_digits]
  for k in 0..row_digits {
    digit_mask[k] = if k + @digits >= row_digits { 0xff } else { 0 }
  }

  for k in from..to {
    start = batch.starts[k]
    if start > text.size - reach { return k }
    line = text[start..start + reach]
    action_size = batch.starts[k + 1] - start - (comma + 1)
    if line.load_le64(0) != hour_text[0] or line.load_le64(stamp_column - 8) != hour_text[1] {
      return k
    }

    if line[comma] != ',' or not (1 <= action_size <= key_bytes) { return k }

    batch.stamps[k + 1] = line.load_be64(stamp_column)
    var row = [u8(0); row_digits]
    for j in 0..row_digits {
      row[j] = (line[comma - row_digits + j] ^ '0') & digit_mask[j]
    }

    for j in 0..row_digits { batch.digits[row_digits * k + j] = row[j] }

    key = key_of(line[comma + 1..], action_size)
    var position = @slots[slot_of(key)]
    if not is_same(keys[position], key) {
      position = @slots[@search(line[comma + 1..], action_size)]
      if position == 0 { return k }
    }

    batch.changes[k] = changes[position]
  }

  to
}

// Returns the slot that has an action, or else the empty one where it belongs.
inline fn Familiar.search(self, text: [u8], size: Size) -> Int {
  require text.size >= key_bytes, size <= key_bytes

  key = key_of(text, size)
  var slot = slot_of(key)
  while @slots[slot] != 0 and not is_same(@keys[@slots[slot]], key) {
    slot = (slot + 1) & (slot_count - 1)
  }

  slot
}

const zero_stamp: Stamp = ":00:00Z,".bytes.load_be64(0)

// Adding this to a stamp's bytes, less those of `zero_stamp`, sets the top bit of any that's too
// large.
const stamp_headroom: u64 = 0x7f7a_767f_7a76_7f7f

const top_bits: u64 = 0x8080_8080_8080_8080

spec fn are_clear(words: [u64; lanes]) -> Bool {
  every k in 0..lanes { words[k] & top_bits == 0 }
}

spec fn is_stamp(stamp: Stamp) -> Bool {
  values = stamp ^ zero_stamp
  (values | (values +% stamp_headroom)) & top_bits == 0
}

spec fn minute_in(stamp: Stamp) -> Int {
  claim 0 <= result <= 165 and (result < 60 or not is_stamp(stamp)) by bits

  two_digits((stamp ^ zero_stamp) >> 40)
}

// Parses what was gathered. It returns false only if one of the lines is a bad one.
simd fn Familiar.parse(
  edit self,
  text: [u8],
  from: LineNumber,
  to: LineNumber,
  edit batch: Batch,
) -> Bool {
  claim @hour == old @hour and @minutes == old @minutes and batch.starts == old batch.starts
  claim every k in 0..from { batch.minutes[k] == (old batch.minutes)[k] }
  claim if result {
    every k in from..to {
      is_stamp((old batch.stamps)[k + 1])
        and batch.minutes[k] == @minutes[minute_in((old batch.stamps)[k + 1])]
    }
  }

  batch.stamps[from] = @last_stamp
  last_stamp = batch.stamps[to]
  for k in 1..=lanes { batch.stamps[to + k] = last_stamp }
  for k in 0..row_digits * lanes { batch.digits[row_digits * to + k] = 0 }

  // In an hour that the desk opens or closes in, the working time is looked up afterward.
  first_minute = if @is_steady { @minutes[0] } else { 0 }
  pace = if @is_steady { @minutes[1] - @minutes[0] } else { 1 }

  var bad_digits = [u32(0); 2 * lanes], bad_stamps = [u64(0); lanes]
  for first in from..to by lanes {
    invariant every k in from..first {
      batch.minutes[k] == first_minute +% pace *% u32(minute_in(batch.stamps[k + 1]))
    }

    tickets = parse_tickets(batch.digits[row_digits * first..], edit bad_digits)
    for k in 0..lanes { batch.tickets[first + k] = tickets[k] }

    var minutes = [u32(0); lanes]
    for k in 0..lanes {
      invariant every j in 0..k {
        minutes[j] == first_minute +% pace *% u32(minute_in(batch.stamps[first + j + 1]))
      }

      invariant if are_clear(bad_stamps) {
        every j in from..first + k { is_stamp(batch.stamps[j + 1]) }
      }

      spec before = bad_stamps
      stamp = batch.stamps[first + k + 1]
      values = stamp ^ zero_stamp
      bad_stamps[k] |= values | (values +% stamp_headroom)
      bad_stamps[k] |= if stamp < batch.stamps[first + k] { 0x80 } else { 0 }
      prove if bad_stamps[k] & top_bits == 0 { is_stamp(stamp) and before[k] & top_bits == 0 }
      minutes[k] = first_minute +% pace *% u32(two_digits(values >> 40))
    }

    for k in 0..lanes { batch.minutes[first + k] = minutes[k] }
  }

  var bad: u64 = 0
  for k in 0..2 * lanes { bad |= u64(bad_digits[k]) }
  for k in 0..lanes {
    invariant if bad & top_bits == 0 {
      every j in 0..k { bad_stamps[j] & top_bits == 0 }
    }

    bad |= bad_stamps[k]
  }

  if bad & top_bits != 0 { return false }

  prove every k in from..to { is_stamp(batch.stamps[k + 1]) }
  prove every k in from..to {
    batch.minutes[k]
      == if @is_steady {
        @minutes[minute_in(batch.stamps[k + 1])]
      } else {
        minute_in(batch.stamps[k + 1])
      }
  }

  if @digits > row_digits {
    for k in from..to {
      ticket_text = text[batch.starts[k] + ticket_column..][..@digits]
      batch.tickets[k] = ticket_text.parse_digits(10) else return false
    }
  }

  if not @is_steady {
    for edit minute in batch.minutes[from..to] { minute = @minutes[minute] }
  }

  @last_stamp = last_stamp
  true
}

inline fn two_digits(values: u64) -> Int { 10 * Int((values >> 8) & 15) + Int(values & 15) }

// Reads rows of digits, by adding up neighbors, then pairs, fours and eights. If a byte is over 9,
// it sets the top bit of some byte in `bad`.
inline fn parse_tickets(rows: [u8], edit bad: [u32; 2 * lanes]) -> [TicketNumber; lanes] {
  require rows.size >= row_digits * lanes

  var eights = [u64(0); 2 * lanes]
  for half in 0..2 {
    var fours = [u32(0); 2 * lanes]
    for k in 0..2 * lanes {
      ones = rows.load_le32(8 * lanes * half + 4 * k)
      bad[k] |= ones | (ones +% 0x7676_7676)
      pairs = ((ones *% (10 * 256 + 1)) >> 8) & 0x00ff_00ff
      fours[k] = (pairs *% (100 * 65_536 + 1)) >> 16
    }

    for k in 0..lanes {
      eights[lanes * half + k] = u64(fours[2 * k]) * 10_000 + u64(fours[2 * k + 1])
    }
  }

  var tickets = [TicketNumber(0); lanes]
  for k in 0..lanes {
    tickets[k] = Int(u32.wrap(eights[2 * k])) * 100_000_000 + Int(u32.wrap(eights[2 * k + 1]))
  }

  tickets
}

// A window on this is a mask for the first bytes of a key.
const ones_then_zeros: List<u8> =
  List.filled_by(2 * key_bytes, k => if k < key_bytes { u8(0xff) } else { 0 })

inline fn key_of(text: [u8], size: Size) -> Key {
  require text.size >= key_bytes, size <= key_bytes

  mask = ones_then_zeros[key_bytes - size..]
  var key = [u64(0); key_bytes / 8]
  for k in 0..key_bytes / 8 { key[k] = text.load_le64(8 * k) & mask.load_le64(8 * k) }
  key
}

// The rotations keep words that are alike from canceling out.
inline fn slot_of(key: Key) -> Int {
  var folded: u64 = 0
  for k in 0..key_bytes / 8 { folded = folded +% key[k].rotate_left(7 * k) }
  Int((folded *% golden_factor) >> 49)
}

inline fn is_same(a: Key, b: Key) -> Bool {
  var difference: u64 = 0
  for k in 0..key_bytes / 8 { difference |= a[k] ^ b[k] }
  difference == 0
}
