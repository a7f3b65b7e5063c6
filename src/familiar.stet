// The scanner's fast path. Nearly every line of a busy log has the same minute as the line before,
// and an action that has come up already. So only its seconds and its ticket need parsing, and the
// rest can be compared with text that the plain parser has accepted.
//
// This never refuses a line. It leaves any that it doesn't recognize to the plain parser.
import masks
import ./calendar { Second }
import ./index { Index }

// A line is read with loads that may reach this far from its start, whatever its length.
pub const reach = 128

const ticket_column = 21
const key_words = 8
const key_bytes = 8 * key_words

// The text of an action up to and including its LF, and then zeros.
type Key = [u64; key_words]
type Known { key: Key, action: u32 }

// `minute_text` is the 16 bytes of a time such as 2024-03-04T09:00, which starts at `minute_start`.
pub type Familiar {
  minute_text: [u64; 2] = [0, 0],
  minute_start: Second = 0,
  known: List<Known> = [],
  by_key: Index,
}

// `size` includes the LF.
pub data Recognized { at: Int, ticket: Int, action: u32, size: Int }

pub fn Familiar.new() -> Familiar { Familiar { by_key: Index(2048) } }

// Remembers a line that the plain parser has read as an event. `line` is without its LF.
pub fn Familiar.learn(edit self, line: [u8], at: Second, action: u32) {
  @minute_text = [line.load_le64(0), line.load_le64(8)]
  @minute_start = at - at % 60

  text = line[ticket_column + line[ticket_column..].find_or_end(',') + 1..]
  if text.size >= key_bytes { return }
  var padded = [u8('\n'); key_bytes]
  padded[..text.size].copy_from(text)
  key = key_of(padded, text.size + 1)
  if @by_key.find_or_add(hash_of(key), k => @known[k].key == key) == @known.size {
    @known.push(Known { key, action })
  }
}

// Reads the line that `text` starts with.
pub inline fn Familiar.recognize(self, text: [u8]) -> Recognized? {
  require text.size == reach

  if text.load_le64(0) != @minute_text[0] or text.load_le64(8) != @minute_text[1] { return none }
  if text[16] != ':' or text[19] != 'Z' or text[20] != ',' { return none }
  if text[17] is not '0'..='5' or text[18] is not '0'..='9' { return none }
  at = @minute_start + 10 * Int(text[17] - '0') + Int(text[18] - '0')

  // Both searches start from the same place, so the next line needn't wait for the comma.
  digits = masks.bitmask_x32(k => text[ticket_column + k] == ',').trailing_zeros()
  newline = masks.bitmask_x64(k => text[ticket_column + k] == '\n').trailing_zeros()
  if digits == 32 or newline == 64 or newline < digits { return none }

  ticket = try parse_ticket(text[ticket_column..], digits)
  key = key_of(text[ticket_column + digits + 1..], newline - digits)
  position = try @by_key.find(hash_of(key), k => is_same(@known[k].key, key))
  Recognized { at, ticket, action: @known[position].action, size: ticket_column + newline + 1 }
}

// Reads up to eight digits at once, by adding up neighboring digits, then pairs, then fours.
inline fn parse_ticket(text: [u8], digits: Size) -> Int? {
  require text.size >= 8, digits <= text.size

  if not (1 <= digits <= 8) { return text[..digits].parse_digits(10) }

  ones = (text.load_le64(0) ^ 0x3030_3030_3030_3030) <<% (64 - 8 * digits)
  if ((ones +% 0x7676_7676_7676_7676) | ones) & 0x8080_8080_8080_8080 != 0 { return none }

  pairs = ((ones *% 10) +% (ones >> 8)) & 0x00ff_00ff_00ff_00ff
  fours = ((pairs *% 100) +% (pairs >> 16)) & 0x0000_ffff_0000_ffff
  Int(((fours *% 10_000) +% (fours >> 32)) & 0xffff_ffff)
}

// A window on this is a mask for the first bytes of a key.
const ones_then_zeros: List<u8> =
  List.filled_by(2 * key_bytes, k => if k < key_bytes { u8(0xff) } else { 0 })

inline fn key_of(text: [u8], size: Size) -> Key {
  require text.size >= key_bytes, size <= key_bytes

  mask = ones_then_zeros[key_bytes - size..]
  var key = [u64(0); key_words]
  for k in 0..key_words { key[k] = text.load_le64(8 * k) & mask.load_le64(8 * k) }
  key
}

// The rotations keep words that are alike from canceling out.
inline fn hash_of(key: Key) -> u64 {
  var folded: u64 = 0
  for k in 0..key_words { folded = folded +% key[k].rotate_left(7 * k) }
  index.hash(folded)
}

inline fn is_same(a: Key, b: Key) -> Bool {
  var difference: u64 = 0
  for k in 0..key_words { difference |= a[k] ^ b[k] }
  difference == 0
}
