import ./helpers { always_open, log_of }

fn scanned(text: [u8]) -> Scanner {
  var scanner = Scanner()
  scanner.scan(text, always_open())
  scanner
}

test "a ticket's events go to one shard, in order, and each action is listed once" {
  scanner =
    scanned(lines.header + "\n" + log_of(["00:01,7,wait,,", "00:02,7,resume,,", "00:05,7,wait,,"]))
  expect scanner.shards[shard_of(7)].map(event => (event.at, event.action))
    == [(1, 0), (2, 1), (5, 0)]
  expect scanner.outline.actions.map(action => action.kind) == [:wait, :resume]
  expect scanner.outline
    is Outline { lines: 4, events: 3, first: some((2, 60)), last: 300, bad_line: none, .. }
}

test "it stops at the first bad line" {
  scanner =
    scanned(log_of(["00:02,1,wait,,", "00:02,2,wait,,", "00:01,3,wait,,", "00:03,x,wait,,"]))
  expect scanner.outline.bad_line == BadLine { line: 3, problem: :out_of_order }
  expect scanner.outline.events == 2
}

test "tickets with regular numbers are spread over the shards" {
  stride = each(1, 64, 1000, 1 << 32)
  var sizes = [0; shard_count]
  for n in 0..6400 { sizes[shard_of(n * stride)] += 1 }
  expect sizes.all(size => 50 <= size <= 150)
}

// Given one line at a time, the scanner never takes its fast path.
fn expect_same_as_plain(text: [u8]) {
  calendar = always_open()
  var plain = Scanner(), fast = Scanner()
  for line in text.split_inclusive('\n') { plain.scan(line, calendar) }
  fast.scan(text, calendar)
  expect fast.outline == plain.outline and fast.shards == plain.shards
}

// Surrounds a line with ones like it, so that the fast path is tried on it.
fn among_others(line: [u8], ending: Str) -> List<u8> {
  before = "2024-03-04T09:00:10Z,1,assign,Desk,{ending}2024-03-04T09:00:10Z,1,wait,,{ending}"
  concat([before, line, ending, "2024-03-04T09:00:59Z,2,wait,,{ending}".repeat(5)])
}

test "the fast path agrees with the plain parser when any byte is changed, added or lost" {
  ending = each("\n", "\r\n")
  line = "2024-03-04T09:00:15Z,1234567,assign,Desk,".bytes
  at = each(0..line.size)
  expect_same_as_plain(among_others(concat([line[..at], line[at + 1..]]), ending))
  for byte in concat(["/0569:,\n\r Z", [0, 0xb5]]) {
    expect_same_as_plain(among_others(concat([line[..at], [byte], line[at + 1..]]), ending))
    expect_same_as_plain(among_others(concat([line[..at + 1], [byte], line[at + 1..]]), ending))
  }
}

test "the fast path agrees with the plain parser on tickets and teams of every length" {
  digits = each(0, 1, 7, 8, 9, 19, 20, 31, 32, 33, 70)
  ticket = "9876543210".repeat(7).last_bytes(digits)
  for size in 0..70 {
    pair = ["a", "b"].map(last => "2024-03-04T09:00:15Z,{ticket},assign,{"x".repeat(size)}{last},")
    expect_same_as_plain(among_others((pair + pair).join("\n"), "\n"))
  }
}
