import system { FakeDisk }
import ./census { Question }
import ./deadlines { Limits }
import ./findings { Findings }
import ./helpers { always_open, log_of }
import ./sample

with Fs, Disk, FileInfo, FileControl = FakeDisk.new()

fn file_of(contents: [u8]) -> io.File {
  io.save("log", contents)
  io.open("log")
}

test "blocks of any size give the same summary, even if a line is longer than one" {
  log = log_of(["00:01,1,open,Desk,P1", "00:02,1,assign,{"Long".repeat(30)},", "00:05,1,close,,"])
    .trim_end()
  chunk = Chunk { from: 0, to: log.size, earlier: each(Earlier.unordered, Earlier.highest(-1)) }
  block_bytes = each(1..=200)
  expect read_chunk(file_of(log), chunk, always_open(), Setup { block_bytes })
    == (Summary.of(log, always_open(), chunk.earlier), log.size)
}

test "a cut moves forward to the start of a line" {
  file = file_of("a\n{"b".repeat(1000)}\nc")
  expect [1, 2, 3, 1003, 1004].map(at => line_start(file, at, 1004)) == [2, 2, 1003, 1003, 1004]
}

test "a file that has shrunk isn't taken for a whole log" {
  log = log_of(["00:01,1,open,Desk,P1"])
  chunk = Chunk { from: 0, to: log.size + 1, earlier: :unordered }
  expect read_chunk(file_of(log), chunk, always_open(), Setup {}) fails io.Error {
    reason: :changed,
    ..,
  }
}

const limits = Limits { minutes: [0, 9, 90, 900] }

fn findings_of(take ledger: Ledger) -> Findings {
  question = Question { limits, late_count: 999, counts_routes: true }
  Findings.of(ledger.finish(always_open(), question), 999)
}

// A made-up log, with each ticket's number changed.
fn renumbered(number: fn(Int) -> Int) -> Text {
  var text = List<u8>()
  sample.write(sample.Plan { tickets: 400, years: 1 }, piece => text.extend(piece))
  text.utf8_lossy()
    .lines()[1..]
    .map(line => {
      (digits, rest) = line[21..].cut(',')
      "{line[..21]}{number(digits.to_int() else panic("not a ticket"))},{rest else ""}\n"
    })
    .join("")
}

fn any_numbering() -> Text {
  match each(0..6) {
    0 => renumbered(n => n)
    1 => renumbered(n => n * 1_000_003)
    2 => renumbered(n => n ^ 3)                                // a little out of order
    3 => renumbered(n => n % 150)                              // used again
    4 => renumbered(n => if n < 1100 { n } else { 3000 - n })  // rising, and then falling
    else => renumbered(n => if n == 1100 { Int.max_value() } else { n })
  }
}

const small = Setup { block_bytes: 1000, window: 128, warm_up: 0, round: 50, strays: 100 }

test "a file or a stream gives the same findings whether or not its numbers rise as guessed" {
  log = any_numbering()
  var plain = Ledger()
  _ = plain.join([Summary.of(log, always_open())])
  expected = findings_of(plain)
  for chunk_bytes in [ChunkBytes(2000), 30_000, 1_000_000] {
    expect findings_of(read_file(file_of(log), chunk_bytes, always_open(), small)) == expected
    streamed = streaming.read(io.reader("log"), chunk_bytes, always_open(), small)
    expect findings_of(streamed) == expected
  }
}

test "a chunk that's swamped with strays stops at the end of a line" {
  log = renumbered(n => 5000 - n)
  chunk = Chunk { from: 0, to: log.size, earlier: :highest(-1) }
  (summary, end) = read_chunk(file_of(log), chunk, always_open(), small)
  expect 0 < end < log.size / 2 and log[end - 1] == '\n'
  expect summary.outline.lines == log[..end].count("\n")
}

test "a stream's last line needs no LF, and a line may be longer than many reads" {
  name = "x".repeat(150_000)
  io.save(
    "log",
    log_of(["00:01,1,open,Desk,P1", "00:02,1,assign,{name},", "00:05,1,close,,"]).trim_end(),
  )
  chunk_bytes = each(ChunkBytes(1), 5000, 1_000_000)
  found = findings_of(streaming.read(io.reader("log"), chunk_bytes, always_open(), small))
  expect found.teams.map(team => (team.name, team.minutes)) == [(name, 3), ("Desk", 1)]
}

test "the late tickets are the same if no teams are credited and no routes are counted" {
  log = any_numbering()
  question = Question { limits, late_count: 999, counts_routes: false }
  quick = read_file(file_of(log), 30_000, always_open(), Setup { ..small, credits_teams: false })
  expect Findings.of(quick.finish(always_open(), question), 999).late
    == findings_of(read_file(file_of(log), 30_000, always_open(), small)).late
}
