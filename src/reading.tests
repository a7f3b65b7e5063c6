import random { Rng }
import system { FakeDisk }
import time
import ./choice { Choice }
import ./findings { Findings }
import ./helpers { log_of, plain_request, summary_of }
import ./lines { Priority, Problem }
import ./made_up { Case, Numbering, Scene }
import /test/model
import ./sample
import ./scanner { BadLine }
import ./summary { ChunkBytes }

with Fs, Disk, FileInfo, FileControl = FakeDisk.new()

fn file_of(contents: [u8]) -> io.File {
  io.save("log", contents)
  io.open("log")
}

const small = Sizes { block_bytes: 1000, window: 128, warm_up: 0, round: 50, strays: 100 }

fn read_one_chunk(log: Str, chunk: Chunk, sizes: Sizes) -> (Summary, Int) {
  request = plain_request()
  read_chunk(file_of(log), chunk, request.calendar, request.keeping(), sizes)
}

type Way = file | stream

fn findings_of(log: Str, way: Way, request: Request, sizes: Sizes) -> Findings {
  file = file_of(log)
  ledger = match way {
    :file => read_file(file, request, sizes)
    :stream => streaming.read(file.into_reader(), request, sizes)
  }

  Findings.of(ledger.finish(), request.late_count)
}

fn any_sizes(edit rng: Rng, log: Str) -> Sizes {
  chunk_bytes = [none, ChunkBytes(200 + rng.below(3000)), ChunkBytes(1 + rng.below(log.size))]
  Sizes {
    chunk_bytes: chunk_bytes[rng.below(3)],
    block_bytes: 1 + rng.below(20_000),
    portion_bytes: 1 + rng.below([300, 20_000][rng.below(2)]),
    window: [128, 256, 1024][rng.below(3)],
    warm_up: [0, 0, 100][rng.below(3)],
    round: 1 + rng.below(500),
    strays: rng.below(1000),
  }
}

test "blocks of any size give the same summary, even if a line is longer than one" {
  log = log_of(["00:01,1,open,Desk,P1", "00:02,1,assign,{"Long".repeat(30)},", "00:05,1,close,,"])
    .trim_end()
  chunk = Chunk { from: 0, to: log.size, earlier: each(Earlier.unordered, Earlier.highest(-1)) }
  block_bytes = each(1..=200)
  expect read_one_chunk(log, chunk, Sizes { block_bytes })
    == (summary_of(log, plain_request(), chunk.earlier), log.size)
}

test "a cut moves forward to the start of a line" {
  file = file_of("a\n{"b".repeat(1000)}\nc")
  expect [1, 2, 3, 1003, 1004].map(at => line_start(file, at, 1004)) == [2, 2, 1003, 1003, 1004]
}

test "a file that has shrunk isn't taken for a whole log" {
  log = log_of(["00:01,1,open,Desk,P1"])
  chunk = Chunk { from: 0, to: log.size + 1, earlier: :unordered }
  expect read_one_chunk(log, chunk, Sizes {}) fails io.Error { reason: :changed, .. }
}

test "a file whose lines end with CR alone is refused without reading most of it" {
  line = log_of(["00:01,1,wait,,"])
  file = file_of(line + line.replace("\n", "\r").repeat(1_000_000))
  chunk_bytes = each(ChunkBytes(100), 8 << 20, 1 << 30)
  expect read_file(file, plain_request(), Sizes { chunk_bytes }) fails BadLine { line: 2, .. }
  bytes_read =
    Disk.read_at_yielding.calls.sum(call => if call.result is :ok(count) { count } else { 0 })
  expect 0 < bytes_read < file.size() / 4
}

test "the longest line is read and a longer one refused, wherever the cuts fall" {
  set_time_limit(120s)
  first = log_of(["00:01,1,open,Desk,P1"])
  extra = each(0, 1, 2, 2 * max_line_bytes)
  name = "x".repeat(max_line_bytes + extra - "1970-01-01T00:02:00Z,1,assign,,".size)
  log = first + log_of(["00:02,1,assign,{name},", "00:05,1,close,,"])
  way = each(Way.all)
  sizes = Sizes {
    chunk_bytes: each(ChunkBytes(first.size), first.size + 1, first.size + 2, log.size),
  }

  if extra == 0 {
    found = findings_of(log, way, plain_request(), sizes)
    expect found.teams.map(team => (team.name, team.minutes)) == [(name, 3), ("Desk", 1)]
  } else {
    expect findings_of(log, way, plain_request(), sizes) fails BadLine {
      line: 2,
      problem: :too_long,
    }
  }
}

// A sample log, in which the nth ticket to be opened has the number that `number` gives it.
fn renumbered(number: fn(Int) -> Int) -> Text {
  var text = List<u8>()
  sample.write(sample.Plan { tickets: 400, years: 1 }, piece => text.extend(piece))
  var order = Map<Text, Int>()
  text.utf8_lossy()
    .lines()[1..]
    .map(line => {
      (digits, rest) = line[21..].cut(',')
      nth = order.get_or_insert(digits, order.size)
      "{line[..21]}{number(nth)},{rest else ""}\n"
    })
    .join("")
}

test "a file or a stream gives the same findings whether or not its numbers rise as guessed" {
  numbering = each(Numbering.all)
  log = renumbered(nth => numbering.number(nth))
  request = plain_request()
  var plain = Ledger(request)
  _ = plain.join([summary_of(log, request)])
  expected = Findings.of(plain.finish(), request.late_count)
  for chunk_bytes in [ChunkBytes(2000), 30_000, 1_000_000] {
    for way in Way.all {
      expect findings_of(log, way, request, Sizes { ..small, chunk_bytes }) == expected
    }
  }
}

test "a chunk that's swamped with strays stops at the end of a line" {
  log = renumbered(nth => 5000 - nth)
  chunk = Chunk { from: 0, to: log.size, earlier: :highest(-1) }
  (summary, end) = read_one_chunk(log, chunk, small)
  expect 0 < end < log.size / 2 and log[end - 1] == '\n'
  expect summary.outline.lines == log[..end].count("\n")
}

test "a stream's last line needs no LF, and a line may be longer than many reads" {
  name = "x".repeat(150_000)
  log = log_of(["00:01,1,open,Desk,P1", "00:02,1,assign,{name},", "00:05,1,close,,"]).trim_end()
  chunk_bytes = each(ChunkBytes(1), 5000, 1_000_000)
  found = findings_of(log, :stream, plain_request(), Sizes { ..small, chunk_bytes })
  expect found.teams.map(team => (team.name, team.minutes)) == [(name, 3), ("Desk", 1)]
}

test "the late tickets are the same if no tables are wanted" {
  numbering = each(Numbering.all)
  log = renumbered(nth => numbering.number(nth))
  sizes = Sizes { ..small, chunk_bytes: 30_000 }
  quick = Request { ..plain_request(), wants_tables: false }
  expect findings_of(log, :file, quick, sizes).late
    == findings_of(log, :file, plain_request(), sizes).late
}

fn expect_the_models_findings(edit rng: Rng, case: Case, top: Size) {
  Case { desk, entries, choice } = case
  (log, request) = (made_up.log_text(entries, desk), made_up.request_for(desk, top, choice))
  expected = model.analyze(entries, desk, top, choice)
  for way in Way.all {
    expect findings_of(log, way, request, any_sizes(edit rng, log)) == expected
  }
}

test "a file or a stream gives the model's findings, in each scene and with each numbering" {
  set_time_limit(120s)
  (scene, numbering) = (each(Scene.all), each(Numbering.all))
  var rng = random.new(10 * Int(scene) + Int(numbering))
  case = made_up.any_case(edit rng, scene, numbering, 2000)
  top = [1, 3, 9999][rng.below(3)]
  expect_the_models_findings(edit rng, case, top)
}

test "and so it does for any desk and log" (seed: Int, scene: Scene, numbering: Numbering) {
  set_time_limit(120s)
  var rng = random.new(seed)
  case = made_up.any_case(edit rng, scene, numbering, 2000)
  top = [1, 3, 9999][rng.below(3)]
  expect_the_models_findings(edit rng, case, top)
}

test "the chosen tickets give the model's findings, however the log is cut or read" (
  seed: Int,
  scene: Scene,
  numbering: Numbering,
) {
  set_time_limit(120s)
  var rng = random.new(seed)
  case = made_up.any_case(edit rng, scene, numbering, 2000, chooses: true)
  expect_the_models_findings(edit rng, case, top: 9999)
}

test "suppliers give the model's findings, with or without a choice, however the log is cut or read" (
  seed: Int,
  scene: Scene,
  numbering: Numbering,
  chooses: Bool,
) {
  set_time_limit(120s)
  var rng = random.new(seed)
  case = made_up.any_case(edit rng, scene, numbering, 2000, chooses, has_suppliers: true)
  expect_the_models_findings(edit rng, case, top: 9999)
}

// The numbers that have to add up over the parts of a log, by name.
fn sums_of(parts: [Findings]) -> Map<Text, Int> {
  var sums = Map<Text, Int>()
  for found in parts {
    sums.get_or_insert("tickets", 0) += found.counts.tickets
    sums.get_or_insert("late", 0) += found.counts.late
    sums.get_or_insert("customer", 0) += found.counts.subtotals.waited
    for row in found.teams { sums.get_or_insert("with {row.name}", 0) += row.minutes }
    for row in found.handoffs {
      sums.get_or_insert("from {row.from}, {row.to}", 0) += row.minutes
    }
  }

  sums
}

test "periods that cover the log add up to the whole, and so do the priorities" (
  seed: Int,
  scene: Scene,
  numbering: Numbering,
) {
  set_time_limit(120s)
  var rng = random.new(seed)
  desk = made_up.any_desk(edit rng, scene)
  log = made_up.log_text(made_up.any_entries(edit rng, numbering, 1200), desk)
  whole = findings_of(log, :file, made_up.request_for(desk, 9999), small)

  first = desk.start / (24 * 3600) - 1 + rng.below(3)
  days = List.filled_by(4, k => time.Date.from_day_number(first + k))
  periods = [
    Choice { to: days[0] },
    Choice { from: days[1], to: days[2] },
    Choice { from: days[3] },
  ]
  for choices in [
    periods[..],
    Priority.all.map(priority => Choice { priorities: [priority] })[..],
  ] {
    parts = choices.map(choice => {
      (way, sizes) = (Way.all[rng.below(2)], any_sizes(edit rng, log))
      findings_of(log, way, made_up.request_for(desk, 9999, choice), sizes)
    })

    expect sums_of(parts) == sums_of([whole])

    // Each late ticket is in just one part, as it is in the full list and in that order.
    expect parts.sum(found => found.late.size) == whole.late.size
    for found in parts {
      numbers = Set.of(found.late.map(row => row.ticket.number))
      expect found.late == whole.late.filter(row => numbers.has(row.ticket.number))
    }
  }
}

test "the first bad line is named, wherever it is and however the log is read" (
  seed: Int,
  numbering: Numbering,
  way: Way,
  is_early: Bool,
) {
  set_time_limit(120s)
  var rng = random.new(seed)
  desk = model.friday_night()
  entries = made_up.any_entries(edit rng, numbering, 1500)
  var lines = entries.map(entry => entry.line(desk))
  bad = 1 + rng.below(lines.size - 1)
  lines[bad + rng.below(lines.size - bad)] = "another bad line\n"
  lines[bad] = if is_early {
    before = entries[bad - 1]
    model.Entry { ..before, second: before.second - 1 }.line(desk)
  } else {
    entries[bad].line(desk).replace("Z,", "Z,x")
  }

  problem = if is_early { Problem.out_of_order } else { Problem.ticket }
  log = lines.join("")
  expect findings_of(log, way, plain_request(), any_sizes(edit rng, log)) fails BadLine(found)
    and found == BadLine { line: bad + 1, problem }
}

// A stream's scanners are used again, and mustn't go by the time that they saw last.
test "a line that's a second early is refused wherever it falls among the cuts" {
  early = each(1..50)
  lines = List.filled_by(50, k => {
    second = if k == early { k - 1 } else { k + 1 }
    "1970-01-01T00:00:{second.zero_pad(2)}Z,1,wait,,\n"
  })

  (log, bad) = (lines.join(""), BadLine { line: early + 1, problem: :out_of_order })
  sizes = Sizes { ..small, chunk_bytes: ChunkBytes(each(1, 7) * lines[0].size) }
  for way in Way.all {
    expect findings_of(log, way, plain_request(), sizes) fails BadLine(found) and found == bad
  }
}
