// Cuts a log into chunks, has the cores summarize a batch of them, and joins that batch before it
// starts the next. So memory grows with the number of tickets, and not with the size of the log.
import cores
import io
import streams
import system
import ./calendar { Calendar }
import ./ledger { Ledger }
import ./scanner { Scanner }
import ./summary { Summarizer, Summary }

// With fewer, cores would often stand idle at the end of a batch.
const chunks_per_core = 8

// A block this size is still in the core's cache when it's scanned.
const block_bytes = 128 << 10

// Reads standard input if there's no path.
pub fn read_log(path: Path?, chunk_bytes: Size, calendar: Calendar) -> Ledger {
  require chunk_bytes > 0

  if open_plain_file(path) is some(file) {
    read_file(file, chunk_bytes, calendar)
  } else {
    read_stream(io.reader_or_stdin(path), chunk_bytes, calendar)
  }
}

// Returns none for input that can only be read in order, such as a pipe.
fn open_plain_file(path: Path?) -> io.File? {
  named = path else return io.open_stdin()
  if io.stat(named)?.kind == :file { io.open(named) } else { none }
}

// Each core reads its own chunks. Whatever is appended to the file meanwhile is ignored.
fn read_file(file: io.File, chunk_bytes: Size, calendar: Calendar) -> Ledger {
  require chunk_bytes > 0

  size = file.size()
  var ledger = Ledger(), at = 0
  while at < size {
    var chunks = List<(Int, Int)>()
    while at < size and chunks.size < chunks_per_core * cores.count() {
      end = line_start(file, min(at + chunk_bytes, size), size)
      chunks.push((at, end))
      at = end
    }

    ledger.join(
      cores.map(chunks, ((from, to)) => read_chunk(file, from, to, block_bytes, calendar))
    )
  }

  ledger
}

// Returns the first offset from `from` on at which a line starts, or else `size`.
fn line_start(file: io.File, from: Int, size: Int) -> Int {
  var at = from - 1, buffer = [u8(0); 512]
  while at < size {
    count = min(buffer.size, size - at)
    read_fully(file, at, edit buffer[..count])
    if buffer[..count].find('\n') is some(newline) { return at + newline + 1 }
    at += count
  }

  size
}

// Scans the whole lines of each block. The next block starts at the line that was cut off.
fn read_chunk(file: io.File, from: Int, to: Int, block_size: Size, calendar: Calendar) -> Summary {
  var scanner = Scanner(), summarizer = Summarizer()
  var buffer = List.filled(min(block_size, to - from), u8(0)), at = from
  while at < to {
    count = min(buffer.size, to - at)
    read_fully(file, at, edit buffer[..count])
    whole = if at + count == to { count } else { (buffer.find_last('\n') else -1) + 1 }
    scanner.scan(buffer[..whole], calendar, events => summarizer.add(events))
    at += whole
    if whole == 0 { buffer.grow_by(buffer.size, 0) }
  }

  summarizer.finish(scanner.outline)
}

// Fails if the file has shrunk, as when a log is rotated.
fn read_fully(file: io.File, at: Int, edit into: [u8]) {
  if file.read_at(at, edit into) < into.size { fail file.error(:changed) }
}

// `left` is how many more chunks the current batch has room for.
type Stream { reader: io.Reader, lines: streams.LineReader, left: Int = 0 }

fn Stream.next_chunk(edit self) -> List<u8>? {
  if @left == 0 { return none }
  has_more = @lines.next(() => @reader.next()) catch streams.LineTooLong(_) {
    panic("lines have no limit")
  }

  if not has_more { return none }

  @left -= 1
  @lines.take_line_with_ending()
}

fn read_stream(take reader: io.Reader, chunk_bytes: Size, calendar: Calendar) -> Ledger {
  var ledger = Ledger()
  var stream = Stream {
    reader,
    lines: streams.LineReader.new_batching(system.no_limit, chunk_bytes),
  }

  while stream.left == 0 {
    stream.left = chunks_per_core * cores.count()
    (batch, rest) = cores.fold_stream(
      stream,
      Stream.next_chunk,
      :in_order,
      List<Summary>(),
      chunk => Summary.of(chunk, calendar),
      (edit batch, take summary) => batch.push(summary),
    )
    stream = rest
    ledger.join(batch)
  }

  ledger
}
