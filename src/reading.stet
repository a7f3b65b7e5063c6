// Cuts a file into chunks, has the cores summarize a batch of them, and joins that batch before it
// starts the next. So memory grows with the number of tickets, and not with the size of the log.
import cores
import io
import ./calendar { Calendar }
import ./ledger { Ledger }
import ./lines { max_line_bytes }
import ./request { Keeping, Request }
import ./scanner { Scanner }
import ./streaming
import ./summary { Earlier, Sizes, Summarizer, Summary }

// A chunk's size where a longer one would be no quicker.
const short_chunk_bytes = 8 << 20

// With fewer, cores would often stand idle at the end of a batch.
const chunks_per_core = 8

// Reads standard input if there's no path.
pub fn read_log(path: Path?, request: Request, sizes: Sizes) -> Ledger {
  file = open_plain_file(path) else return streaming.read(io.reader_or_stdin(path), request, sizes)

  // Some file systems give every file's size as 0, so only reading to the end can tell.
  if file.size() == 0 { return streaming.read(file.into_reader(), request, sizes) }

  read_file(file, request, sizes)
}

// Returns none for input that can only be read in order, such as a pipe.
fn open_plain_file(path: Path?) -> io.File? {
  named = path else return io.open_stdin()
  if io.stat(named)?.kind == :file { io.open(named) } else { none }
}

// Each core reads its own chunks. Whatever is appended to the file meanwhile is ignored.
//
// The tickets that are open at a cut take the slow way, so by default each core gets one long
// chunk. If it turns out that the tickets' numbers don't rise, the rest is read in short ones.
fn read_file(file: io.File, request: Request, sizes: Sizes) -> Ledger {
  size = file.size()
  (calendar, keeping) = (request.calendar, request.keeping())
  var step = sizes.chunk_bytes else max(size.ceil_div(cores.count()), short_chunk_bytes)
  var ledger = Ledger(request), at = 0, numbers_rise = true
  while at < size {
    var chunks = List<Chunk>(), from = at
    while from < size and chunks.size < chunks_per_core * cores.count() {
      to = line_start(file, min(from + step, size), size)
      earlier: Earlier = if not numbers_rise {
        :unordered
      } else if from == at {
        :highest(ledger.highest)
      } else {
        :at_least(ledger.highest)
      }

      chunks.push(Chunk { from, to, earlier })
      from = to
    }

    var summaries = List<Summary>(), ends = List<Int>()
    results = cores.map(chunks, chunk => read_chunk(file, chunk, calendar, keeping, sizes))
    for (summary, end) in take results {
      summaries.push(summary)
      ends.push(end)
      if end < chunks[ends.size - 1].to { break }
    }

    at = ends[ledger.join(summaries) - 1]
    if at < from { (numbers_rise, step) = (false, min(step, short_chunk_bytes)) }
  }

  ledger
}

data Chunk { from: Int, to: Int, earlier: Earlier }

// Returns the first offset from `from` on at which a line starts, or else `size`. It gives up
// on a line that's too long, as nothing after that will be read.
fn line_start(file: io.File, from: Int, size: Int) -> Int {
  var at = from - 1, buffer = [u8(0); 512]
  while at < size and at - from < max_line_bytes {
    count = min(buffer.size, size - at)
    read_fully(file, at, edit buffer[..count])
    if buffer[..count].find('\n') is some(newline) { return at + newline + 1 }
    at += count
  }

  size
}

// Scans the whole lines of each block. The next block starts at the line that was cut off. It stops
// early at a bad line or when it's swamped with strays, so it also returns where it got to.
fn read_chunk(
  file: io.File,
  chunk: Chunk,
  calendar: Calendar,
  keeping: Keeping,
  sizes: Sizes,
) -> (Summary, Int) {
  // Whatever is in the file, little of it is held at a time.
  claim before read_fully(_, _, into) { into.size <= max(sizes.block_bytes, 2 * max_line_bytes) }

  var scanner = Scanner(), summarizer = Summarizer(chunk.earlier, keeping, sizes)
  var buffer = List.filled(min(sizes.block_bytes, chunk.to - chunk.from), u8(0)), at = chunk.from
  while at < chunk.to and scanner.outline.bad_line is none and not summarizer.is_swamped() {
    count = min(buffer.size, chunk.to - at)
    read_fully(file, at, edit buffer[..count])
    whole = if at + count == chunk.to { count } else { (buffer.find_last('\n') else -1) + 1 }
    if whole == 0 and buffer.size <= max_line_bytes {
      buffer.grow_by(buffer.size, 0)
      continue
    }

    // A block with no whole line has enough of one for the scanner to refuse it.
    end = if whole == 0 { count } else { whole }
    scanner.scan(buffer[..end], calendar, events => summarizer.add(events), keeping.period)
    at += end
  }

  (summarizer.finish(scanner.outline), at)
}

// Fails if the file has shrunk, as when a log is rotated.
fn read_fully(file: io.File, at: Int, edit into: [u8]) {
  if file.read_at(at, edit into) < into.size { fail file.error(:changed) }
}
