// Cuts a log into chunks, has the cores summarize a batch of them, and joins that batch before it
// starts the next. So memory grows with the number of tickets, and not with the size of the log.
import cores
import io
import streams
import system
import ./calendar { Calendar }
import ./ledger { Ledger }
import ./summary { Summary }

// With fewer, cores would often stand idle at the end of a batch.
const chunks_per_core = 8

// Reads standard input if there's no path.
pub fn read_log(path: Path?, chunk_bytes: Size, calendar: Calendar) -> Ledger {
  read_stream(io.reader_or_stdin(path), chunk_bytes, calendar)
}

// `left` is how many more chunks the current batch has room for.
type Stream { reader: io.Reader, lines: streams.LineReader, left: Int = 0 }

fn Stream.next_chunk(edit self) -> List<u8>? {
  if @left == 0 { return none }
  has_more = @lines.next(() => @reader.next()) catch streams.LineTooLong(_) {
    panic("lines have no limit")
  }

  if not has_more { return none }

  @left -= 1
  @lines.take_line_with_ending()
}

fn read_stream(take reader: io.Reader, chunk_bytes: Size, calendar: Calendar) -> Ledger {
  var ledger = Ledger()
  var stream = Stream {
    reader,
    lines: streams.LineReader.new_batching(system.no_limit, chunk_bytes),
  }

  while stream.left == 0 {
    stream.left = chunks_per_core * cores.count()
    (batch, rest) = cores.fold_stream(
      stream,
      Stream.next_chunk,
      :in_order,
      List<Summary>(),
      chunk => Summary.of(chunk, calendar),
      (edit batch, take summary) => batch.push(summary),
    )
    stream = rest
    ledger.join(batch)
  }

  ledger
}
