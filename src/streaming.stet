// Reads a log that can only be read in order, such as a pipe. The cores take turns to read a
// portion, and then parse it. A long chunk can't be held in memory for a core of its own, so the
// portions' events are passed in order to one summarizer, whose work is much quicker than the pipe.
import cores
import io
import system
import ./calendar { Calendar }
import ./clock { Minute }
import ./events { Change, Events, TicketNumber, batch_size }
import ./ledger { Ledger }
import ./lines { max_line_bytes }
import ./period { Period }
import ./request { Keeping, Request }
import ./scanner { Outline, Scanner }
import ./summary { Sizes, Summarizer }

const portions_per_fold = 256

pub fn read(take reader: io.Reader, request: Request, sizes: Sizes) -> Ledger {
  (calendar, keeping) = (request.calendar, request.keeping())
  cut_after = sizes.chunk_bytes else system.no_limit
  var source = Source { reader, portion_bytes: min(cut_after, sizes.portion_bytes) }
  var joiner = Joiner {
    ledger: Ledger(request),
    summarizer: Summarizer(:highest(-1), keeping, sizes),
    keeping,
    sizes,
    cut_after,
  }

  with Spares = SparePortions {} {
    while not source.has_ended {
      source.portions_left = portions_per_fold
      (joiner, source) = cores.fold_stream(
        source,
        Source.next_portion,
        :in_order,
        joiner,
        (take portion) => portion.parsed(calendar, keeping.period),
        (edit own, take portion) => {
          own.add(portion)
          Spares.give_back(portion)
        },
      )

      // A join can only use all the cores between folds.
      if joiner.summarizer.strays > sizes.strays { joiner.cut() }
    }
  }

  joiner.finish()
}

// As much of the stream as is read at a time: some whole lines, and then their events.
type Portion {
  scanner: Scanner = Scanner(),
  text: List<u8> = [],
  tickets: List<TicketNumber> = [],
  minutes: List<Minute> = [],
  changes: List<Change> = [],
}

fn Portion.parsed(take self, calendar: Calendar, period: Period?) -> Portion {
  @tickets.clear()
  @minutes.clear()
  @changes.clear()
  @scanner.restart()
  @scanner.scan(@text, calendar, events => {
    @tickets.extend(events.tickets)
    @minutes.extend(events.minutes)
    @changes.extend(events.changes)
  }, period)

  self
}

// Portions are used again, for their memory and for the actions that their scanners have learned.
type SparePortions { portions: List<Portion> = [] }

fn SparePortions.borrow(edit self) -> Portion { @portions.pop() else Portion {} }
fn SparePortions.give_back(edit self, take portion: Portion) { @portions.push(portion) }

locked port Spares = SparePortions { borrow, give_back }

type Source {
  reader: io.Reader,
  portion_bytes: Size,
  portions_left: Size = 0,
  has_ended: Bool = false,
}

// Reads on to the first end of a line that makes the portion large enough, or else until it has
// enough of a line for the scanner to refuse it.
fn Source.next_portion(edit self) -> Portion? {
  // Whatever is in the stream, little of it is held at a time.
  claim if succeeds and result is some(portion) {
    portion.text.size <= @portion_bytes + max_line_bytes
  }

  if @portions_left == 0 { return none }
  @portions_left -= 1

  var portion = Spares.borrow()
  portion.text.clear()
  most_bytes = @portion_bytes + max_line_bytes
  while not @has_ended and portion.text.size < most_bytes {
    @has_ended = @reader.fill(1) == 0
    arrived = @reader.buffered().first_items(most_bytes - portion.text.size)
    from = (@portion_bytes - portion.text.size - 1).clamp(0, arrived.size)
    newline = arrived[from..].find('\n')
    size = if newline is some(at) { from + at + 1 } else { arrived.size }
    portion.text.extend(arrived[..size])
    @reader.skip(size)
    if newline is not none { break }
  }

  if portion.text.is_empty() { none } else { portion }
}

// `bytes` is the size of the chunk that's being summarized.
type Joiner {
  ledger: Ledger,
  summarizer: Summarizer,
  keeping: Keeping,
  sizes: Sizes,
  cut_after: Size,
  bytes: Size = 0,
}

fn Joiner.add(edit self, portion: Portion) {
  @ledger.accept(portion.scanner.outline)
  events = Events { tickets: portion.tickets, minutes: portion.minutes, changes: portion.changes }
  for from in 0..events.tickets.size by batch_size {
    @summarizer.add(events.slice(from, min(from + batch_size, events.tickets.size)))
  }

  @bytes += portion.text.size
  if @bytes >= @cut_after { @cut() }
}

// Each chunk is told the highest number before it, so it can always be joined.
fn Joiner.cut(edit self) {
  summary = replace(edit @summarizer, Summarizer(:unordered, @keeping, @sizes)).finish(Outline {})
  if @ledger.join([summary]) != 1 { panic("the chunk took an old ticket for a new one") }
  @summarizer = Summarizer(:highest(@ledger.highest), @keeping, @sizes)
  @bytes = 0
}

fn Joiner.finish(take self) -> Ledger {
  @cut()
  take @ledger
}
