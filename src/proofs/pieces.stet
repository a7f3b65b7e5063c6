// Why a piece still stands for its ticket's events after one more event.
part of summary

proof fn other_events_are_no_matter(
  piece: Piece,
  position: Int,
  before: [Assignment],
  after: [Assignment],
  log: [Event],
  event: Event,
) {
  require piece.stands_for(position, before, log), event.ticket != piece.ticket
  require after == before
    or (after.last() is some(last) and last.piece != position and after[..after.size - 1] == before)
  claim piece.stands_for(position, after, log + [event])
}

// `was` is none if the event is the ticket's first.
proof fn a_piece_takes_an_event(
  was: Piece?,
  piece: Piece,
  position: u32,
  before: [Assignment],
  after: [Assignment],
  log: [Event],
  event: Event,
) {
  spec start = was else Piece {
    ticket: event.ticket,
    span: Span.empty(event.at),
    priority: none,
    starts_with_open: event.change.is_open(),
    starts_in_period: event.change.is_in_period,
  }

  require if was is some(earlier) {
    earlier.stands_for(position, before, log)
  } else {
    first_of(log, event.ticket) is none
      and every assignment in before { assignment.piece != position }
  }

  require start.ticket == event.ticket,
    piece
      == Piece { ..start, span: piece.span, priority: event.change.priority() else start.priority }
  require piece.span.adds(start.span, event.change.kind(), event.at)
  require after
    == before
      + (if event.change.team == no_team {
        []
      } else {
        [Assignment { piece: position, team: event.change.team, worked: piece.span.worked }]
      })

  claim piece.stands_for(position, after, log + [event])

  prove every life: Life {
    if life.number == event.ticket and life.clock.now <= start.span.first {
      life.through(log).at(start.span.last) == start.carries(life, position, before)
    }
  }

  prove piece.span.is_possible()
  prove every life: Life {
    if life.number == event.ticket and life.clock.now <= start.span.first {
      life.through(log + [event]) == piece.carries(life, position, after)
    }
  } by {
    prove life.through(log + [event]) == life.through(log).after(event)
    prove life.through(log).after(event) == start.carries(life, position, before).after(event)
    cases life.clock.status
  }
}
