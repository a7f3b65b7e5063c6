fn span_of(events: [(Kind, Minute)]) -> Span {
  var span = Span.empty(events[0].1)
  for (kind, at) in events { span.add(kind, at) }
  span
}

fn clock_after(chunks: [List<(Kind, Minute)>]) -> Clock {
  var clock = Clock.unopened(0)
  for events in chunks { clock = clock.through(span_of(events)) }
  clock
}

test "a wait is carried across a cut" {
  expect clock_after([[(:open, 10), (:wait, 15)], [(:assign, 30)], [(:resume, 40), (:close, 42)]])
    == Clock { status: :closed, now: 42, worked: 7, waited: 25 }
}

test "a reopened ticket goes on from where it stopped" {
  expect clock_after([[(:open, 0), (:wait, 5), (:close, 8)], [(:reopen, 100), (:priority, 101)]])
    == Clock { status: :working, now: 101, worked: 6, waited: 3 }
}

test "a stray event doesn't wake a closed ticket" {
  kind = each(Kind.assign, Kind.priority, Kind.wait, Kind.resume, Kind.close)
  expect clock_after([[(:open, 0), (:close, 8)], [(kind, 9)]]).at(500)
    == Clock { status: :closed, now: 500, worked: 8, waited: 0 }
}

test "only the customer's answer or closing ends a wait" {
  kind = each(Kind.open, Kind.assign, Kind.priority, Kind.wait, Kind.reopen)
  expect clock_after([[(:open, 0), (:wait, 8), (kind, 9)]]).at(500)
    == Clock { status: :waiting, now: 500, worked: 8, waited: 492 }
}

test "the longest life fits" {
  expect clock_after([[(:open, 0), (:close, u32.max_value())]]).worked == u32.max_value()
}

test "any history can be cut anywhere" (history: List<(Kind, u16, Bool)>) {
  var whole = Clock.unopened(0), chunks = List<List<(Kind, Minute)>>()
  for (kind, gap, follows_cut) in history {
    at = whole.now + u32(gap)
    whole = Clock { ..whole.at(at), status: status_after(whole.status, kind) }
    if follows_cut or chunks.is_empty() { chunks.push([]) }
    chunks[chunks.size - 1].push((kind, at))
  }

  expect clock_after(chunks) == whole
}

test "a meter keeps the same time as a clock, early or late in the calendar" (
  history: List<(Kind, u16)>,
  is_late: Bool,
) {
  var clock = Clock.unopened(if is_late { 4_000_000_000 } else { 0 }), meter: Meter = 0
  for (kind, gap) in history {
    now = clock.now + u32(gap)
    expect Clock.of_meter(meter, clock.status, now) == clock.at(now)
    status = status_after(clock.status, kind)
    meter = meter_after(meter, meter_step(clock.status, status), now)
    clock = Clock { ..clock.at(now), status }
    expect Clock.of_meter(meter, clock.status, now) == clock
  }
}
