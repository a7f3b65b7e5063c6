// Compares the built program, $PROGRAM, with the model on three years of a log that has more
// tickets than two windows hold. Going minute by minute would take hours, so this spends all the
// minutes between a ticket's events at once.
import exec
import io
import random { Rng }
import shlex
import time
import /src/choice { Choice }
import /src/clock { Kind }
import /src/report
import ./model { Desk, Entry, History }

const ticket_count = 2_200_000
const log_minutes = 3 * 365 * 24 * 60
const top = 50

fn berlin() -> Desk {
  start = time.Date.parse("2021-01-04") else panic("not a date")
  Desk {
    start: start.day_number() * 24 * 3600,
    zone: "Europe/Berlin",
    opens: 2 * 60 + 15,
    closes: 17 * 60 + 40,
    week: [true, true, true, true, false, false, true],
    holidays: List.filled_by(40, k => time.Date.from_day_number(start.day_number() + 26 * k)),
    limits: [2, 1000, 300_000, 500_000],
  }
}

// `spent` is how many of the log's working minutes have passed for it.
data Ticket { history: History, spent: Int, is_whole: Bool }

fn Ticket.catch_up(edit self, now: Int) {
  if @is_whole { @history.spend(now - @spent) }
  @spent = now
}

// Some numbers are skipped. Some events reach back to any earlier ticket, most likely a shelved
// one.
fn next_entry(edit rng: Rng, tickets: Size) -> (Size, Entry) {
  is_new = tickets == 0 or rng.below(4) == 0
  reach = if rng.below(20) == 0 { tickets } else { min(tickets, 20) }
  nth = if is_new { tickets } else { tickets - 1 - rng.below(reach) }
  later_kind = [Kind.assign, :close, Kind.all[rng.below(7)]][rng.below(3)]
  seconds = tickets * log_minutes * 60 / ticket_count
  entry = Entry {
    minute: seconds / 60,
    second: seconds % 60,
    ticket: nth + nth / 1000 * 77,
    kind: if is_new and rng.below(1000) > 0 { :open } else { later_kind },
    team: model.team_name(rng.below(if rng.below(100) == 0 { 300 } else { 8 })),
    priority: rng.below(4),
  }

  (nth, entry)
}

// Most of its tickets are shelved before the log ends, and many are then taken off their shelves.
fn review() -> Choice {
  Choice {
    from: time.Date.parse("2021-03-28"),
    to: time.Date.parse("2023-10-29"),
    priorities: [:p1, :p3],
    teams: [1, 2, 299][..].map(nth => model.team_name(nth)),
  }
}

// Writes the log, and returns some commands with what each should print for it, on both streams.
fn make_log(desk: Desk) -> List<(Text, Text)> {
  working_minutes = desk.working_minutes(log_minutes)
  var rng = random.new(1), tickets = List<Ticket>(), events = 0, now: Size = 0, last = 0
  io.save_with(
    "log",
    durable: false,
    add => while tickets.size < ticket_count {
      (nth, entry) = next_entry(edit rng, tickets.size)
      add(entry.line(desk))
      (events, last) = (events + 1, entry.time(desk))
      while working_minutes.get(now) is some(minute) and minute < entry.minute { now += 1 }
      if nth == tickets.size {
        history = History { ticket: entry.ticket }
        tickets.push(Ticket { history, spent: now, is_whole: entry.kind == :open })
      }

      tickets[nth].catch_up(now)
      tickets[nth].history.apply(entry, desk)
    },
  )

  var histories = List<History>()
  for edit ticket in tickets {
    ticket.catch_up(now)
    if ticket.is_whole {
      histories.push(replace(edit ticket.history, History { ticket: 0 }))
    }
  }

  left_out = ticket_count - histories.size
  var cases = List<(Text, Text)>()
  for choice in [none, review()] {
    chosen = model.chosen(histories, desk, choice else Choice {})
    not_chosen = histories.size - chosen.size
    findings = model.findings_of(chosen, events, left_out, not_chosen, (desk.start, last), top)
    late = model.csv(model.late_rows(chosen, chosen.size))
    flags = shlex.join(model.arguments(choice else Choice {}))
    cases.push(("report --top {top} {flags}", report.text(findings, choice)))
    cases.push(("late {flags}", model.preface(findings) + late))
  }

  cases
}

// A development build adds notes of its own to standard error, while it reads the log.
fn without_notes(output: Str) -> Text {
  var rest = output
  while rest.starts_with("note: ") and rest.cut('\n').1 is some(next) { rest = next }
  rest
}

fn agrees(desk: Desk) -> Bool {
  for (command, expected) in make_log(desk) {
    run = "\"$PROGRAM\" {command} {desk.options()} 2>&1"
    for line in ["{run} log", "{run} log --threads 1", "cat log | {run}"] {
      found = without_notes(exec.output(exec.any_command(["sh", "-c", line]), timeout: 5m))
      if found == expected { continue }

      (expected_lines, found_lines) = (expected.lines(), found.lines())
      var k = 0
      while k < found_lines.size and found_lines.get(k) == expected_lines.get(k) { k += 1 }
      Console.print("line {k + 1} from {line}")
      Console.print("expected: {expected_lines.get(k) else "no line"}")
      Console.print("found:    {found_lines.get(k) else "no line"}")
      return false
    }
  }

  true
}

fn main() -> u8 {
  suppliers = [2, 3, 298][..].map(nth => model.team_name(nth))
  if agrees(berlin()) and agrees(Desk { ..berlin(), suppliers }) { 0 } else { 1 }
}
