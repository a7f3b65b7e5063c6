# Notes

## Rules that must always hold
1. Each working minute of a ticket's life belongs to exactly one team, which may be a supplier, or to
   waiting on the customer. Nights, days off and waits on the customer never count against a team.
2. A ticket is late only when its unpaused working time exceeds its limit, and then it always is.
3. Time with a supplier never makes a ticket late. A ticket that never went to a supplier has just the
   line in `late`'s full list that it has without `--supplier`, or none if it has none.
4. How the log is cut or read, and by how many threads, never changes a total, which tickets are
   chosen, or how many are left out.
5. A damaged or unsorted log is refused at its first bad line. It never yields a report.
6. `late` never prints a list without first saying which events it read, and how many tickets it left
   out if there are any, or else exiting with 2. Both are of the whole log, just as `report` gives them.
7. `late` passes over no other late ticket unless the options ask it to. Choosing never changes a
   ticket: `late` prints exactly those lines of its full list whose tickets are chosen, in the same order.
8. Periods that cover the log without overlapping add up exactly to the whole, and so do the four
   priorities: in tickets, late tickets, and each team's, handoff's and the customer's minutes.
9. No team's name prints as one of the report's own labels, or as two teams, so two different routes
   never print alike in `late`. A CSV reader always finds seven fields on each of `late`'s lines, none
   of which begins with `=`, `+`, `-` or `@`.
10. No percentage is more than half a tenth from the exact share, and a half always goes up.
11. No option that's given is silently overridden by another.

## Other rules
These are the rules that neither SPEC.md nor README.md gives.

### Events
- Events in the same second happen in the log's order. So a ticket is left out if its `open` is listed
  after another of its events in that second.
- `wait`, `resume` and `close` do nothing to a closed ticket, and `reopen` does nothing to an open one.
- `assign` and `priority` take effect on a closed or waiting ticket too, and leave it closed or waiting.
- A second `open` acts as `reopen`, `assign` and `priority` together.
- A reopened ticket's clock goes on from where it stopped. The time that it spent closed is no part of
  its life, even if a supplier had it.
- Neither `reopen` nor a handoff to another supplier ends a supplier's pause. A minute in both that
  pause and a wait on the customer is the customer's, and is counted once in `waited`.

### Time
- A minute belongs to whoever has the ticket after that minute's last event.
- An hour that the clocks skip isn't worked, and one that they repeat is worked twice.
- A minute is worked if the wall clock shows opening hours as that minute begins in UTC. That only
  matters where a zone's offset had odd seconds, as Liberia's did until 1972.
- A ticket's date is taken in the very second of its first `open`. Where the clocks go back past
  midnight, a ticket that's opened later can have the earlier date.

### Options and errors
- Choosing no tickets isn't an error.
- `--team` and `--supplier` take the next argument as the name, even if it begins with `-`, and may
  name the same team. A name that only left-out tickets have isn't unknown, but in an empty log every
  name is.
- The error for an unknown name gives the first such `--team`, or if there's none, the first such
  `--supplier`, in the same words. It spells out a direction mark in what was typed, as in
  `"Desk\xe2\x80\x8f"`, since that may be the cause.
- A bad line refuses the log even if it's outside the period, and comes ahead of an unknown name.
- If `late` can't write one of its lines to standard error, it still prints the list. If it refuses the
  log or a name, it writes neither line.

### Output
- `report`'s line on the tickets chosen appears whenever one of the four options that choose is given,
  even if that chooses them all. Its priorities and teams come once each, in rising order.
- For a log with no events, `report` prints just `The log has no events.`
- Routes are ranked by tickets, then more unpaused time, then fewer teams, then names. Handoffs are
  ranked by time, then count, then names. Late tickets are ranked by minutes over, then lower number.
  Names are ranked as the log has them, without any quotes that they're printed in.
- `--top` cuts a ranking after the suppliers' time is taken out. So a ticket that never went to a
  supplier can move up into the rows that are shown.
- The report leaves out an empty table.

### Reading the log
- Lines may end with CR LF, the last needs no newline, and a header may have a byte-order mark.
- A character with no width, such as U+200B or a direction mark, doesn't count as a space. So a space
  next to one isn't at the name's start or end.
- A file is read up to the size that it had at the start, or to its end if that was given as 0. If it
  shrinks meanwhile, the run fails.
