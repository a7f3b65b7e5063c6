# Notes

## Open questions about the spec
- Should quoting look past characters that can't be seen? Today it goes by a name's exact bytes. So
  U+200B or a direction mark followed by `(total)` isn't quoted, and nor is an `or` that's next to one of
  those or to a no-break space. Such a name differs from a label or from two teams, but looks the same.

## Rules that must always hold
1. Each working minute of a ticket's life belongs to exactly one team, which may be a supplier, or to
   waiting on the customer.
2. A ticket is late only when its unpaused working time exceeds its limit, and then it always is.
3. Nights, days off and time spent waiting on the customer never count against a team.
4. Chunk boundaries never change a total, and nor does the number of threads.
5. A damaged or unsorted log is refused at its first bad line. It never yields a report.
6. `late` never leaves out a ticket that doesn't begin with `open` without saying so. Its count of
   those is the whole log's, and the same as `report`'s, however the log is cut or read. It passes over
   no other late ticket unless the options ask it to.
7. Two different routes never print alike in `late`, and a CSV reader always finds seven fields on
   each line, none of which begins with `=`, `+`, `-` or `@`.
8. No percentage is more than half a tenth from the exact share, and a half always goes up.
9. Choosing never changes a ticket: `late` prints exactly those lines of its full list whose tickets
   are chosen, in the same order.
10. Periods that cover the log without overlapping add up exactly to the whole, and so do the four
    priorities: in tickets, late tickets, and each team's, handoff's and the customer's minutes.
11. How the log is cut or read never changes which tickets are chosen.
12. Time with a supplier never makes a ticket late.
13. A ticket that never went to a supplier has just the line in `late`'s full list that it has without
    `--supplier`, or none if it has none.
14. No option that's given is silently overridden by another.
15. `late` never prints a list without first saying which events it read, just as `report` would, or
    else exiting with 2.
16. No team's name prints as one of the report's own labels, or as two teams.

## Other rules
- The log's format is the one in README.md, since the spec gives none.
- Time is counted in whole minutes, and seconds only order the events. A minute belongs to whoever has
  the ticket after that minute's last event, and events in the same second happen in the log's order.
- A handoff costs the working time that the ticket then spends with the team that receives it, until
  its next handoff, less any waits on the customer. That holds for a supplier too.
- A supplier's pause and a wait on the customer are independent. `resume`, `reopen` and a handoff to
  another supplier don't end the first, and a handoff doesn't end the second. A minute in both is the
  customer's, and is counted once in `waited`. A closed ticket's time with a supplier counts for nothing.
- `--supplier` changes nothing in "Where the working time went", where the customer's row is still the
  customer's alone, or in "Costliest handoffs".
- `--top` cuts a ranking after the suppliers' time is taken out. So a ticket that never went to a
  supplier can move up into the rows that are shown.
- The last priority sets the limit for a ticket's whole life, even if it's given after closing.
- A reopened ticket's clock goes on from where it stopped. The time that it spent closed is no part of
  its life.
- A ticket whose first event isn't `open` is left out of every total. That includes one whose `open`
  is listed after another of its events in the same second.
- `wait`, `resume` and `close` do nothing to a closed ticket, and `reopen` does nothing to an open one.
- `assign` and `priority` take effect on a closed or waiting ticket too, and leave it closed or waiting.
- A second `open` acts as `reopen`, `assign` and `priority` together.
- Team names are compared byte for byte, so `desk` and `Desk` are two teams. So are two names that
  differ only by a character with no width, such as U+200B or a direction mark. Unicode doesn't count
  those as spaces, so a space next to one isn't at the name's start or end.
- An hour that the clocks skip isn't worked, and one that they repeat is worked twice.
- A minute is worked if the wall clock shows opening hours as that minute begins in UTC. That only
  matters where a zone's offset had odd seconds, as Liberia's did until 1972.
- A ticket's date is what the wall clock shows in the very second of its first `open`. Where the clocks
  go back past midnight, a ticket that's opened later can have the earlier date.
- `report`'s line on the tickets chosen appears whenever one of the four options is given, even if
  that chooses them all. Its priorities and teams come once each, in rising order.
- Choosing no tickets isn't an error. An empty log prints as it does without the options, unless
  there's a `--team` or a `--supplier`, which no line of it names.
- `--team` and `--supplier` take the next argument as the name, even if it begins with `-`, and may
  name the same team. The error names the first unknown `--team`, or if there's none, the first unknown
  `--supplier`, in the same words. A name that only left-out tickets have isn't unknown. That error
  spells out a direction mark in what was typed, as in `"Desk\xe2\x80\x8f"`, since it may be the cause.
- A bad line refuses the log even if it's outside the period, and comes ahead of an unknown team.
- Routes are ranked by tickets, then more unpaused time, then fewer teams, then names. Handoffs are
  ranked by time, then count, then names. Late tickets are ranked by minutes over, then lower number.
  Names are ranked as the log has them, without any quotes that they're printed in.
- The report leaves out an empty table, and the middle of a route of more than eight teams. `late`
  always prints the whole route.
- If `late` can't write its line on the events that it read, or the one on the tickets left out, it
  still prints the list, and exits with 2. If it refuses the log or a name, it writes neither.
- A file is read up to the size that it had at the start, or to its end if that was given as 0. If it
  shrinks meanwhile, the run fails.
- A pipe is summed up by one thread at a time, so that no long chunk of it is held in memory. The
  threads share its parsing.
- Lines may end with CR LF, the last needs no newline, and a header may have a byte-order mark.
