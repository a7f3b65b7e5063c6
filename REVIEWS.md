# Reviews

## 2027-01-07, at 13f538e
**No bug found.**

### What was tried
- **Against a model written afresh from README.md and NOTES.md:** about 4,800 made-up logs, and eight of
  7 million events. `late`'s list and every row of `report`'s tables agreed, from files and pipes, with
  1 to 4 threads and several chunk sizes. The logs mixed suppliers with periods, priorities, teams and
  `--top`, in 12 zones, mostly around clock changes. They had up to 9,000 teams, odd names, and ticket
  numbers in any order, padded with zeros or as high as 2^63 - 1.
- **Damage:** 18,500 logs with a byte or two changed, added or lost, or cut short. Each bad one was
  refused at its first bad line, with no output, and each good one was accepted.
- **Files:** a link, a folder, a log given twice over, each line doubled, `late` piped into itself,
  standard input that's partly read, a full disk, and a log that's replaced or shrunk during the run.
- **Options** at and past their limits.
- **Size:** `report --supplier` took 2.5 s on 35 million tickets, and a pipe gave the same bytes. Nine
  awkward logs of 30 million events, such as one ticket that bounces forever, or falling numbers, each
  took under 6 s, except that `report` took 13 to 16 s with 50,000 teams.

### For the owner to decide
None of these breaks README.md or NOTES.md, but each could mislead someone. Times without a date are on
Monday 2024-03-04.

1. **A repeated `--hours` or `--days` silently drops all but the last.** So do `--limits`, `--from` and
   `--to`, though four other options do add up when repeated. A desk that shuts for lunch might try
   `late example.csv --hours 09:00-12:00 --hours 13:00-17:00`. That lists no ticket, and exits with 0.
   With both spells counted, ticket 101 is late, at 645 minutes against 480. Should it be refused?
2. **One wrong date on the last line makes every ticket that's being worked on late.** Open a P1 at
   09:00, and end the log with another ticket's event dated 2042-03-04T09:31:00Z. The P1 is listed as
   2,253,871 minutes over. `report` shows the last date in its first line, but `late` doesn't.
3. **A supplier's seconds can tip a ticket over its limit.** This is the settled rule on whole minutes,
   but it now meets "time with a supplier never makes a ticket late". Desk has a P1 from 09:00:00 to
   11:00:00, 12:00:59 to 13:00:00, and 14:00:59 until it closes at 15:01:00, and Acme has it in between.
   `--supplier Acme` lists it as a minute over 4h, though a stopwatch gives Desk 3h59m02s. It's rare: of
   the 29,133 late tickets in README.md's example, none is on time by a stopwatch. Another 53 are seconds
   over by a stopwatch, and aren't listed.
4. **A pause that nobody ends hides a ticket from the late list.** A P1 that opens at 09:00, waits at
   09:10, is assigned to Network at 09:20 with no `resume`, and closes a month later, isn't late. Nor is
   one that's closed while a supplier has it, and reopened for a month with no `assign`.
5. **A ticket number that's used again joins two tickets, with no warning.** Two P1s of three hours
   each, a year apart and both numbered 1, are listed as one ticket that's 120 minutes over.
6. **Some names can still pass for something else.** A team called `(the customer)` gets a row in "Where
   the working time went" with the same label as the customer's. `A;=1+1;` is printed without quotes,
   so a spreadsheet that splits at semicolons would find a formula. No spreadsheet was tried.
7. **An invisible direction mark in a team's name refuses the whole log.** U+200E and U+200F, which
   Hebrew and Arabic text can have, count as control characters, though U+200B is accepted.
