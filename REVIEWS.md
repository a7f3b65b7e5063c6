# Reviews

## 2027-01-07, at 13f538e
**No bug found.**

### What was tried
- **Against a model written afresh from README.md and NOTES.md:** about 4,800 made-up logs, and eight of
  7 million events. `late`'s list and every row of `report`'s tables agreed, from files and pipes, with
  1 to 4 threads and several chunk sizes. The logs mixed suppliers with periods, priorities, teams and
  `--top`, in 12 zones, mostly around clock changes. They had up to 9,000 teams, odd names, and ticket
  numbers in any order, padded with zeros or as high as 2^63 - 1.
- **Damage:** 18,500 logs with a byte or two changed, added or lost, or cut short. Each bad one was
  refused at its first bad line, with no output, and each good one was accepted.
- **Files:** a link, a folder, a log given twice over, each line doubled, `late` piped into itself,
  standard input that's partly read, a full disk, and a log that's replaced or shrunk during the run.
- **Options** at and past their limits.
- **Size:** `report --supplier` took 2.5 s on 35 million tickets, and a pipe gave the same bytes. Nine
  awkward logs of 30 million events, such as one ticket that bounces forever, or falling numbers, each
  took under 6 s, except that `report` took 13 to 16 s with 50,000 teams.

### For the owner to decide
None of these breaks README.md or NOTES.md, but each could mislead someone. Times without a date are on
Monday 2024-03-04.

1. **A repeated `--hours` or `--days` silently drops all but the last.** So do `--limits`, `--from` and
   `--to`, though four other options do add up when repeated. A desk that shuts for lunch might try
   `late example.csv --hours 09:00-12:00 --hours 13:00-17:00`. That lists no ticket, and exits with 0.
   With both spells counted, ticket 101 is late, at 645 minutes against 480. Should it be refused?
2. **One wrong date on the last line makes every ticket that's being worked on late.** Open a P1 at
   09:00, and end the log with another ticket's event dated 2042-03-04T09:31:00Z. The P1 is listed as
   2,253,871 minutes over. `report` shows the last date in its first line, but `late` doesn't.
3. **A supplier's seconds can tip a ticket over its limit.** This is the settled rule on whole minutes,
   but it now meets "time with a supplier never makes a ticket late". Desk has a P1 from 09:00:00 to
   11:00:00, 12:00:59 to 13:00:00, and 14:00:59 until it closes at 15:01:00, and Acme has it in between.
   `--supplier Acme` lists it as a minute over 4h, though a stopwatch gives Desk 3h59m02s. It's rare: of
   the 29,133 late tickets in README.md's example, none is on time by a stopwatch. Another 53 are seconds
   over by a stopwatch, and aren't listed.
4. **A pause that nobody ends hides a ticket from the late list.** A P1 that opens at 09:00, waits at
   09:10, is assigned to Network at 09:20 with no `resume`, and closes a month later, isn't late. Nor is
   one that's closed while a supplier has it, and reopened for a month with no `assign`.
5. **A ticket number that's used again joins two tickets, with no warning.** Two P1s of three hours
   each, a year apart and both numbered 1, are listed as one ticket that's 120 minutes over.
6. **Some names can still pass for something else.** A team called `(the customer)` gets a row in "Where
   the working time went" with the same label as the customer's. `A;=1+1;` is printed without quotes,
   so a spreadsheet that splits at semicolons would find a formula. No spreadsheet was tried.
7. **An invisible direction mark in a team's name refuses the whole log.** U+200E and U+200F, which
   Hebrew and Arabic text can have, count as control characters, though U+200B is accepted.

## 2027-01-07, a second review, at 2998e70
**No bug found.** This one looked where the first didn't. The program hasn't changed since, so the seven
points above are still open.

### What was tried
The first three were checked against a new model: `late` byte for byte, and, in the first two, `report`'s
tables row by row.
- **Awkward numbering, at size:** six logs of 14 million events, whose numbers restart, wrap around, come
  from two ranges, are a little shuffled, turn random halfway, or are 2^32 apart. They had up to 70,000
  teams, and events for tickets that were years old. Each was read in four ways, with and without
  suppliers and a choice of tickets.
- **Large values:** 300 logs, most of them from 1970 to 9999, with suppliers, and limits of up to
  2^32 - 1 minutes. Many had 253 to 257 teams, and names of 52 to 63 bytes, where the fast paths end.
- **Time zones:** 598 names, each for a past year and a future one, with `--from` and `--to`. Only the
  future differed, and only for 11 names in Canada, Morocco and Western Sahara. The program's data (2026f)
  gives those a fixed offset, and the model's older data (2025b) doesn't.
- **Slow and odd streams:** a writer that starts late or stalls in a line, and a reader that waits, each
  for 400 s; a run that's suspended for two minutes; named and non-blocking pipes, a socket, a terminal
  and a deleted file. All were read in full. A reset connection, a closed input or output, and a limit on
  the output's size each exited with 2.
- **Names:** every Unicode character, in a team's name and in `--supplier`, 4,000 suppliers at a time;
  teams called `--help`, `--` and `/`; and odd file names. Besides what README.md rules out, only
  direction marks (point 7), U+2028, U+2029 and the private characters U+10FE80 to U+10FEFF are refused.
- **Size and speed:** 200 million events with one huge ticket number at the start took 4 to 6 s and about
  3 GB, in line with README.md. Chunks of one byte changed no output, `--top 100000000` took 2 s on 8
  million tickets, and a bad line after 4.3 billion blank ones was numbered rightly.

### For the owner to decide
None of these breaks README.md or NOTES.md. In each, the program exits with 0 and gives no warning. The
sample is `sample --tickets 200000`.

8. **Two kinds of zone name don't mean what they seem to.** `EST` has no summer time. A P1 that's open on
   2024-07-01 from 13:00Z to 17:30Z is 30 minutes late with `--zone America/New_York`, and isn't listed
   with `--zone EST`. And `Etc/GMT+1` is an hour behind UTC, not ahead. Both are as IANA defines them,
   but no output says which zone, hours or limits were used.
9. **A supplier that's spelled in two ways is only paused under one.** Change the sample's
   `Vendor Management` to `Vendor management` in the lines of 2024. `late --supplier 'Vendor Management'`
   then lists 30,202 tickets in place of 29,133. The check for typos passes, as some lines have the name.
10. **A log that's cut short at the end of a line passes for a whole one.** The sample's first 600,000
    lines give 17,775 late tickets in place of 34,280. As in point 2, only `report` shows where it ended.
11. **Exports that overlap by one second can invent a loop.** If a ticket opens with Desk and goes to
    Network in that second, and both exports have both lines, its route is
    `Desk > Network > Desk > Network`, and it counts as having come back to a team.
12. **Two long routes can print alike in `report`,** which leaves out their middles: two rows may both
    read `A > B > A > B > A > (2 more) > A > B`. The sample's routes with a loop only have such a pair
    after some 850 rows. `late` prints routes whole.
