# ticket-paths

ticket-paths shows an IT help desk where its tickets spend their time. It reads the desk's event log,
rebuilds every ticket's history, and reports which teams had the working time, the commonest routes and
loops, the costliest handoffs, and the tickets that missed their deadlines. A log of hundreds of
millions of events takes a few seconds.

## Running it
Build the program, and ask for a report on example.csv, which is a log of three tickets:

    stet build -o tmp/ticket-paths
    tmp/ticket-paths report example.csv

The report is:

    15 events, from 2024-03-01T09:00:00Z to 2024-03-05T15:00:00Z

    Tickets
      opened               3
      still open           0   0.0%
      came back to a team  1  33.3%
      late                 1  33.3%

    Where the working time went
        time   share  stays  average  with
      11h45m   28.3%      4    2h56m  Network
       3h00m    7.2%      1    3h00m  Servers
       1h50m    4.4%      3    0h37m  Desk
      25h00m   60.1%                  (the customer)
      41h35m  100.0%                  (total)

    Commonest routes
      tickets  share    late  average  route
            2  66.7%    0.0%    2h25m  Desk > Network
            1  33.3%  100.0%   11h45m  Desk > Network > Servers > Network

    Commonest routes with a loop
      tickets  share    late  average  route
            1  33.3%  100.0%   11h45m  Desk > Network > Servers > Network

    Costliest handoffs
       time  handoffs  returns  average  handoff
      9h00m         3     0.0%    3h00m  Desk > Network
      3h00m         1     0.0%    3h00m  Network > Servers
      2h45m         1   100.0%    2h45m  Servers > Network

    Tickets that missed their deadlines by most
      ticket  priority  status   over  worked  waited  route
         101        P2  closed  3h45m  11h45m   5h00m  Desk > Network > Servers > Network

To get every late ticket as CSV, with the worst first, use `late`:

    tmp/ticket-paths late example.csv

It prints:

    ticket-paths: 15 events, from 2024-03-01T09:00:00Z to 2024-03-05T15:00:00Z
    ticket,priority,status,over_minutes,worked_minutes,waited_minutes,route
    101,P2,closed,225,705,300,Desk > Network > Servers > Network

The first of those lines goes to standard error, so it stays out of a saved list. It comes before any
list, even an empty one, and describes the whole log, whatever the options. If there are no events, it's
`ticket-paths: the log has no events`.

A third command, `sample`, makes up a larger log to try. With no file, or with `-`, `report` and `late`
read the log from standard input.

    tmp/ticket-paths sample --tickets 200000 > tmp/log.csv
    tmp/ticket-paths report tmp/log.csv --zone Europe/Berlin --holiday 2024-12-25 --top 5
    tmp/ticket-paths late --limits 90m,8h,24h,40h < tmp/log.csv > tmp/late.csv

The program exits with 1 for a bad line, which it names. It exits with 2 for a bad option, for a `--team`
or a `--supplier` that no line of the log names, and for a failed read or write. If its reader stops
early, as `head` does, it exits with 141.

## Options
`report` and `late` take the same options.

| Option | Default | Meaning |
|-|-|-|
| `--hours` | `09:00-17:00` | When the desk is open. A day has just one span of hours, with no break. `00:00-24:00` is all day. |
| `--days` | `mon-fri` | Working days, such as `sun-thu` or `mon,wed-sat` |
| `--holiday` | | A day off. Repeat it for each one. |
| `--zone` | `UTC` | The time zone of those hours and days, with its clock changes |
| `--limits` | `4h,8h,24h,40h` | The working time allowed for P1 to P4, in `h` or `m` |
| `--from`, `--to` | | Choose the tickets opened in that period, both days included. Either may stand alone. |
| `--priority` | | Choose the tickets whose last priority is this one. Repeat it for any of several. |
| `--team` | | Choose the tickets that went to this team. Repeat it for any of several. |
| `--supplier` | | Pause a ticket's clock while this team has it. Repeat it for each one. |
| `--top` | 10, or all for `late` | How many routes, handoffs and late tickets to list |
| `--threads`, `--chunk-bytes` | every core, and a chunk for each | These change only the speed and the memory used. |

Only `--holiday`, `--priority`, `--team` and `--supplier` can be repeated. Any other option that's given
twice is a bad option, in every command, even with the same value.

Give `--zone` a place, such as `America/New_York`, or `UTC`. `EST`, `MST` and every name that holds
`GMT` are bad options, as they don't mean what people take them for: `EST`, `MST` and `GMT` have no
summer time, and `Etc/GMT+1` is an hour behind UTC. The time zones' rules are built in, so a country's
new ones need a new build.

### Choosing tickets
To review one month, give the program the whole log, and choose the month. A log that's cut by hand loses
what happened to that month's tickets afterward. These examples use the sample log from above.

    march='--from 2023-03-01 --to 2023-03-31'
    tmp/ticket-paths report tmp/log.csv $march
    tmp/ticket-paths report tmp/log.csv $march --priority P1 --priority P2
    tmp/ticket-paths late tmp/log.csv $march --team Network > tmp/network.csv

The first of those reports begins:

    1,158,996 events, from 2020-01-06T00:00:00Z to 2025-01-03T23:46:51Z
    Tickets chosen: 3,397 of 200,000, opened from 2023-03-01 to 2023-03-31

    Tickets
      opened               3,397
      still open               0   0.0%
      came back to a team    479  14.1%
      late                   577  17.0%

- A ticket has to pass every kind of option that's given.
- Its date is the one on the desk's wall clock, in `--zone`, at its first `open`, even outside working
  hours. Neither `reopen` nor a second `open` moves it.
- A team counts wherever it is in the route, even for no minutes. Give its name as the log has it,
  without the quotes that it may be printed in.
- A chosen ticket counts whole: with every team that had it, and after `--to` as well. If it's still
  open, it's counted up to the whole log's last event.
- Any other ticket counts for nothing, and `--top` applies after choosing. But `report`'s first line
  and the count of tickets left out are still of the whole log, and the second line's "of" is all the
  tickets that aren't left out.

### Outside suppliers
If your deadlines don't run while a supplier has a ticket, name each supplier as you would a `--team`.

    tmp/ticket-paths report tmp/log.csv --supplier 'Vendor Management'
    tmp/ticket-paths late tmp/log.csv --supplier 'Vendor Management' --team 'Vendor Management'

That report has 29,133 late tickets in place of 34,280. The list has the 1,447 that went to Vendor
Management and are late even without their time there, in place of 6,594.

- Handing a ticket to a supplier, or opening it with one, pauses its clock until it's handed to one of
  your own teams. A wait on the customer is a separate pause, and neither ends the other.
- Those minutes move from the ticket's `worked` to its `waited`. Whether it's late and by how much, its
  route's average and the rankings all follow. Ticket 101 of example.csv spent three hours with Servers,
  so `late example.csv --supplier Servers` turns the first of these lines into the second:

      101,P2,closed,225,705,300,Desk > Network > Servers > Network
      101,P2,closed,45,525,480,Desk > Network > Servers > Network

- Its status and route don't change, so a ticket that's open with a supplier can read `working`.
- "Where the working time went" and "Costliest handoffs" don't change either, so they still show how
  slow the suppliers are, and the customer's row has none of their time.
- The option chooses no tickets, and works together with those that do.

## The log
The log is a CSV file with one event on each line, in time order. Blank lines and the header are skipped
wherever they come.

    time,ticket,event,team,priority
    2024-03-01T09:00:00Z,101,open,Desk,P2
    2024-03-01T09:30:00Z,101,assign,Network,
    2024-03-04T12:00:00Z,101,wait,,

Times are in UTC, from 1970 on, in exactly that form. A ticket is a whole number below 2^63. Unused
columns are empty. A line has at most 1 MiB before its LF.

| Event | Columns | What it does |
|-|-|-|
| `open` | team, priority | Starts the ticket's clock |
| `assign` | team | Hands the ticket to that team, unless it has it already |
| `priority` | priority | Changes its priority |
| `wait` | | Pauses its clock, to wait on the customer |
| `resume` | | Ends the wait |
| `close` | | Stops its clock, and ends any wait |
| `reopen` | | Starts a closed ticket's clock again, with the team that had it |

A ticket whose first event isn't `open` is left out of every total, as its times can't be known. `report`
counts those in its first table. If there are any, `late` writes the same count to standard error, just
before its list and whatever `--top` is, and still exits with 0:

    ticket-paths: tickets left out, as they don't begin with open: 985

A team's name is refused if it's empty, if it isn't UTF-8, or if it has any of these:
- a comma or a double quote (`"`)
- a control character: U+0000 to U+001F, or U+007F to U+009F
- a line or paragraph separator: U+2028 or U+2029
- a direction embedding, override or isolate: U+202A to U+202E, or U+2066 to U+2069
- one of the private characters U+10FE80 to U+10FEFF
- a space as its first or last character: U+0020, U+00A0, U+1680, U+2000 to U+200A, U+202F, U+205F
  or U+3000

Any other name is accepted, and is compared and printed byte for byte. That includes one with U+200B,
or with the direction marks U+200E, U+200F and U+061C, so `--team` and `--supplier` need those too.

## What the numbers mean
- All times are working time. A ticket that's still open is counted up to the log's last event.
- A **stay** is one team's turn with a ticket, and its time leaves out waits on the customer.
- A ticket's **unpaused** time, shown as `worked`, is that of its stays, apart from those with a
  `--supplier`. The rest of the time that it was open is shown as `waited`.
- A **route** is the teams that a ticket went to, in order. Its average is its tickets' unpaused time.
- A handoff's **time** is that of the stay which it begins. It's a **return** if the receiving team
  had the ticket before, and a route with a return has a **loop**.
- A ticket is **late** if its unpaused time is more than the limit for its last priority. That
  holds even if the priority is given after closing, which is taken as a correction of the record. So
  a change of priority can make an old ticket late, or take it off the list.
- A percentage is the exact share to the nearest tenth, with a half rounded up.
- A name is printed in double quotes if it holds `>`, or begins with `=`, `+`, `-`, `@` or `(`, so that
  it can't pass for a handoff, a spreadsheet's formula or a label such as `(total)`:
  `"IT > Desk" > Network`. In `late`, such a route is a quoted CSV field, with its own quotes doubled:
  `"""IT > Desk"" > Network"`.
- In the `Tickets chosen` line alone, a name is also quoted if it has the word `or`, in lower case, with
  a space (U+0020) or the name's start or end on each side: `team Desk or "Moves or Changes"`.

NOTES.md has the finer points.

## Limits to know
The program gives no warning of any of these.
- **Time is counted in whole minutes,** and seconds only order the events. So each start or stop of a
  clock can be up to 59 seconds out. A ticket worked from 09:00:59 to 11:00:00 and from 12:00:59 to
  14:01:00 counts as 4h01m, though a stopwatch shows 3h59m02s.
- **A log that was cut short hides late tickets, and a wrong last date can make every open ticket
  late.** So check the line that says which events were read.
- **A pause that nobody ends keeps a ticket off the late list.** That happens if a `wait` has no
  `resume`, or if a ticket is never assigned back from a supplier.
- **A number that's used again joins two tickets** into one, which has the time of both.
- **A supplier that's spelled in two ways is paused only under the spellings given.** Give `--supplier`
  for each.
- **Exports that overlap can invent a loop.** If a ticket opens with Desk and goes to Network in a second
  that both exports have, its route reads `Desk > Network > Desk > Network`.
- **Two long routes can read alike in `report`,** which leaves out the middle of a route of more than
  eight teams. `late` always prints the whole route.
- **`late`'s list must be split at commas, and not at semicolons.** A name such as `A;=1+1;` isn't
  quoted, so a spreadsheet that splits there would find a formula.
- **Quoting goes by a name's exact bytes.** So an invisible character can make a name look like a label
  or like two teams. U+200B followed by `(total)` isn't quoted, and nor is an `or` that's next to
  U+200B, a direction mark or a no-break space.

## What's proved, and what's tested
The rules for timing and judging a ticket are proved: each of its working minutes is counted once, for
one team or for the customer, and it's late exactly when its unpaused time is over its limit. So are the
main steps that apply those rules, including the one that joins a ticket's history across a cut in the
log. Reading the options and the log, passing tickets from one step to the next, counting routes, ranking
and printing are mostly only tested, by comparing the program with a slow, plain model.

So there's no one proof from the log's text to the output, and three things hold for all that follows:
- What joins the stages is only tested. So it's tested, and not proved, that every ticket reaches the
  final count just once, and that no late ticket is missing from the list or from the number printed.
- The proofs are about whole minutes. So seconds spent waiting or with a supplier can still tip a ticket
  over its limit, as "Limits to know" shows.
- They're about runs that don't panic.

### Proved
These are proved of the rules for one ticket (src/history.stet), in which a supplier is a team like any
other:
- Each minute of an open ticket is counted exactly once, as worked or as waiting on the customer, and
  no minute of a closed one is counted, or of one that hasn't been opened.
- Only `wait` and `close` stop a ticket's clock. A wait ends only with `resume` or `close`, and a
  closed ticket starts again only with `open` or `reopen`. Each of those always does so.
- A worked minute goes to the stay of the team that has the ticket, and no event moves it to another.
  A ticket's stays add up to its worked time.
- A ticket is late exactly when its worked time exceeds its limit, and no wait can make it late.

The table says what's proved of the code, for each stage in "How it works" below. The *window* holds a
thread's latest tickets, and the archive keeps older ones on *shelves*. A *piece* sums up some events of
a ticket that isn't in the window, and the *census* is the final count. To *credit* a stay is to add its
minutes to the totals.

| Stage | What's proved | Where the proof stops |
|-|-|-|
| Working time | It counts exactly the minutes in which the desk's wall clock shows opening hours on a working day that isn't a holiday, in any zone. So it never goes back at a clock change. | The zones' data is the library's. |
| Parser's fast path | It gives a line the working time of that line's minute, in the hour that it last learned. | That the line is in that hour, and its other columns, are only tested. |
| Window | It takes for new exactly the tickets that open above all before them, and hands back exactly the events whose tickets it doesn't hold. After a batch, each ticket's clock, priority and route are as the rules say. Each stay that ended is credited once, to the handoff that began it. | The claim is about one batch. Cutting events into batches is only tested. |
| Shelves | A ticket leaves the window only for a shelf, as it stood, and its last stay so far is credited. It reads back as it was packed. The archive finds every ticket that it has, and no other. | |
| Pieces | A ticket's piece does just what its events would to any earlier history: its clock, priority, route and stays. So a cut changes none of them. | Getting each event and piece to its shard, in order, is only tested. |
| Join | A chunk reports a number that's at least as high as any of its events'. A later chunk is joined only if its new tickets are above those, and is held back only if one isn't. | Reading a held chunk again is only tested. |
| Shards | A ticket has one history in its shard, which starts from its shelf if it's on one, and otherwise from nothing. If it's on none and doesn't begin with `open`, it's counted once as left out. Any other goes on as each piece says, and each stay that ends is credited once, to the handoff that began it. | Putting the shelves in the archive, and withdrawing a ticket from its shelf, are only tested. |
| Census | This is about the chosen tickets, which with no options are all of them. An open ticket's time up to the log's end goes to the team that has it, or to the customer. A ticket is tallied as late exactly when it's over its limit at the log's end. Just those are offered for the list, and one is passed over only if it's less late than the last on a full list. | Finding the log's end, handing the census each ticket's clock and priority, keeping and sorting the list, and adding up the tallies, are only tested. |

What's said of credits, tallies and the customer's total is about `report`, as `late` needs none of them.

These are proved of choosing tickets:
- A second is in the period exactly when the wall clock then shows one of its days, in any zone. Where
  one period ends and the next begins, no second is in both or in neither. Applying that to each line's
  time is only tested.
- A ticket is in the period if its first event is, and no later event changes that.
- A ticket is chosen exactly when it's in the period, and has one of the priorities and one of the teams,
  as far as each is asked for.
- The census counts none of any other ticket's minutes, for a team or for the customer. It's only tested
  that such a ticket isn't tallied or listed, and that what earlier stages credited isn't used.
- Given the times of a chosen ticket's handoffs, each of its stays is credited once, to the handoff that
  began it. Keeping those times until the log ends is only tested.
- A choice is refused exactly when one of its teams isn't among the log's names. Collecting those
  names, and which team the error names, are only tested.

These are proved of suppliers, if the census is given the right times for a ticket's handoffs. That
it's given them is only tested.
- A ticket is judged, tallied and offered for the list by exactly the minutes of its stays with your own
  teams. So however long its suppliers take, they don't make it late.
- The suppliers' minutes are added to its `waited`, and not to the customer's total. Its status stays.
- A ticket that never went to a supplier is judged and offered with the times that it has without them.
- The suppliers are exactly the teams that are named, and they're refused exactly when one isn't among
  the log's names. Which name the error gives is only tested.

These are proved as well:
- The plain parser refuses a line of over 1 MiB. However long a line is, no block of a file or portion of
  a pipe grows more than 2 MiB past its usual size.
- Before it starts its list, `late` writes to standard error the totals' number of events and their
  first and last times, or that there are none. If the totals count any ticket as left out, it writes
  that count too. It fails if either line is lost. Adding up the totals, writing a time as text, the
  order of the two lines, and that `report` says the same, are only tested.
- A percentage is printed as the nearest tenth to the exact share, with a half rounded up. Which two
  numbers it's the share of is only tested.

The proofs rely on some rules that are checked at run time, by a panic. The window's events have to be in
time order, and shelves in rising order. No ticket may be taken off a shelf twice, and no long route used
after it's given up. A ticket has to have a time for each of its handoffs where those are needed, and no
share may be below nothing or above its whole. Any overflow or index that isn't proved safe is checked too.

### Only tested
Besides what's named above, these are only tested:
- Reading the options, and passing them to the stages. Each option in a command's help is given twice,
  and every name in the zones' data is tried as `--zone`.
- Parsing, and refusing the first bad line. The fast path is compared with the plain one on damaged
  and generated lines. Every character is tried at the start, middle and end of a name.
- Counting routes, loops and handoffs, the rankings, and the layout.
- Quoting names. With generated names, each of `late`'s lines is read as CSV, and its route has to
  read back as its teams. So does the `Tickets chosen` line. A team that's named after one of the
  report's labels has to be told apart from it.
- That periods and priorities add up to the whole, that a chosen ticket is listed just as it is in the
  full list, and that cuts don't change which are chosen.
- That `--supplier` changes neither the printed line of a ticket that never went to one, nor the tables
  of teams and handoffs.
- That `late` writes just one line to standard error if no ticket is left out.

The tests compare the findings with a plain model, test/model.stet, which goes minute by minute. They
do so with and without a choice of tickets, and with and without suppliers:
- from files and pipes, with chunks of any size, and through both commands. The made-up desks have
  any hours, days and holidays, in seven zones, around odd clock changes and at both ends of time.
  Their tickets are numbered in six ways, and some of their teams' names need quotes.
- on the built program, with 2.2 million tickets over three years, which is more than two windows hold
  (test/millions.stet). There the model skips from one event to the next.

test/large.sh checks that the output is the same for several chunk sizes and numbers of threads, on 3
million events, and `slow/huge.sh tmp/ticket-paths` does so on 300 million.

## Speed
These times are for five years of 35 million tickets and about 200 million events, in the file cache, on
four virtual cores, with `--zone Europe/Berlin` and 50 holidays. The log is `sample --tickets 35000000`
(8.6 GB), except in the last row, and the output went to /dev/null. All were measured together, taking
turns, and each is the median of five runs. The machine was noisy, so a difference of half a second means
little.

| Options | `report` | `late` | `report` from a pipe | `report`'s memory | `late`'s memory |
|-|-|-|-|-|-|
| None | 1.9 s | 1.8 s | 4.2 s | 0.45 GB | 0.47 GB |
| `--from 2023-03-01 --to 2023-03-31` | 1.8 s | 1.7 s | 4.6 s | 0.47 GB | 0.47 GB |
| `--from 2020-01-01`, which chooses every ticket | 2.7 s | 2.3 s | 5.2 s | 0.87 GB | 0.42 GB |
| `--priority P1` | 2.0 s | 1.4 s | 4.9 s | 0.87 GB | 0.46 GB |
| `--team Network` | 2.1 s | 2.4 s | 5.7 s | 0.87 GB | 0.43 GB |
| `--supplier 'Vendor Management'` | 2.4 s | 2.5 s | 5.2 s | 0.88 GB | 0.88 GB |
| The same, for March 2023 | 2.0 s | 2.0 s | 4.3 s | 0.47 GB | 0.46 GB |
| None, on a log of 200 teams with long names, and ten-digit numbers with gaps (10.3 GB) | 2.8 s | 2.7 s | 6.1 s | 0.53 GB | 0.52 GB |

Nearly all of the time from a pipe is the pipe's own: `cat` takes 4.5 s to read the first log through one,
and 5.6 s for the second. Memory grows with the number of tickets. Where it doubles, the program is
keeping the times of the handoffs of the tickets in the period.

Some logs give the same answers but take three to five times as long: those whose ticket numbers don't
rise as tickets open (one huge number early on is enough), and those with more than 254 teams or with
names of over 55 bytes. The first two kinds also take several times the memory. With thousands of
teams that all hand tickets to each other, `report` takes up to 15 times as long.

## How it works
The options become one request (src/request.stet), which decides what has to be kept while the log is
read. The log then goes through three phases.

1. Each thread takes a long chunk of the log, parses it (src/scanner.stet, src/familiar.stet), and
   sums up its piece of each history (src/summary.stet).
   - A ticket that opens with a number above all before it begins in this chunk. The thread follows it
     event by event in a window of the latest million (src/window.stet), and then packs it into about
     eight bytes (src/archive.stet).
   - For any other ticket, the thread can't know whether it was being worked on, waiting or closed at
     the cut, so it works out all three (src/clock.stet).
2. The join checks that each thread was right about which tickets were new (src/ledger.stet). Then 32
   shards join the other pieces in order, each to what the archive has of its ticket, and pick the
   answer that applies (src/shard.stet).
3. All threads count the tickets and their routes (src/census.stet, src/tallies.stet), which are then
   ranked (src/findings.stet) or listed (src/listing.stet).

Tickets are chosen in that last step (src/choice.stet), since any later event may change a priority or
a route. Until then, each remembers whether it was opened in the period (src/period.stet), and `report`
keeps the times of its handoffs (src/timesheet.stet). So the log is still read just once.

Suppliers' time is taken out in that step too (src/suppliers.stet). Until then a supplier is a team like
any other, and both commands keep the times of the handoffs.

From a pipe, the threads share the parsing, and take turns to sum up one long chunk
(src/streaming.stet).

A module's tests are in it or beside it. Those that run whole commands are in src/main.tests and
src/end_to_end/, and the scripts in test/ run the built program. `stet prove` checks the proofs, and
`stet test --scripts` runs the tests.
