#!/bin/sh
# Runs large and lopsided logs through the built program, $PROGRAM, on real threads. TICKETS sets
# the size of the sample.
set -eu

expect_text() {
  grep -qF -- "$2" "$1" || { echo "expected '$2' in $1, but got: $(head -c 2000 "$1")"; exit 1; }
}

# A development build adds notes of its own to standard error.
without_notes() { sed '/^note: /d'; }

# However the log is cut, read or shared among threads, the output is the same.
"$PROGRAM" sample --tickets "${TICKETS:-500000}" > log
for command in report late; do
  "$PROGRAM" $command log > "$command.out"
  "$PROGRAM" $command log --threads 1 --chunk-bytes 100000000 | cmp - "$command.out"
  "$PROGRAM" $command log --threads 3 --chunk-bytes 65537 | cmp - "$command.out"
  cat log | "$PROGRAM" $command --chunk-bytes 1000003 | cmp - "$command.out"
done

# The report counts every event and every ticket, and the late ones that `late` lists.
tr -d , < report.out | tr -s ' ' > numbers
expect_text numbers "$(($(wc -l < log) - 1)) events"
expect_text numbers " opened ${TICKETS:-500000}"
expect_text numbers " late $(($(wc -l < late.out) - 1)) "

# Choosing changes no ticket, however the log is cut or read. The sample opens each ticket just once,
# and numbers them in order.
first=$(grep -m 1 '^2021-03-01.*,open,' log | cut -d, -f2)
next=$(grep -m 1 '^2023-04-01.*,open,' log | cut -d, -f2)
choice='--from 2021-03-01 --to 2023-03-31 --priority P1 --priority P3 --team Network --team Email'
awk -F, "NR == 1 || (\$1 >= $first && \$1 < $next && \$2 ~ /P[13]/ && \$7 ~ /Network|Email/)" \
  late.out > chosen.late
"$PROGRAM" report log $choice > chosen.report
tr -d , < chosen.report | tr -s ' ' > numbers
expect_text numbers " late $(($(wc -l < chosen.late) - 1)) "
for command in report late; do
  "$PROGRAM" $command log $choice --threads 1 | cmp - "chosen.$command"
  "$PROGRAM" $command log $choice --threads 3 --chunk-bytes 65537 | cmp - "chosen.$command"
  cat log | "$PROGRAM" $command $choice | cmp - "chosen.$command"
done

# Choosing every ticket only adds a line.
"$PROGRAM" report log --from 1970-01-01 | sed 2d | cmp - report.out

# A supplier's time comes off the tickets that went to it, however the log is cut or read. It changes
# no other ticket's line, and neither the teams' table nor the handoffs'.
vendor='Vendor Management'
for command in report late; do
  "$PROGRAM" $command log --supplier "$vendor" > "paused.$command"
  "$PROGRAM" $command log --supplier "$vendor" --threads 3 --chunk-bytes 65537 |
    cmp - "paused.$command"
  cat log | "$PROGRAM" $command --supplier "$vendor" | cmp - "paused.$command"
done
grep -v "$vendor" late.out > expected
grep -v "$vendor" paused.late | cmp - expected
team_tables() { sed -n '/^Where the working/,/^$/p; /^Costliest/,/^$/p' "$1"; }
team_tables report.out > expected
team_tables paused.report | cmp - expected
tr -d , < paused.report | tr -s ' ' > numbers
expect_text numbers " late $(($(wc -l < paused.late) - 1)) "

# These are the owner's own figures.
"$PROGRAM" sample --tickets 200000 > small
test "$("$PROGRAM" late small | grep -c "$vendor")" = 6594
test "$("$PROGRAM" late small --supplier "$vendor" | grep -c "$vendor")" = 1447

# Without its `open` a ticket is left out. `late` gives the report's first line and its count of
# those ahead of its list, even to a reader that stops early.
grep -v '7,open,' log > partial
"$PROGRAM" report partial > out
count=$(sed -n 's/^  left out, .* //p' out)
echo "$count" | tr -d , > found
cut -d, -f2 partial | awk '/7$/ && !seen[$0]++ { n++ } END { print n }' | cmp - found
echo "ticket-paths: $(head -n 1 out)" > warning
echo "ticket-paths: tickets left out, as they don't begin with open: $count" >> warning
for options in '--top 0' '--threads 1' '--threads 3 --chunk-bytes 65537'; do
  "$PROGRAM" late partial $options 2>&1 | without_notes | head -n 2 | cmp - warning
  cat partial | "$PROGRAM" late $options 2>&1 > /dev/null | without_notes | cmp - warning
done
rm partial

# Numbers that fall, or have gaps, take other paths, and change nothing but the late tickets' numbers.
sed '/^Tickets that missed/,$d' report.out > expected
sed '/^Tickets that missed/,$d' chosen.report > chosen.expected
for number in '2000000000 - $2' '1000000000 + 17 * $2 + $2 % 13'; do
  awk -F, -v OFS=, "NR > 1 { \$2 = sprintf(\"%.0f\", $number) } 1" log > renumbered
  "$PROGRAM" report renumbered | sed '/^Tickets that missed/,$d' | cmp - expected
  cat renumbered | "$PROGRAM" report | sed '/^Tickets that missed/,$d' | cmp - expected
  "$PROGRAM" report renumbered $choice | sed '/^Tickets that missed/,$d' | cmp - chosen.expected
  rm renumbered
done

# A bad line at the very end has its number counted across all the chunks.
echo '2020-01-06T00:00:00Z,1,close,,' >> log
if "$PROGRAM" report log > out 2> err; then echo "an unsorted log was accepted"; exit 1; fi
expect_text err "line $(($(wc -l < log))): this event is earlier"
test ! -s out

# Lines that end with CR alone are one endless line, which is refused long before its end.
tr '\n' '\r' < log | {
  if "$PROGRAM" report --threads 2 > out 2> err; then echo "an endless line was accepted"; exit 1; fi
  expect_text err 'line 1: '
  test -n "$(head -c 1)" || { echo "all of an endless line was read"; exit 1; }
}

# One ticket goes twice round 200,000 teams, and stays open to the end of time.
awk 'BEGIN {
  print "1970-01-01T00:00:00Z,1,open,Desk,P1"
  for (k = 0; k < 400000; k++) print "1970-01-01T00:00:00Z,1,assign,Team " (k % 200000) ","
  print "9999-12-31T23:59:59Z,1,priority,,P4"
}' > log
"$PROGRAM" report log --hours 00:00-24:00 --days mon-sun --zone Europe/Berlin > out
expect_text out '70,389,487h59m  70,389,527h59m'
expect_text out '> (399,994 more) > Team 199998 > Team 199999'
"$PROGRAM" report log --hours 00:00-24:00 --days mon-sun --zone Europe/Berlin --team 'Team 199999' |
  sed 2d | cmp - out
"$PROGRAM" report log --hours 00:00-24:00 --days mon-sun --supplier 'Team 199999' > out
expect_text out '1  100.0%  0.0%    0h00m  Desk > Team 0'

# Looking in the archive for tickets that aren't there doesn't unpack that route each time.
awk 'BEGIN {
  print "9999-12-31T23:59:59Z,1000000,open,Desk,P1"
  for (k = 2; k < 300000; k++) print "9999-12-31T23:59:59Z," k ",close,,"
}' >> log
"$PROGRAM" report log --threads 1 --chunk-bytes 100000000 > out
expect_text out '299,998'
