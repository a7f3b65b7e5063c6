#!/bin/sh
# Tests the output and exit codes of the built program, $PROGRAM. It runs in an empty folder.
set -eu

# Runs a command, saves what it prints in the files out and err, and checks its exit code.
expect_exit() {
  expected_code=$1
  shift
  code=0
  "$@" > out 2> err || code=$?
  if [ "$code" != "$expected_code" ]; then
    echo "$*: expected exit code $expected_code, but got $code: $(cat err)"
    exit 1
  fi
}

expect_text() {
  grep -qF -- "$2" "$1" || { echo "expected '$2' in $1, but got: $(cat "$1")"; exit 1; }
}

cat > log <<END
2024-03-01T16:00:00Z,1,open,Desk,P1
2024-03-01T16:30:00Z,1,assign,Network,
2024-03-04T13:00:00Z,1,close,,
END
expect_exit 0 "$PROGRAM" report log
expect_text out '1        P1  closed  1h00m   5h00m   0h00m  Desk > Network'
mv out expected

expect_exit 0 "$PROGRAM" report < log
diff expected out

mkfifo pipe
cat log > pipe &
expect_exit 0 "$PROGRAM" report pipe
wait
diff expected out

# If `late` can't say what it read, or that it left a ticket out, it still prints its list, but fails.
expect_exit 0 "$PROGRAM" late log
expect_text err "ticket-paths: $(head -n 1 expected)"
mv out expected
if [ -w /dev/full ]; then
  expect_exit 2 sh -c '"$PROGRAM" late log 2> /dev/full'
  diff expected out
  echo '2024-03-04T13:00:00Z,2,close,,' | cat log - > partial
  expect_exit 2 sh -c '"$PROGRAM" late partial 2> /dev/full'
  diff expected out
fi

echo '2024-03-04T13:00:00Z,1,clo' >> log
expect_exit 1 "$PROGRAM" report log
expect_text err 'line 4: expected five columns'

# Some file systems give a file's size as 0, whatever is in it. This one isn't a log.
if [ -r /proc/version ]; then
  expect_exit 1 "$PROGRAM" report /proc/version
  expect_text err 'line 1: expected'
fi

expect_exit 2 "$PROGRAM" report missing
expect_text err 'no such file or folder'

expect_exit 2 "$PROGRAM" report .

expect_exit 0 "$PROGRAM" --help
expect_text out usage
