#!/bin/sh
# Tests the output and exit codes of the built program, $PROGRAM. It runs in an empty folder.
set -eu

# Runs a command, saves what it prints in the files out and err, and checks its exit code.
expect_exit() {
  expected_code=$1
  shift
  code=0
  "$@" > out 2> err || code=$?
  if [ "$code" != "$expected_code" ]; then
    echo "$*: expected exit code $expected_code, but got $code: $(cat err)"
    exit 1
  fi
}

expect_text() {
  grep -qF -- "$2" "$1" || { echo "expected '$2' in $1, but got: $(cat "$1")"; exit 1; }
}

cat > clocks <<END
dates 2027-01-01 to 2027-12-31
zone Manila +08:00
zone London +00:00
2027-03-28 01:00 +01:00
END
cat > roster <<END
agency Manila
client A Acme in London
    9   13
Mon ####
assistant Maria
    17  21
Mon AAAA
END

expect_exit 0 "$PROGRAM" roster --clocks clocks --from 2027-03-22
expect_exit 1 "$PROGRAM" roster --clocks clocks --from 2027-03-29
expect_text out 'Mon 2027-03-29 09:00 to 10:00'

expect_exit 2 "$PROGRAM" missing --clocks clocks --from 2027-03-22
expect_text err 'no such file or folder'

# A report that was lost mustn't look like one with no problems.
if [ -w /dev/full ]; then
  expect_exit 3 sh -c '"$PROGRAM" roster --clocks clocks --from 2027-03-22 > /dev/full'
  expect_text err 'the output is incomplete'
fi

expect_exit 0 "$PROGRAM" --help
expect_text out usage
