#!/bin/sh
# Tests the output and exit codes of the built program, $PROGRAM. It runs in an empty folder.
set -eu

# Runs a command, saves what it prints in the files out and err, and checks its exit code.
expect_exit() {
  expected_code=$1
  shift
  code=0
  "$@" > out 2> err || code=$?
  if [ "$code" != "$expected_code" ]; then
    echo "$*: expected exit code $expected_code, but got $code: $(cat err)"
    exit 1
  fi
}

expect_text() {
  grep -qF -- "$2" "$1" || { echo "expected '$2' in $1, but got: $(cat "$1")"; exit 1; }
}

printf 'id,left_length,left_width,right_length,right_width\nT1,270,95,260,95\n' > tickets
printf 'id,length,width,material,thickness\nA,266,101,crepe,6\nB,276,101,crepe,6\n' > soles

expect_exit 0 "$PROGRAM" tickets soles --margin 3
expect_text out 'T1   B (276 x 101)  A (266 x 101)  crepe     6 mm'

expect_exit 0 "$PROGRAM" tickets soles --margin 3.001
expect_text out '0 of 1 ticket can be finished'

# Every line of a long file is read, and a column is named for its last cell alone.
awk 'BEGIN {
  print "id,left_length,left_width,right_length,right_width,rush?"
  for (n = 1; n < 100000; n++) print "T" n ",350,95,350,95,"
  print "T0,270,95,260,95,yes"
}' > many
expect_exit 0 "$PROGRAM" many soles --margin 3
expect_text out '1 of 100000 tickets can be finished'
expect_text err 'solematch: many: ignored columns: rush?'

expect_exit 2 "$PROGRAM" tickets missing --margin 3
expect_text err 'no such file or folder'

expect_exit 0 "$PROGRAM" --help
expect_text out usage
expect_text out quantity
expect_text out 'leather|rubber'
expect_text out '4 to 6'
expect_text out 'rush column'
expect_text out 'Every row is one line'

# The plan can't be written to a standard output that's only open for reading, or to a full disk.
expect_exit 3 sh -c '"$PROGRAM" tickets soles --margin 3 1< /dev/null'
expect_text err 'solematch: the plan was cut short'

if [ -c /dev/full ]; then
  expect_exit 3 sh -c '"$PROGRAM" tickets soles --margin 3 > /dev/full'
  expect_text err 'solematch: the plan was cut short: "standard output": the disk is full'
fi
